// Smooths 4K frames, and very long thin ones, in every way that the package offers.
import destair { Mask, Record, Rectangle, Smoother }
import random
import ../demo/dashboard

fn main() {
  (frame, text) = dashboard.draw(3840, 2160)
  check("dashboard", frame, text)

  var rng = random.new(1)
  for (width, height) in [(3840, 2160), (200_000, 5), (5, 200_000)] {
    noise = List.filled_by(width * height, _ => if rng.chance(0.3) { u32.max_value() } else { 0 })
    check("noise, {width} by {height}", noise, Mask(width, height))
  }

  // Treads of 7 and 4 pixels in turn keep the most long stairs waiting at once.
  zigzags =
    List.filled_by(3840 * 2160, i => u32(255 * ((i % 3840 + Int(i / 3840 % 11 >= 7)) / 2 % 2)))
  check("zigzags", zigzags, Mask(3840, 2160))
}

fn check(name: Str, drawn: [u32], mask: Mask) {
  (width, height) = (mask.width(), mask.height())
  var smoother = Smoother(width, height), separate = List.filled(drawn.size, u32(1))
  smoother.smooth_into(drawn, edit separate, mask)
  if separate == drawn { panic("{name}: nothing was smoothed") }

  var in_place = copy drawn
  smoother.smooth(edit in_place, mask)
  if in_place != separate { panic("{name}: in place differs") }

  var banded = List.filled(drawn.size, u32(1))
  banded.parallel_chunks(height.ceil_div(7) * width, (start, edit band) => {
    var own = Smoother(width, height)
    own.smooth_band(drawn, start / width, (start + band.size) / width, edit band, mask)
  })

  if banded != separate { panic("{name}: the bands differ") }

  var tiled = List.filled(drawn.size, u32(1))
  for y in 0..height by 777 {
    for x in 0..width by 777 {
      window = Rectangle(x, y, min(777, width - x), min(777, height - y))
      smoother.smooth_window(drawn, window, edit tiled[y * width + x..], mask, width)
    }
  }

  if tiled != separate { panic("{name}: the windows differ") }

  // Scattered marks split a refresh into many windows.
  var frame = copy drawn, record = Record(width, height), rng = random.new(2)
  smoother.refresh(frame, edit tiled, edit record, mask)
  for _ in 0..60 {
    (x, y) = (rng.below(width), rng.below(height))
    frame[y * width + x] ^= 0xff
    record.mark(Rectangle(x, y, 1, 1))
  }

  smoother.refresh(frame, edit tiled, edit record, mask)
  smoother.smooth_into(frame, edit separate, mask)
  if tiled != separate { panic("{name}: the refresh differs") }

  // Nothing is an edge at the highest threshold, so a refresh with no marks has to undo it all.
  smoother.set_threshold(255)
  smoother.refresh(frame, edit tiled, edit record, mask)
  if tiled != frame { panic("{name}: some of the old threshold's picture is left") }

  smoother.set_threshold(destair.default_threshold)
  smoother.refresh(frame, edit tiled, edit record, mask)
  if tiled != separate { panic("{name}: the picture didn't come back") }
}
