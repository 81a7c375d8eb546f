// Redraws generated frames again and again, and checks every rule of a refresh each time.
import destair { Mask, Record, Rectangle, Smoother }
import random { Rng }
import ./pictures { Picture }

test "a refresh follows any redrawing of a long, thin frame" (seed: u64) {
  var rng = random.new(seed)
  (width, height) = long_and_thin(edit rng)
  redraw_and_check(width, height, 4, edit rng)
}

test "a refresh follows any redrawing of a frame that has room for marks to overlap in any shape" {
  var rng = random.new(each(0..4))
  redraw_and_check(470, 390, 6, edit rng)
}

pub fn long_and_thin(edit rng: Rng) -> (Size, Size) {
  (long, short) = (rng.between(1, 600), rng.between(1, 6))
  if rng.chance(0.5) { (long, short) } else { (short, long) }
}

fn any_threshold(edit rng: Rng) -> u8 { u8([0, 16, 100][rng.below(3)]) }

pub fn redraw_and_check(
  width: Size,
  height: Size,
  turns: Int,
  edit rng: Rng,
  changes_threshold: Bool = false,
) {
  stride = width + rng.below(3)
  var threshold = any_threshold(edit rng)
  var drawn = pictures.shapes(width, height, edit rng), mask = pictures.any_mask(drawn, edit rng)
  var smoother = Smoother(width, height, threshold, stride), record = Record(width, height)
  var output = pictures.paint(width, height, (_, _) => 1).padded(stride)
  smoother.refresh(drawn.padded(stride), edit output, edit record, mask)
  expect record.changes() == [Rectangle(0, 0, width, height)]
  var shown = drawn.smoothed(threshold, mask)
  expect output == shown.padded(stride)

  for _ in 0..turns {
    other = pictures.shapes(width, height, edit rng)
    var marks = List.filled_by(rng.below(6), _ => any_rectangle(drawn, edit rng))
    for mark in marks {
      redraw(edit drawn, edit mask, mark, other, edit rng)
      record.mark(mark)
    }

    if changes_threshold {
      last_threshold = threshold
      for _ in 0..rng.below(3) {
        threshold = any_threshold(edit rng)
        smoother.set_threshold(threshold)
      }

      // The record isn't told, but has to act as if it had this one mark.
      if threshold != last_threshold { marks = [Rectangle(0, 0, width, height)] }
    }

    // A pixel that's far from the marks is spoiled, to show that it isn't written.
    (x, y) = (rng.below(width), rng.below(height))
    is_far = not marks.any(mark => is_near(mark, x, y))
    if is_far { output[y * stride + x] ^= 1 }
    smoother.refresh(drawn.padded(stride), edit output, edit record, mask)
    if is_far { output[y * stride + x] ^= 1 }

    expected = drawn.smoothed(threshold, mask)
    expect output == expected.padded(stride)
    expect marks.size > 1 or record.changes().size <= marks.size
    check_list(record.changes(), marks, shown, expected)
    shown = expected
  }
}

fn any_rectangle(picture: Picture, edit rng: Rng) -> Rectangle {
  longest = [2, 20, 150][rng.below(3)]
  (x, y) = (rng.between(-3, picture.width), rng.between(-3, picture.height))
  Rectangle(x, y, rng.between(0, longest), rng.between(0, longest))
}

// Changes a rectangle's protection, or copies another picture's pixels into it.
fn redraw(edit drawn: Picture, edit mask: Mask, area: Rectangle, other: Picture, edit rng: Rng) {
  match rng.below(4) {
    0 => mask.protect_rectangle(area.x, area.y, area.width, area.height)
    1 => mask.unprotect_rectangle(area.x, area.y, area.width, area.height)
    else => {
      for y in max(area.y, 0)..min(area.y + area.height, drawn.height) {
        for x in max(area.x, 0)..min(area.x + area.width, drawn.width) {
          drawn.pixels[y * drawn.width + x] = other.at(x, y)
        }
      }
    }
  }
}

fn is_near(mark: Rectangle, x: Int, y: Int) -> Bool {
  not mark.is_empty()
    and -160 <= x - mark.x < mark.width + 160
    and -160 <= y - mark.y < mark.height + 160
}

fn check_list(listed: [Rectangle], marks: [Rectangle], before: Picture, after: Picture) {
  var display = copy before.pixels, is_sent = List.filled(display.size, false)
  for area in listed {
    var has_changed_side = [false; 4]
    for v in 0..area.height {
      for u in 0..area.width {
        (x, y) = (area.x + u, area.y + v)
        at = y * after.width + x
        expect after.contains(x, y) and not is_sent[at] and marks.any(mark => is_near(mark, x, y))
        if display[at] != after.pixels[at] {
          for side, is_on in [u == 0, v == 0, u + 1 == area.width, v + 1 == area.height] {
            if is_on { has_changed_side[side] = true }
          }
        }

        (display[at], is_sent[at]) = (after.pixels[at], true)
      }
    }

    expect has_changed_side == [true; 4]
  }

  expect display == after.pixels
}

test "one marked rectangle gives one listed rectangle, wherever it lies among the cells" {
  var smoother = Smoother(300, 260), record = Record(300, 260)
  var frame = List.filled(300 * 260, u32(0)), output = copy frame
  smoother.refresh(frame, edit output, edit record)
  for corner in [0, 1, 31, 32, 63, 64, 65, 95, 96, 97] {
    area = Rectangle(corner, corner, 200, 163)
    frame[corner * 301] += 1
    frame[(corner + 162) * 300 + corner + 199] += 1
    record.mark(area)
    smoother.refresh(frame, edit output, edit record)
    expect record.changes() == [area] and output == frame
  }
}
