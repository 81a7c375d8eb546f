// Times smoothing in place, on a dashboard and on frames that are nothing but edges.
import destair { Mask, Smoother }
import random
import ../demo/dashboard

fn main() {
  for (width, height) in [(800, 480), (1920, 1080), (3840, 2160)] {
    (frame, text) = dashboard.draw(width, height)
    report("dashboard", frame, text, 400)
  }

  var rng = random.new(1)
  noise = List.filled_by(1920 * 1080, _ => u32(255 * rng.below(2)))
  stripes = List.filled_by(1920 * 1080, i => u32(255 * ((i % 1920 + i / 1920) / 2 % 2)))
  report("noise", noise, Mask(1920, 1080), 9)
  report("diagonal stripes", stripes, Mask(1920, 1080), 9)
}

// Prints the median time.
fn report(name: Str, drawn: [u32], mask: Mask, runs: Size) {
  var smoother = Smoother(mask.width(), mask.height()), frame = copy drawn, times = List<Duration>()
  for _ in 0..runs {
    frame.copy_from(drawn)
    start = Clock.monotonic()
    smoother.smooth(edit frame, mask)
    times.push(Clock.monotonic() - start)
  }

  var changed = 0
  for i, color in frame { changed += Int(color != drawn[i]) }
  Console.print(
    "{name}, {mask.width()} by {mask.height()}: {times.sorted()[runs / 2]}, {changed} pixels changed"
  )
}
