// Checks that a window or a mark takes no longer in a wide frame than in a narrow one.
import destair { Mask, Record, Rectangle, Smoother }
import random

const wide = 200_000
const height = 200
const repeats = 20

fn main() {
  time_window()
  time_scattered_marks()
  time_any_area()
}

fn time_window() {
  var times = List<F64>(), outputs = List<List<u32>>()
  for width in [320, 1920, 7680, wide] {
    frame =
      List.filled_by(width * height, i => u32(200 * (1 - (i % width + i / width * 5) / 40 % 2)))
    var smoother = Smoother(width, height), output = List.filled(16 * 16, u32(1))
    time =
      best_of(200, () => smoother.smooth_window(frame, Rectangle(128, 64, 16, 16), edit output))
    Console.print("a window of 16 by 16, in a frame {width} wide: {time.to_fixed(1)} us")
    times.push(time)
    outputs.push(output)
  }

  if outputs.any(output => output != outputs[0]) { panic("the windows differ") }
  if times.any(time => time > 3.0 * times[0]) { panic("a window is slower in a wider frame") }
}

fn time_scattered_marks() {
  frame = List.filled_by(wide * 5, i => if i / wide == 1 and i % wide / 9 % 2 == 0 {
    u32(200)
  } else {
    0
  })

  var smoother = Smoother(wide, 5), record = Record(wide, 5), output = copy frame
  smoother.refresh(frame, edit output, edit record)
  whole = best_of(10, () => {
    record.mark(Rectangle(0, 0, wide, 5))
    smoother.refresh(frame, edit output, edit record)
  })

  scattered = best_of(10, () => {
    for x in 0..wide by 200 { record.mark(Rectangle(x, 0, 1, 1)) }
    smoother.refresh(frame, edit output, edit record)
    if not record.changes().is_empty() { panic("something was listed") }
  })

  Console.print(
    "1,000 marks in a frame of {wide} by 5: {scattered.to_fixed(0)} us, and all of it: {whole.to_fixed(0)} us"
  )
  if scattered > 10.0 * whole { panic("scattered marks are slow") }
}

// This pattern repeats every so many columns. It has thin lines, and long stairs in both
// directions.
const period = 640

fn color_at(x: Int, y: Int) -> u32 {
  if (x + 16 * y) % 80 < 16 { 240 } else { u32(100 * ((x + y / 20) / 10 % 2)) }
}

type Screen { frame: List<u32>, output: List<u32>, mask: Mask, smoother: Smoother, record: Record }

fn Screen.new(width: Size) -> Screen {
  frame = List.filled_by(width * height, i => color_at(i % width, i / width))
  var mask = Mask(width, height)
  for x in 0..width by period / 4 { mask.protect_rectangle(x, 30, 50, 100) }
  Screen {
    output: frame,
    frame,
    mask,
    smoother: Smoother(width, height),
    record: Record(width, height),
  }
}

// Returns the times to smooth an area as a window, and to refresh it as the only mark.
fn Screen.time(edit self, area: Rectangle) -> (F64, F64) {
  var window = List.filled(area.width * area.height, u32(0))
  (
    best_of(5, () => @smoother.smooth_window(@frame, area, edit window, @mask)),
    best_of(5, () => {
      @record.mark(area)
      @smoother.refresh(@frame, edit @output, edit @record, @mask)
    }),
  )
}

// Any area is timed in a narrow frame, and wherever the same pixels are in a wide one.
fn time_any_area() {
  var rng = random.new(1), narrow = Screen(2 * period), broad = Screen(wide.round_up(period))
  for _ in 0..60 {
    longest = [1, 16, 150][rng.below(3)]
    (width, rows) = (rng.between(1, longest), rng.between(1, longest))
    area = Rectangle(rng.between(period / 2, period), rng.between(0, height - rows), width, rows)
    moved = Rectangle { ..area, x: area.x + period * rng.below(wide / period) }

    // A slow spell of the machine would have to last through every try.
    is_as_quick = [1, 2, 3, 4, 5].any(_ => {
      (near, far) = (narrow.time(area), broad.time(moved))
      far.0 <= 3.0 * near.0 and far.1 <= 3.0 * near.1
    })

    if not is_as_quick {
      Console.print("{moved}: {broad.time(moved)} us, and {narrow.time(area)} us if it's narrow")
      panic("an area is slower in a wide frame")
    }
  }
}

// Returns the microseconds that some work takes. The clock only counts whole ones, so each try
// repeats it. Other work on the machine can only add to a time, so the shortest is the steadiest.
fn best_of<E>(tries: Int, work: fn() fails E) -> F64 fails E {
  var best = 1h
  for _ in 0..tries {
    start = Clock.monotonic()
    for _ in 0..repeats { work() }
    best = min(best, Clock.monotonic() - start)
  }

  F64(best.micros()) / F64(repeats)
}
