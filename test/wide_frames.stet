// Checks that a window or a mark takes no longer in a wide frame than in a narrow one.
import destair { Record, Rectangle, Smoother }

const wide = 200_000
const height = 200

fn main() {
  time_window()
  time_scattered_marks()
}

fn time_window() {
  var times = List<Duration>(), outputs = List<List<u32>>()
  for width in [320, 1920, 7680, wide] {
    frame =
      List.filled_by(width * height, i => u32(200 * (1 - (i % width + i / width * 5) / 40 % 2)))
    var smoother = Smoother(width, height), output = List.filled(16 * 16, u32(1))
    time =
      best_of(2000, () => smoother.smooth_window(frame, Rectangle(128, 64, 16, 16), edit output))
    Console.print("a window of 16 by 16, in a frame {width} wide: {time}")
    times.push(time)
    outputs.push(output)
  }

  if outputs.any(output => output != outputs[0]) { panic("the windows differ") }
  if times.any(time => time > times[0] * 3) { panic("a window is slower in a wider frame") }
}

fn time_scattered_marks() {
  frame = List.filled_by(wide * 5, i => if i / wide == 1 and i % wide / 9 % 2 == 0 {
    u32(200)
  } else {
    0
  })

  var smoother = Smoother(wide, 5), record = Record(wide, 5), output = copy frame
  smoother.refresh(frame, edit output, edit record)
  whole = best_of(30, () => {
    record.mark(Rectangle(0, 0, wide, 5))
    smoother.refresh(frame, edit output, edit record)
  })

  scattered = best_of(30, () => {
    for x in 0..wide by 200 { record.mark(Rectangle(x, 0, 1, 1)) }
    smoother.refresh(frame, edit output, edit record)
    if not record.changes().is_empty() { panic("something was listed") }
  })

  Console.print("1,000 marks in a frame of {wide} by 5: {scattered}, and all of it: {whole}")
  if scattered > whole * 10 { panic("scattered marks are slow") }
}

// Other work on the machine can only add to a time, so the shortest is the steadiest.
fn best_of<E>(runs: Int, work: fn() fails E) -> Duration fails E {
  var best = 1h
  for _ in 0..runs {
    start = Clock.monotonic()
    work()
    best = min(best, Clock.monotonic() - start)
  }

  best
}
