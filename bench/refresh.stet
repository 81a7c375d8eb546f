// Times refreshes of the instrument cluster, beside smoothing the same frames whole. Each time is
// the mean of 900 frames, and includes making the marks.
import destair { Record, Rectangle, Smoother }
import ./cluster { height, width }

const moments = 30
const turns = 30

// With two outputs, each is refreshed on every other frame, and so has twice as many marks.
table Mode           | outputs: Int | is_map_turning: Bool | marks_all: Bool {
  needles            | 1            | false                | false
  needles_in_turn    | 2            | false                | false
  all_marked         | 1            | false                | true
  all_marked_turning | 1            | true                 | true
}

fn main() {
  backgrounds = List.filled_by(moments, i => cluster.draw_background(moment(i)))
  masks = backgrounds.map(background => background.mask())
  var smoother = Smoother(width, height), whole = List.filled(width * height, u32(0))
  for mode in Mode.all {
    var outputs = List.filled(mode.outputs, whole)
    var records = List.filled(mode.outputs, Record(width, height))
    var frame = cluster.draw(0.0), refreshing = 0s, smoothing = 0s
    for k in 0..mode.outputs {
      smoother.refresh(frame.pixels, edit outputs[k], edit records[k], masks[0])
    }

    // The two ways take turns, so that neither finds the other's pixels in the cache.
    for turn in 0..2 * turns {
      for i in 1..=moments {
        map = if mode.is_map_turning { i % moments } else { 0 }
        if mode.is_map_turning { frame.pixels.copy_from(backgrounds[map].pixels) }
        boxes = frame.move_needles(backgrounds[map], moment(i - 1), moment(i))
        marks = if mode.marks_all { [Rectangle(0, 0, width, height)] } else { boxes }

        start = Clock.monotonic()
        if turn % 2 == 0 {
          for edit record in records {
            for mark in marks { record.mark(mark) }
          }

          k = i % mode.outputs
          smoother.refresh(frame.pixels, edit outputs[k], edit records[k], masks[map])
          refreshing += Clock.monotonic() - start
        } else {
          smoother.smooth_into(frame.pixels, edit whole, masks[map])
          smoothing += Clock.monotonic() - start
        }
      }
    }

    if outputs[0] != whole { panic("{mode}: the refreshed picture differs") }
    (refresh_us, whole_us) =
      (refreshing.micros() / (turns * moments), smoothing.micros() / (turns * moments))
    Console.print(
      "{mode}: {refresh_us} us, whole frame {whole_us} us, {100 * refresh_us / whole_us}%"
    )
  }
}

// The needles go round, and then jump back to the start.
fn moment(i: Int) -> F64 { F64(i % moments) / F64(moments) }
