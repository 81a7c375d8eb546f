// Moves the instrument cluster's needles over a still map, and refreshes two outputs in turn.
// It does that again while the threshold changes on every third frame.
import destair { Record, Smoother }
import ../bench/cluster { height, width }

type Buffer { output: List<u32>, record: Record, display: List<u32> }

fn main() {
  drive(is_dusk: false)
  drive(is_dusk: true)
}

fn drive(is_dusk: Bool) {
  background = cluster.draw_background(0.0)
  mask = background.mask()
  var frame = cluster.draw(0.0), smoother = Smoother(width, height)
  var whole = List.filled(width * height, u32(0))
  var buffers =
    List.filled(2, Buffer { output: whole, record: Record(width, height), display: whole })
  for i in 1..=30 {
    for box in frame.move_needles(background, F64(i - 1) / 30.0, F64(i) / 30.0) {
      for edit buffer in buffers { buffer.record.mark(box) }
    }

    if is_dusk { smoother.set_threshold(u8(20 - 2 * (i / 3))) }
    edit buffer = buffers[i % 2]
    smoother.refresh(frame.pixels, edit buffer.output, edit buffer.record, mask)
    for area in buffer.record.changes() {
      if not is_dusk and i > 2 and area.x < 3 * width / 4 and area.x + area.width > width / 4 {
        panic("frame {i}: some of the map was sent")
      }

      for y in area.y..area.y + area.height {
        start = y * width + area.x
        buffer.display[start..][..area.width].copy_from(buffer.output[start..][..area.width])
      }
    }

    smoother.smooth_into(frame.pixels, edit whole, mask)
    if buffer.output != whole { panic("frame {i}: the output differs") }
    if buffer.display != whole { panic("frame {i}: the display differs") }
  }
}
