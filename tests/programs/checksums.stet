// Prints a checksum for each way of smoothing many generated frames, for test/vectors.sh.
import destair { Mask, Record, Rectangle, Smoother }
import random { Rng }
import ../separate_bands { smooth_in_separate_bands }

fn main() {
  var rng = random.new(1)
  for _ in 0..1000 {
    width = rng.between(1, [20, 70, 300, 1100][rng.below(4)])
    height = rng.between(1, if width > 300 { 30 } else { 200 })
    stride = width + [0, 1, 33][rng.below(3)]
    threshold = u8([0, 16, 100, 254][rng.below(4)])
    var smoother = Smoother(width, height, threshold, stride), mask = Mask(width, height)
    for _ in 0..rng.below(20) {
      mask.protect_rectangle(rng.below(width), rng.below(height), rng.below(40), rng.below(10))
    }

    var drawn = List.filled((height - 1) * stride + width, u32.wrap(rng.next()))
    for _ in 0..rng.between(1, 4) {
      add_stripes(height, width, edit rng, (y, x, color) => { drawn[y * stride + x] = color })
      add_stripes(width, height, edit rng, (x, y, color) => { drawn[y * stride + x] = color })
    }

    var in_place = copy drawn, banded = copy drawn
    smoother.smooth(edit in_place, mask)
    band_height = rng.between(1, 50)
    smooth_in_separate_bands(edit smoother, drawn, edit banded, height, stride, band_height, mask)
    Console.print("{width} by {height}: {checksum(in_place)} {checksum(banded)}")

    // The window is written in the wrong place, so that the second refresh has something to mend.
    var record = Record(width, height)
    smoother.refresh(drawn, edit banded, edit record, mask)
    window = Rectangle(width / 2, height / 3, width / 3, height / 2)
    smoother.smooth_window(drawn, window, edit banded, mask, stride)
    spoiled = checksum(banded)
    record.mark(Rectangle(0, 0, window.width, window.height))
    smoother.refresh(drawn, edit banded, edit record, mask)
    Console.print("{spoiled} {checksum(banded)} {record.changes()}")
  }
}

// Paints stripes that run along the lines, and move over by a pixel now and then.
fn add_stripes(lines: Size, length: Size, edit rng: Rng, paint: fn(Int, Int, u32)) {
  color = u32.wrap(rng.next())
  longest_tread = [2, 8, 20, 90][rng.below(4)]
  thickness = rng.between(1, 3)
  period = [4, 7, 50, 1000][rng.below(4)]
  var first = rng.below(lines), next_step = 0
  for position in 0..length {
    if position == next_step {
      first += [-1, 1][rng.below(2)]
      next_step += rng.between(1, longest_tread)
    }

    for line in 0..lines {
      if (line - first).floor_mod(period) < thickness { paint(line, position, color) }
    }
  }
}

fn checksum(pixels: [u32]) -> u64 {
  var sum: u64 = 0
  for pixel in pixels { sum = sum *% 31 +% u64(pixel) }
  sum
}
