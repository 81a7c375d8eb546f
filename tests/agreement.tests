// However it's called, the package gives exactly the plain version's answer.
import destair { Smoother }
import random
import ./pictures
import ./plain
import ./separate_bands { smooth_in_separate_bands }

test "a separate output matches the plain version" (seed: u64, threshold: u8) {
  var rng = random.new(seed)
  picture = pictures.any_picture(edit rng)
  expect picture.smoothed(threshold) == plain.smoothed(picture, threshold)
  mask = pictures.any_mask(picture, edit rng)
  expect picture.smoothed(threshold, mask) == plain.smoothed(picture, threshold, mask)
}

test "a frame that's several words long in both directions matches the plain version" {
  var rng = random.new(each(0..6))
  picture = pictures.shapes(150, 135, edit rng)
  expect picture.smoothed(16) == plain.smoothed(picture, 16)
}

test "every frame of 3 by 4 pixels in two colors matches the plain version" {
  (width, height) = each((3, 4), (4, 3))
  for bits in 0..1 << 12 {
    picture = pictures.paint(width, height, (x, y) => u32(255 * ((bits >> (y * width + x)) & 1)))
    expect picture.smoothed(16) == plain.smoothed(picture, 16)
  }
}

test "a staircase with treads of any length matches the plain version" (seed: u64) {
  var rng = random.new(seed)
  treads = List.filled_by(4, _ => rng.between(1, [9, 9, 20, 80][rng.below(4)]))
  length = [64, 128, 192, 200][rng.below(4)]
  steep = pictures.staircase(20, length, rng.between(2, 17), treads, edit rng)
  for picture in [steep, steep.transposed()] {
    expect picture.smoothed() == plain.smoothed(picture, 16)
  }
}

test "thin lines that change color match the plain version, in place and in bands" (seed: u64) {
  var rng = random.new(seed)
  level = pictures.thin_lines([2, 17, 64, 65, 140][rng.below(5)], rng.between(2, 20), edit rng)
  for picture in [level, level.transposed()] {
    stride = picture.width + rng.below(3)
    drawn = picture.padded(stride)
    var smoother = Smoother(picture.width, picture.height, stride: stride)
    var in_place = copy drawn, banded = copy drawn
    smoother.smooth(edit in_place)
    smooth_in_separate_bands(edit smoother, drawn, edit banded, picture.height, stride, 11)

    expected = plain.smoothed(picture, 16).padded(stride)
    expect in_place == expected and banded == expected
  }
}

test "a long tread that ends with the last word of its row matches the plain version" {
  (riser, tread) = (each(3, 11), each(16, 17, 33, 49, 64))
  level = pictures.paint(128, 16, (x, y) => if y + Int(x < 128 - tread) > riser { 255 } else { 0 })
  for picture in [level, level.transposed()] {
    expect picture.smoothed() == plain.smoothed(picture, 16)
  }
}

test "a frame whose columns are packed with long stairs matches the plain version" {
  (long, short) = each((7, 4), (7, 7), (8, 4))
  offset = each(0..11)
  zigzags = pictures.paint(12, 100, (x, y) => {
    shift = Int((y + offset) % (long + short) >= long)
    u32(255 * ((x + shift) / 2 % 2))
  })

  expect zigzags.smoothed() != zigzags and zigzags.smoothed() == plain.smoothed(zigzags, 16)
}

test "in place matches a separate output, and the padding is left alone" (seed: u64, padding: u8) {
  var rng = random.new(seed)
  picture = pictures.any_picture(edit rng)
  stride = picture.width + padding % 4
  var smoother = Smoother(picture.width, picture.height, stride: stride)
  var frame = picture.padded(stride)
  mask = pictures.any_mask(picture, edit rng)
  smoother.smooth(edit frame, mask)
  expect frame == picture.smoothed(mask: mask).padded(stride)
}

test "nothing carries over from one frame to the next" (seed: u64) {
  var rng = random.new(seed), smoother = Smoother(70, 66)
  for _ in 0..3 {
    picture = pictures.shapes(70, 66, edit rng)
    var frame = copy picture.pixels
    mask = pictures.any_mask(picture, edit rng)
    smoother.smooth(edit frame, mask)
    expect frame == picture.smoothed(mask: mask).pixels
  }
}

test "any band matches the same rows of the whole frame" (seed: u64) {
  var rng = random.new(seed)
  picture = pictures.shapes(rng.between(1, 12), rng.between(1, 300), edit rng)
  mask = pictures.any_mask(picture, edit rng)
  stride = picture.width + rng.below(3)
  frame = picture.padded(stride)
  whole = picture.smoothed(mask: mask)
  var smoother = Smoother(picture.width, picture.height, stride: stride)
  for _ in 0..6 {
    top = rng.between(0, picture.height)
    bottom = min(top + rng.below(40), picture.height)
    var band = List.filled((bottom - top) * stride, u32(7))
    smoother.smooth_band(frame, top, bottom, edit band, mask)
    expected = pictures.paint(stride, bottom - top, (x, y) => if x < picture.width {
      whole.at(x, top + y)
    } else {
      7
    })

    expect band == expected.pixels
  }
}

test "a band of one row sees far enough to measure the longest treads" {
  upper = each(31, 32, 62, 63, 64, 65)
  lower = each(31, 32, 62, 63, 64, 65)
  picture = pictures.paint(3, upper + lower, (x, y) => if x <= Int(y >= upper) { 255 } else { 0 })
  var smoother = Smoother(3, picture.height), output = List.filled(picture.pixels.size, u32(0))
  for y in reverse 0..picture.height {
    smoother.smooth_band(picture.pixels, y, y + 1, edit output[3 * y..])
  }

  expect output == plain.smoothed(picture, 16).pixels
}

// Far from a band, only the tiles near a steep edge are scanned.
test "a band sees a steep edge on either side of a word's boundary" (seed: u64) {
  var rng = random.new(seed), smoother = Smoother(72, 160), output = List.filled(72 * 160, u32(0))
  for _ in 0..2 {
    treads = List.filled_by(3, _ => rng.between(1, [20, 40, 80][rng.below(3)]))
    var picture = pictures.staircase(72, 160, rng.between(60, 66), treads, edit rng)
    for _ in 0..rng.below(20) {
      picture.pixels[72 * rng.below(160) + rng.between(58, 69)] = 0
    }

    band_height = [5, 8, 24][rng.below(3)]
    smooth_in_separate_bands(edit smoother, picture.pixels, edit output, 160, 72, band_height)
    expect output == picture.smoothed().pixels
  }
}

test "threads can make the bands of one frame at the same time" {
  var rng = random.new(5)
  picture = pictures.shapes(40, 200, edit rng)
  var output = List.filled(picture.pixels.size, u32(0))
  output.parallel_chunks(30 * 40, (start, edit band) => {
    var smoother = Smoother(40, 200)
    smoother.smooth_band(picture.pixels, start / 40, (start + band.size) / 40, edit band)
  })

  expect output == picture.smoothed().pixels
}
