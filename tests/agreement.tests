// However it's called, the package gives exactly the plain version's answer.
import destair { Smoother }
import random
import ./pictures { Picture }
import ./plain

test "a separate output matches the plain version" (seed: u64, threshold: u8) {
  var rng = random.new(seed)
  picture = pictures.any_picture(edit rng)
  expect picture.smoothed(threshold) == plain.smoothed(picture, threshold)
  mask = pictures.any_mask(picture, edit rng)
  expect picture.smoothed(threshold, mask) == plain.smoothed(picture, threshold, mask)
}

test "so does a frame that's several words long in both directions" {
  var rng = random.new(each(0..6))
  picture = pictures.shapes(150, 135, edit rng)
  expect picture.smoothed(16) == plain.smoothed(picture, 16)
}

test "so does every frame of 3 by 4 pixels in two colors" {
  (width, height) = each((3, 4), (4, 3))
  for bits in 0..1 << 12 {
    picture = pictures.paint(width, height, (x, y) => u32(255 * ((bits >> (y * width + x)) & 1)))
    expect picture.smoothed(16) == plain.smoothed(picture, 16)
  }
}

// Lays a picture out with a stride. The padding has colors that would make breaks if it were read.
fn padded(picture: Picture, stride: Size) -> List<u32> {
  var buffer = pictures.paint(stride, picture.height, (x, y) => {
    if x < picture.width { picture.at(x, y) } else { u32.wrap((x + y) * 0x4321_8765) }
  }).pixels

  if picture.height > 0 { buffer.truncate(buffer.size - (stride - picture.width)) }
  buffer
}

test "in place matches a separate output, and the padding is left alone" (seed: u64, padding: u8) {
  var rng = random.new(seed)
  picture = pictures.any_picture(edit rng)
  stride = picture.width + padding % 4
  var smoother = Smoother(picture.width, picture.height, stride: stride)
  var frame = padded(picture, stride)
  mask = pictures.any_mask(picture, edit rng)
  smoother.smooth(edit frame, mask)
  expect frame == padded(picture.smoothed(mask: mask), stride)
}

test "nothing carries over from one frame to the next" (seed: u64) {
  var rng = random.new(seed), smoother = Smoother(70, 66)
  for _ in 0..3 {
    picture = pictures.shapes(70, 66, edit rng)
    var frame = copy picture.pixels
    mask = pictures.any_mask(picture, edit rng)
    smoother.smooth(edit frame, mask)
    expect frame == picture.smoothed(mask: mask).pixels
  }
}
