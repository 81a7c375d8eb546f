// However it's called, the package gives exactly the plain version's answer.
import random
import ./pictures
import ./plain

test "a separate output matches the plain version" (seed: u64, threshold: u8) {
  var rng = random.new(seed)
  picture = pictures.any_picture(edit rng)
  expect picture.smoothed(threshold) == plain.smoothed(picture, threshold)
}

test "so does a frame that's several words long in both directions" {
  var rng = random.new(each(0..6))
  picture = pictures.shapes(150, 135, edit rng)
  expect picture.smoothed(16) == plain.smoothed(picture, 16)
}

test "so does every frame of 3 by 4 pixels in two colors" {
  (width, height) = each((3, 4), (4, 3))
  for bits in 0..1 << 12 {
    picture = pictures.paint(width, height, (x, y) => u32(255 * ((bits >> (y * width + x)) & 1)))
    expect picture.smoothed(16) == plain.smoothed(picture, 16)
  }
}
