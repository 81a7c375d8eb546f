// What `smooth_in_bands` gives its handler, and what it does if that fails.
import destair { Smoother }
import random
import ./pictures

data DisplayBusy {}

data Refused { top: Int }

test "in place, each band is final when it's handed over" (seed: u64) {
  var rng = random.new(seed)
  picture = pictures.any_picture(edit rng)
  mask = pictures.any_mask(picture, edit rng)
  band_height = [1, 2, 7, 64, Int.max_value()][rng.below(5)]
  stride = picture.width + rng.below(3)
  expected = picture.smoothed(mask: mask).padded(stride)
  var smoother = Smoother(picture.width, picture.height, stride: stride)
  var frame = picture.padded(stride), rows_seen = 0
  smoother.smooth_in_bands(edit frame, band_height, (top, band) => {
    expect top == rows_seen and top < picture.height
    rows_seen += min(band_height, picture.height - top)
    if picture.width == 0 {
      expect band == []
    } else {
      expect band == expected[top * stride..(rows_seen - 1) * stride + picture.width]
    }
  }, mask)

  expect rows_seen == picture.height and frame == expected
}

test "a band that fails is the last to be handed over, and the frame is still smoothed" {
  (drawn, refused) = (pictures.two_lines(224), each(0, 1, 3))
  var smoother = Smoother(16, 4), frame = copy drawn.pixels, tops = List<Int>()
  expect smoother.smooth_in_bands(edit frame, 0, (top, _) => tops.push(top)) fails :bad_band
  expect frame == drawn.pixels

  expect smoother.smooth_in_bands(edit frame, 1, (top, _) => {
    tops.push(top)
    if top == refused { fail DisplayBusy {} }
  }) fails DisplayBusy {}

  expect tops == [0, 1, 2, 3][..refused + 1] and frame == drawn.smoothed().pixels
}

test "any frame is still smoothed, and no later band is handed over, whichever fails" (seed: u64) {
  var rng = random.new(seed)
  picture = pictures.shapes(rng.between(1, 20), rng.between(1, 150), edit rng)
  mask = pictures.any_mask(picture, edit rng)
  (stride, band_height) = (picture.width + rng.below(3), rng.between(1, 20))
  refused = band_height * rng.below(picture.height.ceil_div(band_height))
  var smoother = Smoother(picture.width, picture.height, stride: stride)
  var frame = picture.padded(stride), bands = 0
  expect smoother.smooth_in_bands(edit frame, band_height, (top, _) => {
    bands += 1
    if top >= refused { fail Refused { top } }
  }, mask) fails Refused { top: refused }

  expect bands == refused / band_height + 1
  expect frame == picture.smoothed(mask: mask).padded(stride)
}

test "a band that fails doesn't spoil the next frame" {
  picture = pictures.paint(20, 30, (x, y) => if 3 * x < 2 * y { 255 } else { 0 })
  expected = picture.smoothed().pixels
  var smoother = Smoother(20, 30), frame = copy picture.pixels
  expect smoother.smooth_in_bands(edit frame, 8, (top, _) => if top == 8 {
    fail DisplayBusy {}
  }) fails DisplayBusy {}

  expect frame == expected

  frame = picture.pixels
  smoother.smooth(edit frame)
  expect frame == expected
}

test "a handler that fails with the package's own error doesn't stop the frame being smoothed" {
  step = pictures.one_step(8)
  var smoother = Smoother(8, 3), frame = copy step.pixels, tops = List<Int>()
  expect smoother.smooth_in_bands(edit frame, 1, (top, _) => {
    tops.push(top)
    if top == 0 { fail destair.Error.bad_band }
  }) fails :bad_band

  expect tops == [0] and frame == step.with_rows(1, [200, 200, 175, 125, 75, 25, 0, 0]).pixels
}

test "a frame with no columns hands over no more bands once the handler fails" {
  var smoother = Smoother(0, 7), frame = List<u32>(), bands = List<(Int, Int)>()
  expect smoother.smooth_in_bands(edit frame, 2, (top, pixels) => {
    bands.push((top, pixels.size))
    if top == 2 { fail Refused { top } }
  }) fails Refused { top: 2 }

  expect bands == [(0, 0), (2, 0)]
}
