// A window is exactly that part of the whole smoothed picture.
import destair { Mask, Rectangle, Smoother }
import random { Rng }
import ./pictures { Picture }
import ./plain

test "a window goes at the start of a buffer, with its own stride" {
  frame = pictures.one_step(8).pixels
  var smoother = Smoother(8, 3), output = List.filled(5, u32(9))
  smoother.smooth_window(frame, Rectangle(4, 1, 2, 2), edit output, stride: 3)
  expect output == [75, 25, 9, 200, 200]

  output.fill(9)
  smoother.smooth_window(frame, Rectangle(4, 1, 2, 2), edit output)
  expect output == [75, 25, 200, 200, 9]
}

test "a window that doesn't fit is refused, and nothing is written" {
  (frame, window) = (pictures.one_step(8).pixels, Rectangle(4, 1, 2, 2))
  var smoother = Smoother(8, 3), output = List.filled(50, u32(9))
  expect smoother.smooth_window(frame, window, edit output[..4], stride: 3) fails :output_too_small
  expect smoother.smooth_window(frame, window, edit output, stride: 1 << 56) fails :output_too_small
  expect smoother.smooth_window(frame, window, edit output, stride: 1) fails :stride_too_small
  expect smoother.smooth_window(
    frame,
    Rectangle(4, 1, 2, 0),
    edit output,
    stride: 1,
  ) fails :stride_too_small
  expect smoother.smooth_window(frame[1..], window, edit output) fails :frame_too_small
  expect smoother.smooth_window(frame, window, edit output, Mask(2, 2)) fails :wrong_mask_size
  for outside in [
    Rectangle(7, 1, 2, 1),
    Rectangle(0, 2, 1, 2),
    Rectangle(-1, 0, 2, 1),
    Rectangle(0, -1, 1, 2),
    Rectangle(9, 0, 0, 0),
    Rectangle(Int.max_value(), Int.min_value(), 1 << 56, 1),
  ] {
    expect smoother.smooth_window(frame, outside, edit output) fails :bad_window
  }

  expect output == List.filled(50, u32(9))
}

test "an empty window inside the frame is accepted with any buffer" {
  window = each(Rectangle(4, 1, 0, 2), Rectangle(4, 1, 2, 0), Rectangle(8, 3, 0, 0))
  frame = pictures.one_step(8).pixels
  var smoother = Smoother(8, 3), output = List.filled(each(0, 5), u32(9))
  smoother.smooth_window(frame, window, edit output)
  smoother.smooth_window(frame, window, edit output, stride: 30)
  expect output.all(pixel => pixel == 9)
}

test "any window matches the same part of the plain version" (seed: u64) {
  var rng = random.new(seed)
  (long, short) = (rng.between(1, 400), rng.between(1, 12))
  (width, height) = if rng.chance(0.7) { (long, short) } else { (short, long) }
  picture = pictures.shapes(width, height, edit rng)
  mask = pictures.any_mask(picture, edit rng)
  check_windows(picture, mask, plain.smoothed(picture, 16, mask), edit rng)
}

test "a window of a frame that's several words long both ways matches the whole frame" {
  var rng = random.new(each(0..4))
  picture = pictures.shapes(330, 200, edit rng)
  mask = pictures.any_mask(picture, edit rng)
  check_windows(picture, mask, picture.smoothed(mask: mask), edit rng)
}

fn check_windows(picture: Picture, mask: Mask, whole: Picture, edit rng: Rng) {
  frame_stride = picture.width + rng.below(3)
  frame = picture.padded(frame_stride)
  var smoother = Smoother(picture.width, picture.height, stride: frame_stride)
  for _ in 0..8 {
    (x, y) = (rng.below(picture.width), rng.below(picture.height))
    window = Rectangle(x, y, rng.between(1, picture.width - x), rng.between(1, picture.height - y))
    stride = window.width + rng.below(3)
    var output = List.filled((window.height + 1) * stride, u32(7))
    smoother.smooth_window(frame, window, edit output, mask, stride)
    expected = pictures.paint(stride, window.height + 1, (u, v) => {
      if u < window.width and v < window.height { whole.at(x + u, y + v) } else { 7 }
    })

    expect output == expected.pixels
  }
}

test "a window of one pixel sees far enough to measure the longest treads" {
  (before, after) = (each(31, 32, 63, 64, 65), each(32, 63, 64, 65))
  riser = each(127, 128, 129)
  picture = pictures.paint(260, 5, (x, y) => {
    top = 1 + Int(x >= riser - before) + Int(x >= riser) + Int(x >= riser + after)
    if y >= top { 255 } else { 0 }
  })

  whole = plain.smoothed(picture, 16)
  var smoother = Smoother(260, 5), output = [u32(0)]
  for x in 60..200 {
    smoother.smooth_window(picture.pixels, Rectangle(x, 2, 1, 1), edit output)
    expect output[0] == whole.at(x, 2)
  }
}

test "a window of one column follows a steep edge on either side of a word's boundary" (seed: u64) {
  var rng = random.new(seed), smoother = Smoother(200, 160), output = List.filled(8, u32(0))
  treads = List.filled_by(3, _ => rng.between(1, [20, 40, 80][rng.below(3)]))
  picture = pictures.staircase(200, 160, rng.between(126, 130), treads, edit rng)
  (whole, top) = (picture.smoothed(), rng.below(152))
  for x in 124..132 {
    smoother.smooth_window(picture.pixels, Rectangle(x, top, 1, 8), edit output)
    expect output == List.filled_by(8, y => whole.at(x, top + y))
  }
}

test "a redrawn rectangle affects 64 pixels around its part that's in the frame" {
  smoother = Smoother(400, 300)
  expect smoother.affected_window(Rectangle(100, 120, 5, 6)) == Rectangle(36, 56, 133, 134)
  expect smoother.affected_window(Rectangle(-9, 299, 10, 1 << 56)) == Rectangle(0, 235, 65, 65)
  expect smoother.affected_window(Rectangle(100, 120, 0, 6)).is_empty()
  expect smoother.affected_window(Rectangle(400, 0, 9, 9)).is_empty()
  expect Smoother(200, 3).affected_window(Rectangle(68, 0, 1, 1)) == Rectangle(4, 0, 129, 3)
}

test "the window that any rectangle affects can be smoothed" (redrawn: Rectangle) {
  var smoother = Smoother(70, 3), output = List.filled(210, u32(0))
  window = smoother.affected_window(redrawn)
  expect smoother.smooth_window(pictures.one_step(70).pixels, window, edit output) succeeds
}

test "nothing changes outside the window that a redrawn pixel affects" (seed: u64) {
  var rng = random.new(seed)
  treads = List.filled_by(3, _ => rng.between(30, 80))
  var picture = pictures.staircase(6, 260, 3, treads, edit rng)
  if rng.chance(0.5) { picture = picture.transposed() }
  before = picture.smoothed()
  (x, y) = (rng.below(picture.width), rng.below(picture.height))
  picture.pixels[y * picture.width + x] = 0
  after = picture.smoothed()
  window = Smoother(picture.width, picture.height).affected_window(Rectangle(x, y, 1, 1))
  expect after == pictures.paint(picture.width, picture.height, (u, v) => {
    is_inside = 0 <= u - window.x < window.width and 0 <= v - window.y < window.height
    if is_inside { after.at(u, v) } else { before.at(u, v) }
  })
}
