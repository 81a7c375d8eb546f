import ./tests/pictures

// Smooths a drawing in which # is 255 and a period is 0, and returns the rows.
fn smoothed(rows: [Str]) -> List<List<u32>> {
  picture = pictures.drawing(rows, ink: 255)
  var output = List.filled(picture.pixels.size, u32(1))
  var smoother = Smoother(picture.width, picture.height)
  smoother.smooth_into(picture.pixels, edit output)
  output.chunks(picture.width).map(row => copy row)
}

test "a shallow stair becomes an even slope" {
  rows = smoothed(["............", "####........", "########....", "############"])
  expect rows[1] == [255, 255, 223, 159, 96, 32, 0, 0, 0, 0, 0, 0]
  expect rows[2] == [255, 255, 255, 255, 255, 255, 223, 159, 96, 32, 0, 0]
}

test "a steep stair becomes an even slope" {
  rows = smoothed(["#..", "#..", "#..", "#..", "##.", "##.", "##.", "##."])
  expect rows.map(row => row[1]) == [0, 0, 32, 96, 159, 223, 255, 255]
}

test "a diagonal cuts an eighth from each pixel beside it" {
  rows = smoothed(["#.....", "##....", "###...", "####..", "#####."])
  expect rows[2] == [255, 255, 223, 32, 0, 0]
}

test "a thin line keeps its brightness" {
  rows = smoothed(["............", "####........", "....####....", "........####", "............"])
  for x in 0..12 { expect rows.sum(row => Int(row[x])) == 255 }
  expect rows[2] == [0, 0, 32, 96, 159, 223, 223, 159, 96, 32, 0, 0]
}

test "a size that doesn't fit is refused, and nothing is written" {
  expect Smoother(3, 2, stride: 2) fails :stride_too_small
  var smoother = Smoother(3, 2, stride: 4), output = List.filled(7, u32(1))
  frame = List.filled(7, u32(9))
  expect smoother.smooth_into(frame[..6], edit output) fails :frame_too_small
  expect smoother.smooth_into(frame, edit output[..6]) fails :output_too_small
  expect smoother.smooth(edit output[..6]) fails :frame_too_small
  expect smoother.smooth(edit output, Mask(4, 2)) fails :wrong_mask_size
  expect smoother.smooth_into(frame, edit output, Mask(3, 1)) fails :wrong_mask_size
  expect smoother.smooth_band(frame, 1, 2, edit output[..2]) fails :output_too_small
  expect smoother.smooth_in_bands(edit output, 0, (_, _) => {}) fails :bad_band
  for (top, bottom) in [(-1, 1), (1, 0), (1, 3)] {
    expect smoother.smooth_band(frame, top, bottom, edit output) fails :bad_band
  }

  expect output == [1, 1, 1, 1, 1, 1, 1]

  smoother.smooth_into(frame, edit output)
  expect output == [9, 9, 9, 1, 9, 9, 9]
}

fn text_of_error(error: Error) -> Text { "{error}" }

test text_of_error {
  :stride_too_small  => "the stride is less than the width"
  :frame_too_small   => "the frame's buffer is too small for its rows"
  :output_too_small  => "the output buffer is too small for its rows"
  :wrong_mask_size   => "the mask isn't the same size as the frame"
  :bad_band          => "the band's rows or its height are out of range"
  :bad_window        => "the window isn't inside the frame"
  :wrong_record_size => "the record isn't the same size as the frame"
}

test "a frame with no pixels is accepted" {
  (width, height) = each((0, 0), (0, 5), (5, 0))
  var smoother = Smoother(width, height, stride: width + each(0, 3)), frame = List<u32>()
  expect smoother.smooth(edit frame, Mask(width, height)) succeeds
  expect smoother.smooth_into([], edit frame) succeeds
  expect smoother.smooth_band([], height / 2, height, edit frame) succeeds

  var bands = List<(Int, Int)>()
  smoother.smooth_in_bands(edit frame, 3, (top, pixels) => bands.push((top, pixels.size)))
  expect bands == [(0, 0), (3, 0)][..height.ceil_div(3)]
}

test "a frame that's all padding is accepted, and isn't written" {
  var smoother = Smoother(0, 30, stride: 3), frame = List.filled(87, u32(1))
  expect smoother.smooth(edit frame) succeeds
  expect smoother.smooth_band(List.filled(87, u32(2)), 20, 22, edit frame) succeeds
  expect frame == List.filled(87, u32(1))
}

test "a frame with no columns is done at once, however many rows it has" {
  height = 1 << 50
  var smoother = Smoother(0, height), frame = List<u32>(), tops = List<Int>()
  smoother.smooth(edit frame)
  smoother.smooth_into([], edit frame)
  smoother.smooth_band([], 1, height, edit frame)
  smoother.smooth_in_bands(edit frame, height - 1, (top, _) => tops.push(top))
  expect tops == [0, height - 1]
}

// No machine has the time or the memory to spend any on each pixel of a side that's this long.
type Endless = Int where 1 << 44 <= it <= 1 << 56

test "a frame with no pixels costs nothing, whatever its other side" (
  side: Endless,
  is_wide: Bool,
  is_masked: Bool,
) {
  (width, height) = if is_wide { (side, 0) } else { (0, side) }
  var smoother = Smoother(width, height), frame = List<u32>(), bands = 0
  var mask: Mask? = none
  if is_masked {
    var all = Mask(width, height)
    for corner in [-1, 0] { all.protect_rectangle(corner, corner, width, height) }
    mask = all
  }

  smoother.smooth(edit frame, mask)
  smoother.smooth_into([], edit frame, mask)
  smoother.smooth_band([], height / 2, height, edit frame, mask)
  smoother.smooth_in_bands(edit frame, max(height / 3, 1), (_, _) => { bands += 1 }, mask)
  expect bands == height.ceil_div(max(height / 3, 1))
}
