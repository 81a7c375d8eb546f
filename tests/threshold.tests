// A smoother whose threshold is changed works as if it had been made with the new one.
import destair { Mask, Rectangle, Smoother }
import random
import ./pictures { Picture, dim_step, one_step }
import ./plain

const smoothed_dim_row: List<u32> = [12, 12, 11, 8, 5, 2, 0, 0]

fn smoothed_dim_step() -> Picture { dim_step(8).with_rows(1, smoothed_dim_row) }

fn in_place(edit smoother: Smoother, take picture: Picture) -> Picture {
  smoother.smooth(edit picture.pixels)
  picture
}

test "the threshold is 16 until it's lowered for the night" {
  var smoother = Smoother(8, 3)
  expect smoother.threshold() == 16
  expect in_place(edit smoother, dim_step(8)) == dim_step(8)

  smoother.set_threshold(8)
  expect smoother.threshold() == 8
  expect in_place(edit smoother, dim_step(8)) == smoothed_dim_step()
}

test "an edge has to differ by more than the new threshold, and setting it again changes nothing" {
  var smoother = Smoother(8, 3, 8)
  expect smoother.threshold() == 8
  smoother.set_threshold(12)
  expect in_place(edit smoother, dim_step(8)) == dim_step(8)

  for _ in 0..2 {
    smoother.set_threshold(11)
    expect in_place(edit smoother, dim_step(8)) == smoothed_dim_step()
  }
}

test "the smoother keeps its stride, and writes no padding" {
  var smoother = Smoother(8, 3, stride: 10)
  smoother.set_threshold(8)
  frame = dim_step(8).padded(10)

  var separate = List.filled(28, u32(9))
  smoother.smooth_into(frame, edit separate)
  expect separate
    == dim_step(8).pixels[..8] + [9, 9] + smoothed_dim_row + [9, 9] + dim_step(8).pixels[16..]

  var banded = copy frame
  smoother.smooth_in_bands(edit banded, 1, (_, _) => {})
  expect banded == smoothed_dim_step().padded(10)

  var band = List.filled(10, u32(9))
  smoother.smooth_band(frame, 1, 2, edit band)
  expect band == smoothed_dim_row + [9, 9]
}

test "a mask that was made earlier still fits" {
  var smoother = Smoother(8, 3), mask = Mask(8, 3), window = List.filled(4, u32(9))
  mask.protect(4, 2)
  smoother.set_threshold(8)
  smoother.smooth_window(dim_step(8).pixels, Rectangle(2, 1, 4, 1), edit window, mask)
  expect window == [11, 8, 0, 2]
}

test "only the last of several changes counts" {
  var smoother = Smoother(8, 3)
  for threshold in [255, 0, 200] { smoother.set_threshold(u8(threshold)) }
  expect smoother.threshold() == 200
  expect in_place(edit smoother, one_step(8)) == one_step(8)

  smoother.set_threshold(199)
  expect in_place(edit smoother, one_step(8))
    == one_step(8).with_rows(1, [200, 200, 175, 125, 75, 25, 0, 0])
}

test "other smoothers aren't affected" {
  var first = Smoother(8, 3, 16), second = Smoother(8, 3, 16)
  first.set_threshold(8)
  expect first.threshold() == 8 and second.threshold() == 16
  expect in_place(edit second, dim_step(8)) == dim_step(8)
}

test "every threshold is accepted, even if the frame has no pixels" {
  var smoother = each(Smoother(8, 3), Smoother(0, 1 << 56), Smoother(1 << 56, 0))
  for threshold in 0..=255 {
    smoother.set_threshold(u8(threshold))
    expect smoother.threshold() == u8(threshold)
  }
}

test "a smoother that's been used matches the plain version after a change" (
  seed: u64,
  before: u8,
  after: u8,
) {
  var rng = random.new(seed)
  picture = pictures.any_picture(edit rng)
  var smoother = Smoother(picture.width, picture.height, before)
  _ = in_place(edit smoother, picture)
  smoother.set_threshold(after)
  expect in_place(edit smoother, picture) == plain.smoothed(picture, after)
}
