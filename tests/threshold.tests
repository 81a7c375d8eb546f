// A smoother whose threshold is changed works as if it had been made with the new one.
import destair { Mask, Rectangle, Smoother }
import random
import ./pictures { Picture }
import ./plain

const smoothed_night_row: List<u32> = [12, 12, 11, 8, 5, 2, 0, 0]

fn day() -> Picture { pictures.one_step(8) }

fn night() -> Picture {
  pictures.paint(8, 3, (x, y) => if day().at(x, y) == 0 { 0 } else { 12 })
}

fn with_middle_row(picture: Picture, row: [u32]) -> Picture {
  pictures.paint(8, 3, (x, y) => if y == 1 { row[x] } else { picture.at(x, y) })
}

fn smoothed_night() -> Picture { with_middle_row(night(), smoothed_night_row) }

fn in_place(edit smoother: Smoother, take picture: Picture) -> Picture {
  smoother.smooth(edit picture.pixels)
  picture
}

test "the threshold is 16 until it's lowered for the night" {
  var smoother = Smoother(8, 3)
  expect smoother.threshold() == 16
  expect in_place(edit smoother, night()) == night()

  smoother.set_threshold(8)
  expect smoother.threshold() == 8
  expect in_place(edit smoother, night()) == smoothed_night()
}

test "an edge has to differ by more than the new threshold, and setting it again changes nothing" {
  var smoother = Smoother(8, 3, 8)
  expect smoother.threshold() == 8
  smoother.set_threshold(12)
  expect in_place(edit smoother, night()) == night()

  for _ in 0..2 {
    smoother.set_threshold(11)
    expect in_place(edit smoother, night()) == smoothed_night()
  }
}

test "the smoother keeps its stride, and writes no padding" {
  var smoother = Smoother(8, 3, stride: 10)
  smoother.set_threshold(8)
  frame = night().padded(10)

  var separate = List.filled(28, u32(9))
  smoother.smooth_into(frame, edit separate)
  expect separate
    == night().pixels[..8] + [9, 9] + smoothed_night_row + [9, 9] + night().pixels[16..]

  var banded = copy frame
  smoother.smooth_in_bands(edit banded, 1, (_, _) => {})
  expect banded == smoothed_night().padded(10)

  var band = List.filled(10, u32(9))
  smoother.smooth_band(frame, 1, 2, edit band)
  expect band == smoothed_night_row + [9, 9]
}

test "a mask that was made earlier still fits" {
  var smoother = Smoother(8, 3), mask = Mask(8, 3), window = List.filled(4, u32(9))
  mask.protect(4, 2)
  smoother.set_threshold(8)
  smoother.smooth_window(night().pixels, Rectangle(2, 1, 4, 1), edit window, mask)
  expect window == [11, 8, 0, 2]
}

test "only the last of several changes counts" {
  var smoother = Smoother(8, 3)
  for threshold in [255, 0, 200] { smoother.set_threshold(u8(threshold)) }
  expect smoother.threshold() == 200
  expect in_place(edit smoother, day()) == day()

  smoother.set_threshold(199)
  expect in_place(edit smoother, day())
    == with_middle_row(day(), [200, 200, 175, 125, 75, 25, 0, 0])
}

test "other smoothers aren't affected" {
  var first = Smoother(8, 3, 16), second = Smoother(8, 3, 16)
  first.set_threshold(8)
  expect first.threshold() == 8 and second.threshold() == 16
  expect in_place(edit second, night()) == night()
}

test "every threshold is accepted, even if the frame has no pixels" {
  var smoother = each(Smoother(8, 3), Smoother(0, 1 << 56), Smoother(1 << 56, 0))
  for threshold in 0..=255 {
    smoother.set_threshold(u8(threshold))
    expect smoother.threshold() == u8(threshold)
  }
}

test "a smoother that's been used matches the plain version after a change" (
  seed: u64,
  before: u8,
  after: u8,
) {
  var rng = random.new(seed)
  picture = pictures.any_picture(edit rng)
  var smoother = Smoother(picture.width, picture.height, before)
  _ = in_place(edit smoother, picture)
  smoother.set_threshold(after)
  expect in_place(edit smoother, picture) == plain.smoothed(picture, after)
}
