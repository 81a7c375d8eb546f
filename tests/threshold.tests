// A smoother whose threshold is changed works as if it had been made with the new one.
import destair { Mask, Record, Rectangle, Smoother }
import random
import ./every_way { check_every_way }
import ./pictures { Picture, dim_step, one_step, two_lines }
import ./plain
import ./redrawing
import ./screen as screens { Screen }

const smoothed_dim_row: List<u32> = [12, 12, 11, 8, 5, 2, 0, 0]

fn smoothed_dim_step() -> Picture { dim_step(8).with_rows(1, smoothed_dim_row) }

fn in_place(edit smoother: Smoother, take picture: Picture) -> Picture {
  smoother.smooth(edit picture.pixels)
  picture
}

test "the threshold is 16 until it's lowered for the night" {
  var smoother = Smoother(8, 3)
  expect smoother.threshold() == 16
  expect in_place(edit smoother, dim_step(8)) == dim_step(8)

  smoother.set_threshold(8)
  expect smoother.threshold() == 8
  expect in_place(edit smoother, dim_step(8)) == smoothed_dim_step()
}

test "an edge has to differ by more than the new threshold, and setting it again changes nothing" {
  var smoother = Smoother(8, 3, 8)
  expect smoother.threshold() == 8
  smoother.set_threshold(12)
  expect in_place(edit smoother, dim_step(8)) == dim_step(8)

  for _ in 0..2 {
    smoother.set_threshold(11)
    expect in_place(edit smoother, dim_step(8)) == smoothed_dim_step()
  }
}

test "after a change of threshold, a smoother keeps its stride and writes no padding" {
  var smoother = Smoother(8, 3, stride: 10)
  smoother.set_threshold(8)
  frame = dim_step(8).padded(10)

  var separate = List.filled(28, u32(9))
  smoother.smooth_into(frame, edit separate)
  expect separate
    == dim_step(8).pixels[..8] + [9, 9] + smoothed_dim_row + [9, 9] + dim_step(8).pixels[16..]

  var banded = copy frame
  smoother.smooth_in_bands(edit banded, 1, (_, _) => {})
  expect banded == smoothed_dim_step().padded(10)

  var band = List.filled(10, u32(9))
  smoother.smooth_band(frame, 1, 2, edit band)
  expect band == smoothed_dim_row + [9, 9]
}

test "a mask that was made before a change of threshold still fits" {
  var smoother = Smoother(8, 3), mask = Mask(8, 3), window = List.filled(4, u32(9))
  mask.protect(4, 2)
  smoother.set_threshold(8)
  smoother.smooth_window(dim_step(8).pixels, Rectangle(2, 1, 4, 1), edit window, mask)
  expect window == [11, 8, 0, 2]
}

test "only the last of several changes of threshold counts" {
  var smoother = Smoother(8, 3)
  for threshold in [255, 0, 200] { smoother.set_threshold(u8(threshold)) }
  expect smoother.threshold() == 200
  expect in_place(edit smoother, one_step(8)) == one_step(8)

  smoother.set_threshold(199)
  expect in_place(edit smoother, one_step(8))
    == one_step(8).with_rows(1, [200, 200, 175, 125, 75, 25, 0, 0])
}

test "changing one smoother's threshold doesn't affect another" {
  var first = Smoother(8, 3, 16), second = Smoother(8, 3, 16)
  first.set_threshold(8)
  expect first.threshold() == 8 and second.threshold() == 16
  expect in_place(edit second, dim_step(8)) == dim_step(8)
}

test "every threshold is accepted, even if the frame has no pixels" {
  var smoother = each(Smoother(8, 3), Smoother(0, 1 << 56), Smoother(1 << 56, 0))
  for threshold in 0..=255 {
    smoother.set_threshold(u8(threshold))
    expect smoother.threshold() == u8(threshold)
  }
}

test "a smoother that's been used matches the plain version after a change" (
  seed: u64,
  before: u8,
  after: u8,
) {
  var rng = random.new(seed)
  picture = pictures.any_picture(edit rng)
  var smoother = Smoother(picture.width, picture.height, before)
  _ = in_place(edit smoother, picture)
  smoother.set_threshold(after)
  expect in_place(edit smoother, picture) == plain.smoothed(picture, after)
}

test "whether two touching lines look alike goes by the new threshold" {
  check_every_way(
    two_lines(223),
    two_lines(223).with_rows(1, [
      240, 240, 240, 240, 233, 218, 203, 188, 165, 152, 139, 126, 120, 120, 120, 120,
      120, 120, 120, 120, 128, 143, 158, 173, 178, 191, 204, 217, 223, 223, 223, 223,
    ]),
    threshold: 17,
  )
}

// The step is far from both ends of the frame, and so from the mark.
test "a new threshold reaches the whole frame, and just what it changed is listed" {
  var screen = Screen(dim_step(600))
  _ = screen.refresh()
  is_marked = each(false, true)
  for threshold in [u8(8), 16] {
    before = copy screen.output
    if is_marked { screen.record.mark(Rectangle(0, 0, 1, 1)) }
    screen.smoother.set_threshold(threshold)
    expect screen.refresh() == [Rectangle(271, 1, 58, 1)]
    expect screen.output == screen.drawn.smoothed(threshold).pixels and screen.output != before
  }
}

test "a new threshold marks the frame once, and not at all if it ends up as it was" {
  var screen = Screen(dim_step(600))
  _ = screen.refresh()
  screen.smoother.set_threshold(8)
  _ = screen.refresh()

  screen.output[0] = 7
  for threshold in each(List<u8>(), [8], [16, 8]) { screen.smoother.set_threshold(threshold) }
  expect screen.refresh() == [] and screen.output[0] == 7
}

test "a threshold that's set before the first refresh is used by it" {
  var screen = Screen(dim_step(600))
  threshold: u8 = each(0, 8, 255)
  screen.smoother.set_threshold(threshold)
  expect screen.refresh() == [Rectangle(0, 0, 600, 3)]
  expect screen.output == screen.drawn.smoothed(threshold).pixels

  screen.output[0] = 7
  expect screen.refresh() == [] and screen.output[0] == 7
}

test "a new threshold isn't used up by a refusal, another call or another output" {
  var screen = Screen(dim_step(600))
  _ = screen.refresh()
  var other_output = copy screen.output, other_record = copy screen.record
  (frame, expected) = (copy screen.drawn.pixels, screen.drawn.smoothed(8).pixels)
  edit smoother = screen.smoother
  smoother.set_threshold(8)

  expect smoother.refresh(
    frame,
    edit screen.output[1..],
    edit screen.record,
  ) fails :output_too_small
  expect screen.record.changes() == [Rectangle(0, 0, 600, 3)] and screen.output == frame

  smoother.refresh(frame, edit other_output, edit other_record)
  expect other_output == expected
  smoother.smooth_into(frame, edit other_output)

  expect screen.refresh() == other_record.changes() and screen.output == expected
}

test "a smoother that's made with another threshold counts as a change of threshold" {
  var screen = Screen(dim_step(600))
  _ = screen.refresh()
  screen.smoother = Smoother(600, 3, 8)
  expect screen.refresh() == [Rectangle(271, 1, 58, 1)]
  expect screen.output == screen.drawn.smoothed(8).pixels
}

test "a new threshold lists nothing in a frame with no pixels, and costs nothing" {
  (width, height) = each((0, 0), (0, 1 << 56), (1 << 56, 0))
  var smoother = Smoother(width, height), record = Record(width, height), output = List<u32>()
  smoother.refresh([], edit output, edit record)
  record.mark(Rectangle(0, 0, 1 << 56, 1 << 56))
  smoother.set_threshold(8)
  smoother.refresh([], edit output, edit record)
  expect record.changes() == []
}

test "a refresh follows any redrawing while the threshold keeps changing" (seed: u64) {
  var rng = random.new(seed)
  (width, height) = redrawing.long_and_thin(edit rng)
  redrawing.redraw_and_check(width, height, 4, edit rng, changes_threshold: true)
}
