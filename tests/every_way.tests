// Checks a small frame's result by every call that the package has.
import destair { Record, Rectangle, Smoother }
import ./pictures { Picture }
import ./separate_bands { smooth_in_separate_bands }

// Smooths a frame in every way, and also mirrored and with its rows and columns swapped.
pub fn check_every_way(
  drawn: Picture,
  expected: Picture,
  threshold: u8 = destair.default_threshold,
) {
  var turned = copy drawn, wanted = copy expected
  for _ in 0..4 {
    (turned, wanted) = (turned.mirrored(), wanted.mirrored())
    check_each_call(turned, wanted.pixels, threshold)
    (turned, wanted) = (turned.transposed(), wanted.transposed())
    check_each_call(turned, wanted.pixels, threshold)
  }
}

fn check_each_call(drawn: Picture, expected: [u32], threshold: u8) {
  (width, height) = (drawn.width, drawn.height)
  var smoother = Smoother(width, height), record = Record(width, height)
  smoother.set_threshold(threshold)

  var outputs = List.filled(6, drawn.pixels)
  smoother.smooth(edit outputs[0])
  smoother.smooth_in_bands(edit outputs[1], 1, (_, _) => {})
  smoother.smooth_into(drawn.pixels, edit outputs[2])
  smoother.refresh(drawn.pixels, edit outputs[3], edit record)
  smooth_in_separate_bands(edit smoother, drawn.pixels, edit outputs[4], height, width, 1)
  for y in 0..height {
    for x in 0..width {
      smoother.smooth_window(drawn.pixels, Rectangle(x, y, 1, 1), edit outputs[5][y * width + x..])
    }
  }

  for output in outputs { expect output == expected }
}
