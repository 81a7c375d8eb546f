// Makes a whole frame from separate calls of `smooth_band`. It isn't a .tests file, since a
// script's program uses it too.
import destair { Mask, Smoother }

pub fn smooth_in_separate_bands(
  edit smoother: Smoother,
  frame: [u32],
  edit output: [u32],
  height: Size,
  stride: Size,
  band_height: Size,
  mask: read Mask? = none,
) {
  for top in 0..height by band_height {
    bottom = min(top + band_height, height)
    smoother.smooth_band(frame, top, bottom, edit output[top * stride..], mask)
  }
}
