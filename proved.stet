// The promises that a user relies on. Those about the calls are here, and each is made of the real
// calls. The rest are in proved_picture.stet and proved_redrawing.stet.
part proved_picture, proved_redrawing, src/proofs/rectangles

import ./destair { Record, Rectangle, Smoother }
import ./src/blender { suits }
import ./src/color { channel }
import ./src/job as jobs { Job, from_corner, like_frame }
import ./src/layout as layouts { Layout }
import ./src/mask { Mask }
import ./src/model { Picture, beside_x, beside_y, differ, protects }
import ./src/refresher
import ./src/scene

// This would fail to prove if the calls' claims ever said less.
pub fn all_calls_agree(
  layout: Layout,
  threshold: u8,
  frame: [u32],
  protected: Mask,
  band_height: Size,
) -> Bool {
  require layout.fits(frame),
    protected.width() == layout.width,
    protected.height() == layout.height,
    band_height >= 1
  claim succeeds and result

  var smoother = Smoother(layout.width, layout.height, threshold, layout.stride)
  var in_place = copy frame, in_bands = copy frame, separate = copy frame, one_band = copy frame
  smoother.smooth(edit in_place, protected)
  smoother.smooth_in_bands(edit in_bands, band_height, (_, _) => {}, protected)
  smoother.smooth_into(frame, edit separate, protected)
  smoother.smooth_band(frame, 0, layout.height, edit one_band, protected)
  in_place == in_bands and in_place == separate and in_place == one_band
}

// Returns a pixel that has been smoothed in a band of any rows around it.
pub fn pixel_of_band(
  layout: Layout,
  threshold: u8,
  frame: [u32],
  protected: Mask,
  top: Size,
  bottom: Size,
  x: Size,
  y: Size,
) -> u32 {
  require layout.fits(frame), protected.width() == layout.width, protected.height() == layout.height
  require x < layout.width, top <= y < bottom <= layout.height
  claim succeeds and result == layout.picture_in(frame).smoothed(threshold, protected, x, y)
  claim if succeeds and protected.is_protected(x, y) { result == frame[y * layout.stride + x] }

  var smoother = Smoother(layout.width, layout.height, threshold, layout.stride), band = copy frame
  proof {
    layouts.pixel_is_in_picture(layout, frame, x, y)
    if protected.is_protected(x, y) {
      protected_pixel_never_changes(layout.picture_in(frame), threshold, protected, x, y)
    }
  }

  smoother.smooth_band(frame, top, bottom, edit band, protected)
  at = (y - top) * layout.stride + x
  proof {
    window = layout.rows(top, bottom)
    job = Job { picture: layout.picture_in(frame), threshold, protected }
    jobs.window_has_pixel(job, band, frame, from_corner(window, layout.stride), window, x, y)
  }

  band[at]
}

// A smoother that has been used, and then given another threshold, does just what a new one would.
pub fn changed_smoother_agrees(
  layout: Layout,
  made_with: u8,
  threshold: u8,
  frame: [u32],
  protected: Mask,
) -> Bool {
  require layout.fits(frame), protected.width() == layout.width, protected.height() == layout.height
  claim succeeds and result

  var changed = Smoother(layout.width, layout.height, made_with, layout.stride)
  var made = Smoother(layout.width, layout.height, threshold, layout.stride)
  var earlier = copy frame, by_changed = copy frame, by_made = copy frame
  changed.smooth(edit earlier, protected)
  changed.set_threshold(threshold)
  changed.smooth(edit by_changed, protected)
  made.smooth(edit by_made, protected)
  by_changed == by_made and changed.threshold() == threshold
}

// A function's claims can't say what it gives a closure, so this passes one to the real call. It
// returns whether each band starts `band_height` rows after the one before, down to the last row.
pub fn bands_come_in_order(
  layout: Layout,
  edit frame: [u32],
  protected: Mask,
  band_height: Size,
) -> Bool {
  require layout.fits(frame), protected.width() == layout.width, protected.height() == layout.height
  require band_height >= 1
  claim succeeds and result

  var smoother = Smoother(layout.width, layout.height, stride: layout.stride)
  var next = 0, is_in_order = true
  smoother.smooth_in_bands(edit frame, band_height, (top, _) => {
    invariant is_in_order and next == min(top, layout.height)

    is_in_order = is_in_order and top == next and top < layout.height
    next = min(top + band_height, layout.height)
  }, protected)

  is_in_order and next == layout.height
}

pub data Band { top: Int, pixels: List<u32> }

// This one's closure fails when it's given the band that has some row, and the band is returned.
// Without it, nothing would be proved of a closure that fails.
pub fn stop_at_row(
  layout: Layout,
  threshold: u8,
  edit frame: [u32],
  protected: Mask,
  band_height: Size,
  row: Size,
) -> Band? {
  require layout.fits(frame), protected.width() == layout.width, protected.height() == layout.height
  require band_height >= 1, row < layout.height
  claim succeeds and result is some(band) and band.top <= row < band.top + band_height

  // The band is just its own rows of the frame, which is smoothed all the way down.
  claim if succeeds and result is some(band) and layout.width > 0 {
    bottom = min(band.top + band_height, layout.height)
    band.pixels == frame[band.top * layout.stride..(bottom - 1) * layout.stride + layout.width]
  }

  claim if succeeds and layout.width > 0 {
    every i in 0..frame.size {
      (x, y) = (i % layout.stride, i / layout.stride)
      frame[i]
        == if x < layout.width and y < layout.height {
          layout.picture_in(old frame).smoothed(threshold, protected, x, y)
        } else {
          (old frame)[i]
        }
    }
  }

  var smoother = Smoother(layout.width, layout.height, threshold, layout.stride)
  smoother.smooth_in_bands(edit frame, band_height, (top, pixels) => {
    // No band is handed over after the one that fails.
    invariant top <= row

    if row < top + band_height { fail Band { top, pixels } }
  }, protected) catch Band(band) {
    proof {
      job = Job { picture: layout.picture_in(old frame), threshold, protected }
      unfold job.has_window(frame, old frame, like_frame(layout), layout.whole()) 2
    }

    return band
  }

  none
}

// Two buffers that have the same pixels hold the same picture, whatever else is in them.
pub proof fn padding_never_matters(layout: Layout, a: [u32], b: [u32]) {
  require every y in 0..layout.height {
    every x in 0..layout.width { a.get(y * layout.stride + x) == b.get(y * layout.stride + x) }
  }

  claim layout.picture_in(a) == layout.picture_in(b)
}

// Making them can still run out of memory.
pub fn can_be_made(width: Size, height: Size, stride: Size) -> (Smoother, Mask, Record) {
  require width <= 1 << 24, height <= 1 << 24, width <= stride
  claim never panics
  claim succeeds

  (Smoother(width, height, stride: stride), Mask(width, height), Record(width, height))
}
