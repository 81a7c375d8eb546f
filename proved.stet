// The promises that a user relies on. Each of the smoothing calls in src/smoother.stet claims to
// give `Picture.smoothed` of every pixel, so what's proved of that here holds for them all.
part proved_redrawing, src/proofs/rectangles

import ./destair { Record, Smoother }
import ./src/blender { suits }
import ./src/color { channel }
import ./src/job as jobs { Job, from_corner, like_frame }
import ./src/layout as layouts { Layout }
import ./src/mask { Mask }
import ./src/model { Picture, beside_x, beside_y, differ, protects }
import ./src/rectangle as rectangles
import ./src/refresher
import ./src/scene

type Area = rectangles.Rectangle

// This makes the real calls, so it would fail to prove if their claims ever said less.
pub fn all_calls_agree(
  layout: Layout,
  threshold: u8,
  frame: [u32],
  protected: Mask,
  band_height: Size,
) -> Bool {
  require layout.fits(frame),
    protected.width() == layout.width,
    protected.height() == layout.height,
    band_height >= 1
  claim succeeds and result

  var smoother = Smoother(layout.width, layout.height, threshold, layout.stride)
  var in_place = copy frame, in_bands = copy frame, separate = copy frame, one_band = copy frame
  smoother.smooth(edit in_place, protected)
  smoother.smooth_in_bands(edit in_bands, band_height, (_, _) => {}, protected)
  smoother.smooth_into(frame, edit separate, protected)
  smoother.smooth_band(frame, 0, layout.height, edit one_band, protected)
  in_place == in_bands and in_place == separate and in_place == one_band
}

// So does this. It returns a pixel that has been smoothed in a band of any rows around it.
pub fn pixel_of_band(
  layout: Layout,
  threshold: u8,
  frame: [u32],
  protected: Mask,
  top: Size,
  bottom: Size,
  x: Size,
  y: Size,
) -> u32 {
  require layout.fits(frame), protected.width() == layout.width, protected.height() == layout.height
  require x < layout.width, top <= y < bottom <= layout.height
  claim succeeds and result == layout.picture_in(frame).smoothed(threshold, protected, x, y)
  claim if succeeds and protected.is_protected(x, y) { result == frame[y * layout.stride + x] }

  var smoother = Smoother(layout.width, layout.height, threshold, layout.stride), band = copy frame
  proof {
    layouts.pixel_is_in_picture(layout, frame, x, y)
    if protected.is_protected(x, y) {
      protected_pixel_never_changes(layout.picture_in(frame), threshold, protected, x, y)
    }
  }

  smoother.smooth_band(frame, top, bottom, edit band, protected)
  at = (y - top) * layout.stride + x
  proof {
    window = layout.rows(top, bottom)
    job = Job { picture: layout.picture_in(frame), threshold, protected }
    jobs.window_has_pixel(job, band, frame, from_corner(window, layout.stride), window, x, y)
  }

  band[at]
}

// A smoother that has been used, and then given another threshold, does just what a new one would.
pub fn changed_smoother_agrees(
  layout: Layout,
  made_with: u8,
  threshold: u8,
  frame: [u32],
  protected: Mask,
) -> Bool {
  require layout.fits(frame), protected.width() == layout.width, protected.height() == layout.height
  claim succeeds and result

  var changed = Smoother(layout.width, layout.height, made_with, layout.stride)
  var made = Smoother(layout.width, layout.height, threshold, layout.stride)
  var earlier = copy frame, by_changed = copy frame, by_made = copy frame
  changed.smooth(edit earlier, protected)
  changed.set_threshold(threshold)
  changed.smooth(edit by_changed, protected)
  made.smooth(edit by_made, protected)
  by_changed == by_made and changed.threshold() == threshold
}

// A function's claims can't say what it gives a closure, so this passes one to the real call. It
// returns whether each band starts `band_height` rows after the one before, down to the last row.
pub fn bands_come_in_order(
  layout: Layout,
  edit frame: [u32],
  protected: Mask,
  band_height: Size,
) -> Bool {
  require layout.fits(frame), protected.width() == layout.width, protected.height() == layout.height
  require band_height >= 1
  claim succeeds and result

  var smoother = Smoother(layout.width, layout.height, stride: layout.stride)
  var next = 0, is_in_order = true
  smoother.smooth_in_bands(edit frame, band_height, (top, _) => {
    invariant is_in_order and next == min(top, layout.height)

    is_in_order = is_in_order and top == next and top < layout.height
    next = min(top + band_height, layout.height)
  }, protected)

  is_in_order and next == layout.height
}

pub data Band { top: Int, pixels: List<u32> }

// This one's closure fails when it's given the band that has some row, and the band is returned.
// Without it, nothing would be proved of a closure that fails.
pub fn stop_at_row(
  layout: Layout,
  threshold: u8,
  edit frame: [u32],
  protected: Mask,
  band_height: Size,
  row: Size,
) -> Band? {
  require layout.fits(frame), protected.width() == layout.width, protected.height() == layout.height
  require band_height >= 1, row < layout.height
  claim succeeds and result is some(band) and band.top <= row < band.top + band_height

  // The band is just its own rows of the frame, which is smoothed all the way down.
  claim if succeeds and result is some(band) and layout.width > 0 {
    bottom = min(band.top + band_height, layout.height)
    band.pixels == frame[band.top * layout.stride..(bottom - 1) * layout.stride + layout.width]
  }

  claim if succeeds and layout.width > 0 {
    every i in 0..frame.size {
      (x, y) = (i % layout.stride, i / layout.stride)
      frame[i]
        == if x < layout.width and y < layout.height {
          layout.picture_in(old frame).smoothed(threshold, protected, x, y)
        } else {
          (old frame)[i]
        }
    }
  }

  var smoother = Smoother(layout.width, layout.height, threshold, layout.stride)
  smoother.smooth_in_bands(edit frame, band_height, (top, pixels) => {
    // No band is handed over after the one that fails.
    invariant top <= row

    if row < top + band_height { fail Band { top, pixels } }
  }, protected) catch Band(band) {
    proof {
      job = Job { picture: layout.picture_in(old frame), threshold, protected }
      unfold job.has_window(frame, old frame, like_frame(layout), layout.whole()) 2
    }

    return band
  }

  none
}

// Two buffers that have the same pixels hold the same picture, whatever else is in them.
pub proof fn padding_never_matters(layout: Layout, a: [u32], b: [u32]) {
  require every y in 0..layout.height {
    every x in 0..layout.width { a.get(y * layout.stride + x) == b.get(y * layout.stride + x) }
  }

  claim layout.picture_in(a) == layout.picture_in(b)
}

// Making them can still run out of memory.
pub fn can_be_made(width: Size, height: Size, stride: Size) -> (Smoother, Mask, Record) {
  require width <= 1 << 24, height <= 1 << 24, width <= stride
  claim never panics
  claim succeeds

  (Smoother(width, height, stride: stride), Mask(width, height), Record(width, height))
}

pub proof fn protected_pixel_never_changes(
  picture: Picture,
  threshold: u8,
  mask: Mask,
  x: Int,
  y: Int,
) {
  require mask.is_protected(x, y)
  claim picture.smoothed(threshold, mask, x, y) == picture.at(x, y)

  model.unshared_pixel_stays(picture, threshold, mask, x, y)
}

// A pixel is in a flat area if it looks like each neighbor that it has.
pub proof fn flat_area_never_changes(
  picture: Picture,
  threshold: u8,
  protected: read Mask?,
  x: Int,
  y: Int,
) {
  require every side in 0..4 {
    (u, v) = (beside_x(x, side), beside_y(y, side))
    not picture.contains(u, v) or not differ(picture.at(x, y), picture.at(u, v), threshold)
  }

  claim picture.smoothed(threshold, protected, x, y) == picture.at(x, y)

  model.shares_need_breaks(picture, threshold, protected, x, y)
  model.unshared_pixel_stays(picture, threshold, protected, x, y)
}

// Each channel stays within those of the pixel and its neighbors, leaving out any that are
// protected.
pub proof fn no_color_is_invented_or_spread(
  picture: Picture,
  threshold: u8,
  protected: read Mask?,
  x: Int,
  y: Int,
  k: Int,
  low: Int,
  high: Int,
) {
  require 0 <= k < 4, low <= channel(picture.at(x, y), k) <= high
  require every side in 0..4 {
    (u, v) = (beside_x(x, side), beside_y(y, side))
    not picture.contains(u, v)
      or protects(protected, u, v)
      or low <= channel(picture.at(u, v), k) <= high
  }

  claim low <= channel(picture.smoothed(threshold, protected, x, y), k) <= high

  model.shares_need_breaks(picture, threshold, protected, x, y)
  model.mean_is_between(picture, threshold, protected, x, y, k, low, high)
  model.smoothed_has_means(picture, threshold, protected, x, y)
}

// The pixels from `left` up to `right`, in the rows from `top` up to `bottom`.
pub spec data Rectangle { left: Int, top: Int, right: Int, bottom: Int }

pub spec fn Rectangle.contains(self, x: Int, y: Int) -> Bool {
  @left <= x < @right and @top <= y < @bottom
}

pub spec fn Rectangle.is_on_rim(self, x: Int, y: Int) -> Bool {
  x == @left or x + 1 == @right or y == @top or y + 1 == @bottom
}

// Whether one of its pixels looks like its neighbors inside it, and differs from those outside.
pub spec fn Rectangle.is_plain_at(self, picture: Picture, threshold: u8, x: Int, y: Int) -> Bool {
  every side in 0..4 {
    (u, v) = (beside_x(x, side), beside_y(y, side))
    if picture.contains(u, v) {
      differ(picture.at(x, y), picture.at(u, v), threshold) != @contains(u, v)
    }
  }
}

// Whether a rectangle of at least 2 by 2 pixels is drawn in a picture. It may touch the frame's
// border, and have anything drawn on it that keeps clear of its rim.
pub spec fn Rectangle.is_drawn_in(self, picture: Picture, threshold: u8) -> Bool {
  0 <= @left
    and @left + 2 <= @right <= picture.width
    and 0 <= @top
    and @top + 2 <= @bottom <= picture.height
    and every y in @top..@bottom {
      every x in @left..@right {
        not @is_on_rim(x, y) or @is_plain_at(picture, threshold, x, y)
      }
    }
}

pub proof fn rectangle_never_changes(
  picture: Picture,
  threshold: u8,
  protected: read Mask?,
  rectangle: Rectangle,
  x: Int,
  y: Int,
) {
  require rectangle.is_drawn_in(picture, threshold), rectangle.contains(x, y)
  require rectangle.is_on_rim(x, y) or rectangle.is_plain_at(picture, threshold, x, y)
  claim picture.smoothed(threshold, protected, x, y) == picture.at(x, y)

  prove rectangle.is_plain_at(picture, threshold, x, y)

  model.shares_need_breaks(picture, threshold, protected, x, y)
  prove every side in 0..4 { picture.outline(threshold).share(protected, x, y, side) == 0 } by {
    if not rectangle.contains(beside_x(x, side), beside_y(y, side)) {
      no_weight_crosses_rim(picture, threshold, rectangle, x, y, side)
    }
  }

  model.unshared_pixel_stays(picture, threshold, protected, x, y)
}

// A pixel beside a rectangle stays within the colors that are outside it.
pub proof fn rectangle_never_spreads(
  picture: Picture,
  threshold: u8,
  protected: read Mask?,
  rectangle: Rectangle,
  x: Int,
  y: Int,
  k: Int,
  low: Int,
  high: Int,
) {
  require rectangle.is_drawn_in(picture, threshold), not rectangle.contains(x, y)
  require 0 <= k < 4, low <= channel(picture.at(x, y), k) <= high
  require every side in 0..4 {
    (u, v) = (beside_x(x, side), beside_y(y, side))
    not picture.contains(u, v)
      or rectangle.contains(u, v)
      or low <= channel(picture.at(u, v), k) <= high
  }

  claim low <= channel(picture.smoothed(threshold, protected, x, y), k) <= high

  prove every side in 0..4 {
    if rectangle.contains(beside_x(x, side), beside_y(y, side)) {
      picture.outline(threshold).side_weight(x, y, side) == 0
    }
  } by {
    no_weight_crosses_rim(picture, threshold, rectangle, x, y, side)
  }

  model.shares_need_breaks(picture, threshold, protected, x, y)
  model.mean_is_between(picture, threshold, protected, x, y, k, low, high)
  model.smoothed_has_means(picture, threshold, protected, x, y)
}

// Whether none of its pixels looks like an outside one that it touches, even at a corner. It may be
// of any size, and anything may be in it or around it.
pub spec fn Rectangle.stands_out_in(self, picture: Picture, threshold: u8) -> Bool {
  every y in @top..@bottom {
    every x in @left..@right {
      every v in y - 1..y + 2 {
        every u in x - 1..x + 2 {
          if picture.contains(x, y) and picture.contains(u, v) and not @contains(u, v) {
            differ(picture.at(x, y), picture.at(u, v), threshold)
          }
        }
      }
    }
  }
}

// No pixel takes any color from across its sides, and so each stays within the colors of its
// neighbors on its own side. A level or upright line is such a rectangle too.
pub proof fn no_color_crosses_rectangle(
  picture: Picture,
  threshold: u8,
  protected: read Mask?,
  rectangle: Rectangle,
  x: Int,
  y: Int,
  k: Int,
  low: Int,
  high: Int,
) {
  require rectangle.stands_out_in(picture, threshold)
  require 0 <= k < 4, low <= channel(picture.at(x, y), k) <= high
  require every side in 0..4 {
    (u, v) = (beside_x(x, side), beside_y(y, side))
    not picture.contains(u, v)
      or rectangle.contains(u, v) != rectangle.contains(x, y)
      or low <= channel(picture.at(u, v), k) <= high
  }

  claim every side in 0..4 {
    if rectangle.contains(beside_x(x, side), beside_y(y, side)) != rectangle.contains(x, y) {
      picture.outline(threshold).side_weight(x, y, side) == 0
    }
  }

  claim low <= channel(picture.smoothed(threshold, protected, x, y), k) <= high

  prove every side in 0..4 {
    if rectangle.contains(beside_x(x, side), beside_y(y, side)) != rectangle.contains(x, y) {
      picture.outline(threshold).side_weight(x, y, side) == 0
    }
  } by {
    no_weight_crosses_side(picture, threshold, rectangle, x, y, side)
  }

  model.shares_need_breaks(picture, threshold, protected, x, y)
  model.mean_is_between(picture, threshold, protected, x, y, k, low, high)
  model.smoothed_has_means(picture, threshold, protected, x, y)
}

// A shape has a square corner at (x, y) if two of its sides meet there, and each is at least 2
// pixels long. `dx` and `dy` point into the shape. The rest of it may be hidden, or join another.
pub proof fn square_corner_never_changes(
  picture: Picture,
  threshold: u8,
  protected: read Mask?,
  x: Int,
  y: Int,
  dx: Int,
  dy: Int,
) {
  require dx.abs() == 1, dy.abs() == 1
  require picture.contains(x - 1, y - 1), picture.contains(x + 1, y + 1)
  require not differ(picture.at(x, y), picture.at(x + dx, y), threshold),
    not differ(picture.at(x, y), picture.at(x, y + dy), threshold)
  require differ(picture.at(x, y), picture.at(x, y - dy), threshold),
    differ(picture.at(x + dx, y), picture.at(x + dx, y - dy), threshold)
  require differ(picture.at(x, y), picture.at(x - dx, y), threshold),
    differ(picture.at(x, y + dy), picture.at(x - dx, y + dy), threshold)
  claim picture.smoothed(threshold, protected, x, y) == picture.at(x, y)

  outline = picture.outline(threshold)
  model.breaks_are_differences(picture, threshold, x, y)
  model.breaks_are_differences(picture, threshold, x + dx, y)
  model.breaks_are_differences(picture, threshold, x, y + dy)
  no_weight_at_corner(outline, :rows, y, x, dy, dx)
  no_weight_at_corner(outline, :columns, x, y, dx, dy)
  model.unshared_pixel_stays(picture, threshold, protected, x, y)
}
