// The promises about the picture. Each smoothing call claims to give `Picture.smoothed` of every
// pixel, so what's proved of that here holds for them all.
part of proved

pub proof fn protected_pixel_never_changes(
  picture: Picture,
  threshold: u8,
  mask: Mask,
  x: Int,
  y: Int,
) {
  require mask.is_protected(x, y)
  claim picture.smoothed(threshold, mask, x, y) == picture.at(x, y)

  model.unshared_pixel_stays(picture, threshold, mask, x, y)
}

// A pixel is in a flat area if it looks like each neighbor that it has.
pub proof fn flat_area_never_changes(
  picture: Picture,
  threshold: u8,
  protected: read Mask?,
  x: Int,
  y: Int,
) {
  require every side in 0..4 {
    (u, v) = (beside_x(x, side), beside_y(y, side))
    not picture.contains(u, v) or not differ(picture.at(x, y), picture.at(u, v), threshold)
  }

  claim picture.smoothed(threshold, protected, x, y) == picture.at(x, y)

  model.shares_need_breaks(picture, threshold, protected, x, y)
  model.unshared_pixel_stays(picture, threshold, protected, x, y)
}

// Each channel stays within those of the pixel and its neighbors, leaving out any that are
// protected.
pub proof fn no_color_is_invented_or_spread(
  picture: Picture,
  threshold: u8,
  protected: read Mask?,
  x: Int,
  y: Int,
  k: Int,
  low: Int,
  high: Int,
) {
  require 0 <= k < 4, low <= channel(picture.at(x, y), k) <= high
  require every side in 0..4 {
    (u, v) = (beside_x(x, side), beside_y(y, side))
    not picture.contains(u, v)
      or protects(protected, u, v)
      or low <= channel(picture.at(u, v), k) <= high
  }

  claim low <= channel(picture.smoothed(threshold, protected, x, y), k) <= high

  model.shares_need_breaks(picture, threshold, protected, x, y)
  model.mean_is_between(picture, threshold, protected, x, y, k, low, high)
  model.smoothed_has_means(picture, threshold, protected, x, y)
}

// There are promises for two kinds of upright rectangle, since neither kind includes the other.
//
// A *plain* one has a rim of one color, and is at least 2 by 2 pixels. It only has to differ from
// the pixels along its sides, so it may touch its own color at a corner. Its rim never changes at
// all.
//
// One that *stands out* can have any colors and any size, but has to differ from every pixel that
// it touches, even at a corner. Its rim may be blended with the rest of it, but not with what's
// outside.
//
//     ##..                       .......
//     ##..                       .#o#oo.
//     ..##                       .......
//     ..##
//
//     These are plain, and       This stands out, and
//     don't stand out.           isn't plain.

// The first column after a rectangle, and the first row below it.
pub spec fn right_of(rectangle: Rectangle) -> Int { rectangle.x + rectangle.width }

pub spec fn bottom_of(rectangle: Rectangle) -> Int { rectangle.y + rectangle.height }

pub spec fn is_on_rim(rectangle: Rectangle, x: Int, y: Int) -> Bool {
  x == rectangle.x
    or x + 1 == right_of(rectangle)
    or y == rectangle.y
    or y + 1 == bottom_of(rectangle)
}

// Whether one of its pixels looks like its neighbors inside it, and differs from those outside.
pub spec fn is_plain_at(
  rectangle: Rectangle,
  picture: Picture,
  threshold: u8,
  x: Int,
  y: Int,
) -> Bool {
  every side in 0..4 {
    (u, v) = (beside_x(x, side), beside_y(y, side))
    if picture.contains(u, v) {
      differ(picture.at(x, y), picture.at(u, v), threshold) != rectangle.contains(u, v)
    }
  }
}

// A plain rectangle may touch the frame's border, and have anything drawn on it that keeps clear of
// its rim.
pub spec fn is_plain(rectangle: Rectangle, picture: Picture, threshold: u8) -> Bool {
  0 <= rectangle.x
    and rectangle.x + 2 <= right_of(rectangle) <= picture.width
    and 0 <= rectangle.y
    and rectangle.y + 2 <= bottom_of(rectangle) <= picture.height
    and every y in rectangle.y..bottom_of(rectangle) {
      every x in rectangle.x..right_of(rectangle) {
        not is_on_rim(rectangle, x, y) or is_plain_at(rectangle, picture, threshold, x, y)
      }
    }
}

pub proof fn plain_rectangle_never_changes(
  picture: Picture,
  threshold: u8,
  protected: read Mask?,
  rectangle: Rectangle,
  x: Int,
  y: Int,
) {
  require is_plain(rectangle, picture, threshold), rectangle.contains(x, y)
  require is_on_rim(rectangle, x, y) or is_plain_at(rectangle, picture, threshold, x, y)
  claim picture.smoothed(threshold, protected, x, y) == picture.at(x, y)

  prove is_plain_at(rectangle, picture, threshold, x, y)

  model.shares_need_breaks(picture, threshold, protected, x, y)
  prove every side in 0..4 { picture.outline(threshold).share(protected, x, y, side) == 0 } by {
    if not rectangle.contains(beside_x(x, side), beside_y(y, side)) {
      no_weight_crosses_plain_rim(picture, threshold, rectangle, x, y, side)
    }
  }

  model.unshared_pixel_stays(picture, threshold, protected, x, y)
}

// A pixel beside a plain rectangle stays within the colors that are outside it.
pub proof fn plain_rectangle_never_spreads(
  picture: Picture,
  threshold: u8,
  protected: read Mask?,
  rectangle: Rectangle,
  x: Int,
  y: Int,
  k: Int,
  low: Int,
  high: Int,
) {
  require is_plain(rectangle, picture, threshold), not rectangle.contains(x, y)
  require 0 <= k < 4, low <= channel(picture.at(x, y), k) <= high
  require every side in 0..4 {
    (u, v) = (beside_x(x, side), beside_y(y, side))
    not picture.contains(u, v)
      or rectangle.contains(u, v)
      or low <= channel(picture.at(u, v), k) <= high
  }

  claim low <= channel(picture.smoothed(threshold, protected, x, y), k) <= high

  prove every side in 0..4 {
    if rectangle.contains(beside_x(x, side), beside_y(y, side)) {
      picture.outline(threshold).side_weight(x, y, side) == 0
    }
  } by {
    no_weight_crosses_plain_rim(picture, threshold, rectangle, x, y, side)
  }

  model.shares_need_breaks(picture, threshold, protected, x, y)
  model.mean_is_between(picture, threshold, protected, x, y, k, low, high)
  model.smoothed_has_means(picture, threshold, protected, x, y)
}

// Whether none of its pixels looks like an outside one that it touches, even at a corner.
pub spec fn stands_out(rectangle: Rectangle, picture: Picture, threshold: u8) -> Bool {
  every y in rectangle.y..bottom_of(rectangle) {
    every x in rectangle.x..right_of(rectangle) {
      every v in y - 1..y + 2 {
        every u in x - 1..x + 2 {
          if picture.contains(x, y) and picture.contains(u, v) and not rectangle.contains(u, v) {
            differ(picture.at(x, y), picture.at(u, v), threshold)
          }
        }
      }
    }
  }
}

// No pixel takes any color from across its sides, and so each stays within the colors of its
// neighbors on its own side. A level or upright line is such a rectangle too.
pub proof fn no_color_crosses_rectangle_that_stands_out(
  picture: Picture,
  threshold: u8,
  protected: read Mask?,
  rectangle: Rectangle,
  x: Int,
  y: Int,
  k: Int,
  low: Int,
  high: Int,
) {
  require stands_out(rectangle, picture, threshold)
  require 0 <= k < 4, low <= channel(picture.at(x, y), k) <= high
  require every side in 0..4 {
    (u, v) = (beside_x(x, side), beside_y(y, side))
    not picture.contains(u, v)
      or rectangle.contains(u, v) != rectangle.contains(x, y)
      or low <= channel(picture.at(u, v), k) <= high
  }

  claim every side in 0..4 {
    if rectangle.contains(beside_x(x, side), beside_y(y, side)) != rectangle.contains(x, y) {
      picture.outline(threshold).side_weight(x, y, side) == 0
    }
  }

  claim low <= channel(picture.smoothed(threshold, protected, x, y), k) <= high

  prove every side in 0..4 {
    if rectangle.contains(beside_x(x, side), beside_y(y, side)) != rectangle.contains(x, y) {
      picture.outline(threshold).side_weight(x, y, side) == 0
    }
  } by {
    no_weight_crosses_rim_that_stands_out(picture, threshold, rectangle, x, y, side)
  }

  model.shares_need_breaks(picture, threshold, protected, x, y)
  model.mean_is_between(picture, threshold, protected, x, y, k, low, high)
  model.smoothed_has_means(picture, threshold, protected, x, y)
}

// A shape has a square corner at (x, y) if two of its sides meet there, and each is at least 2
// pixels long. `dx` and `dy` point into the shape. The rest of it may be hidden, or join another.
pub proof fn square_corner_never_changes(
  picture: Picture,
  threshold: u8,
  protected: read Mask?,
  x: Int,
  y: Int,
  dx: Int,
  dy: Int,
) {
  require dx.abs() == 1, dy.abs() == 1
  require picture.contains(x - 1, y - 1), picture.contains(x + 1, y + 1)
  require not differ(picture.at(x, y), picture.at(x + dx, y), threshold),
    not differ(picture.at(x, y), picture.at(x, y + dy), threshold)
  require differ(picture.at(x, y), picture.at(x, y - dy), threshold),
    differ(picture.at(x + dx, y), picture.at(x + dx, y - dy), threshold)
  require differ(picture.at(x, y), picture.at(x - dx, y), threshold),
    differ(picture.at(x, y + dy), picture.at(x - dx, y + dy), threshold)
  claim picture.smoothed(threshold, protected, x, y) == picture.at(x, y)

  outline = picture.outline(threshold)
  model.breaks_are_differences(picture, threshold, x, y)
  model.breaks_are_differences(picture, threshold, x + dx, y)
  model.breaks_are_differences(picture, threshold, x, y + dy)
  no_weight_at_corner(outline, :rows, y, x, dy, dx)
  no_weight_at_corner(outline, :columns, x, y, dx, dy)
  model.unshared_pixel_stays(picture, threshold, protected, x, y)
}
