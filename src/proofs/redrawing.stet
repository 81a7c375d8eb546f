// Why a pixel's result doesn't depend on any that's more than a tread's length away, so that those
// may be redrawn or cropped off.
part of scene

// Whether two pictures of one size have the same color and protection at a pixel.
pub spec fn is_same_at(
  a: Picture,
  a_protected: read Mask?,
  b: Picture,
  b_protected: read Mask?,
  x: Int,
  y: Int,
) -> Bool {
  not a.contains(x, y)
    or (a.at(x, y) == b.at(x, y) and protects(a_protected, x, y) == protects(b_protected, x, y))
}

pub proof fn far_pixels_never_matter(
  a: Picture,
  a_protected: read Mask?,
  b: Picture,
  b_protected: read Mask?,
  threshold: u8,
  x: Int,
  y: Int,
) {
  require a.width == b.width, a.height == b.height, a.contains(x, y)
  require every v in y - max_tread..y + max_tread + 1 {
    every u in x - max_tread..x + max_tread + 1 { is_same_at(a, a_protected, b, b_protected, u, v) }
  }

  claim a.smoothed(threshold, a_protected, x, y) == b.smoothed(threshold, b_protected, x, y)

  (first, second) = (a.outline(threshold), b.outline(threshold))
  same_edges(a, b, 0, threshold, :rows, x, y)
  same_edges(a, b, 0, threshold, :columns, x, y)
  model.shares_need_breaks(a, threshold, a_protected, x, y)
  model.shares_need_breaks(b, threshold, b_protected, x, y)
  prove every side in 0..4 {
    first.share(a_protected, x, y, side) == second.share(b_protected, x, y, side)
  } by {
    axis = model.axis_of(side)
    same_weight(first, second, 0, axis, line_of(axis, x, y), position_of(axis, x, y), side % 2)
  }

  prove every k in 0..4 {
    a.mean(threshold, a_protected, x, y, k) == b.mean(threshold, b_protected, x, y, k)
  }
}

pub proof fn cropping_keeps_weights(
  picture: Picture,
  offset: Int,
  width: Int,
  threshold: u8,
  x: Int,
  y: Int,
  side: Int,
) {
  spec crop = picture.cropped(offset, width)

  require 0 <= x < picture.width, 0 <= side < 4
  require 0 <= offset <= max(x - max_tread, 0),
    min(x + max_tread + 1, picture.width) <= offset + width <= picture.width

  claim picture.outline(threshold).side_weight(x, y, side)
    == crop.outline(threshold).side_weight(x - offset, y, side)

  axis = model.axis_of(side)
  same_edges(picture, crop, offset, threshold, axis, x, y)
  same_weight(
    picture.outline(threshold),
    crop.outline(threshold),
    offset,
    axis,
    line_of(axis, x, y),
    position_of(axis, x, y),
    side % 2,
  )
}

// The second picture starts at the column `offset` of the first.
spec fn has_same_colors(a: Picture, b: Picture, offset: Int, x: Int, y: Int) -> Bool {
  every v in y - max_tread..y + max_tread + 1 {
    every u in x - max_tread..x + max_tread + 1 {
      a.contains(u, v) == b.contains(u - offset, v)
        and (not a.contains(u, v) or a.at(u, v) == b.at(u - offset, v))
    }
  }
}

proof fn same_edges(
  a: Picture,
  b: Picture,
  offset: Int,
  threshold: u8,
  axis: Axis,
  x: Int,
  y: Int,
) {
  spec (first, second) = (a.outline(threshold), b.outline(threshold))
  spec (line, position) = (line_of(axis, x, y), position_of(axis, x, y))

  require has_same_colors(a, b, offset, x, y)

  claim agree_around(first, second, offset, axis, line, position)

  (lines, positions) = (line_of(axis, offset, 0), position_of(axis, offset, 0))
  prove every at in position + 1 - max_tread..position + 1 + max_tread {
    agree_at(first, second, offset, axis, line, at)
  } by {
    prove every edge in line - 1..line + 3 {
      first.corner(axis, edge, at) == second.corner(axis, edge - lines, at - positions)
        and first.has_gap(axis, :falling, edge, at)
          == second.has_gap(axis, :falling, edge - lines, at - positions)
        and first.has_gap(axis, :rising, edge, at)
          == second.has_gap(axis, :rising, edge - lines, at - positions)
    }
  }
}
