// Why redrawing a pixel can't change the result more than a tread's length away.
part of scene

// Whether two pictures of one size have the same color and protection at a pixel.
pub spec fn is_same_at(
  a: Picture,
  a_protected: read Mask?,
  b: Picture,
  b_protected: read Mask?,
  x: Int,
  y: Int,
) -> Bool {
  not a.contains(x, y)
    or (a.at(x, y) == b.at(x, y) and protects(a_protected, x, y) == protects(b_protected, x, y))
}

pub proof fn far_pixels_never_matter(
  a: Picture,
  a_protected: read Mask?,
  b: Picture,
  b_protected: read Mask?,
  threshold: u8,
  x: Int,
  y: Int,
) {
  require a.width == b.width, a.height == b.height, a.contains(x, y)
  require every v in y - max_tread..y + max_tread + 1 {
    every u in x - max_tread..x + max_tread + 1 { is_same_at(a, a_protected, b, b_protected, u, v) }
  }

  claim a.smoothed(threshold, a_protected, x, y) == b.smoothed(threshold, b_protected, x, y)

  (first, second) = (a.outline(threshold), b.outline(threshold))
  same_edges(a, b, threshold, :rows, x, y)
  same_edges(a, b, threshold, :columns, x, y)
  model.shares_need_breaks(a, threshold, a_protected, x, y)
  model.shares_need_breaks(b, threshold, b_protected, x, y)
  prove every side in 0..4 {
    first.share(a_protected, x, y, side) == second.share(b_protected, x, y, side)
  } by {
    axis = model.axis_of(side)
    same_weight(first, second, axis, line_of(axis, x, y), position_of(axis, x, y), side % 2)
  }

  prove every k in 0..4 {
    a.mean(threshold, a_protected, x, y, k) == b.mean(threshold, b_protected, x, y, k)
  }
}

spec fn has_same_colors(a: Picture, b: Picture, x: Int, y: Int) -> Bool {
  a.width == b.width and a.height == b.height and every v in y - max_tread..y + max_tread + 1 {
    every u in x - max_tread..x + max_tread + 1 {
      if a.contains(u, v) { a.at(u, v) == b.at(u, v) }
    }
  }
}

proof fn same_edges(a: Picture, b: Picture, threshold: u8, axis: Axis, x: Int, y: Int) {
  spec (first, second) = (a.outline(threshold), b.outline(threshold))
  spec (line, position) = (line_of(axis, x, y), position_of(axis, x, y))

  require has_same_colors(a, b, x, y)

  claim agree_around(first, second, axis, line, position)

  prove every at in position + 1 - max_tread..position + 1 + max_tread {
    agree_at(first, second, axis, line, at)
  } by {
    prove every edge in line - 1..line + 3 {
      first.corner(axis, edge, at) == second.corner(axis, edge, at)
    }
  }
}
