// Why no stair runs along the side of either kind of rectangle (proved_picture.stet), or comes to a
// square corner. Each kind has its own reason.
part of proved

import ../model { Outline, axis_of }
import ../tile { Axis, line_of, position_of }

// A riser at the end of a side would be at a corner. But the next side carries on from there for at
// least 2 pixels, with no other break beside it, so that's no riser.
proof fn no_weight_crosses_plain_rim(
  picture: Picture,
  threshold: u8,
  rectangle: Rectangle,
  x: Int,
  y: Int,
  side: Int,
) {
  require is_plain(rectangle, picture, threshold), 0 <= side < 4
  require rectangle.contains(x, y) != rectangle.contains(beside_x(x, side), beside_y(y, side))
  claim picture.outline(threshold).side_weight(x, y, side) == 0

  (outline, axis) = (picture.outline(threshold), axis_of(side))
  lines = as_lines(rectangle, axis)
  (line, position, edge) = (line_of(axis, x, y), position_of(axis, x, y), side % 2)
  rectangle_has_plain_sides(picture, threshold, rectangle, axis, lines)
  no_ramp_along(
    outline,
    axis,
    lines,
    line,
    outline.end_ahead(axis, line + edge, position),
    position,
    edge,
  )
  no_ramp_along(
    outline,
    axis,
    lines,
    line,
    outline.end_behind(axis, line + edge, position),
    position,
    edge,
  )
}

// Whether a rectangle of lines and positions has breaks all around it, except at the frame's
// border, and none between its rim and the rest of it.
spec fn has_plain_sides(outline: Outline, axis: Axis, lines: Rectangle) -> Bool {
  lines.y + 2 <= bottom_of(lines)
    and lines.x + 2 <= right_of(lines)
    and (every line in lines.y..bottom_of(lines) { is_plain_line(outline, axis, lines, line) })
}

spec fn is_plain_line(outline: Outline, axis: Axis, lines: Rectangle, line: Int) -> Bool {
  opaque

  (every at in lines.x..right_of(lines) {
    not is_on_rim(lines, at, line) or is_plain_pixel(outline, axis, lines, line, at)
  })
    and (outline.across(axis, line, lines.x) or is_border(outline, axis, lines.x))
    and (outline.across(axis, line, right_of(lines)) or is_border(outline, axis, right_of(lines)))
}

spec fn is_plain_pixel(outline: Outline, axis: Axis, lines: Rectangle, line: Int, at: Int) -> Bool {
  outline.along(axis, line, at) == (line == lines.y and line > 0)
    and outline.along(axis, line + 1, at)
      == (line + 1 == bottom_of(lines) and line + 1 < line_of(axis, outline.width, outline.height))
    and (at == lines.x or not outline.across(axis, line, at))
}

spec fn is_border(outline: Outline, axis: Axis, at: Int) -> Bool {
  at == 0 or at == position_of(axis, outline.width, outline.height)
}

proof fn rectangle_has_plain_sides(
  picture: Picture,
  threshold: u8,
  rectangle: Rectangle,
  axis: Axis,
  lines: Rectangle,
) {
  require is_plain(rectangle, picture, threshold)
  require lines == as_lines(rectangle, axis)
  claim has_plain_sides(picture.outline(threshold), axis, lines)

  outline = picture.outline(threshold)
  prove every line in lines.y..bottom_of(lines) { is_plain_line(outline, axis, lines, line) } by {
    prove every at in lines.x..right_of(lines) {
      if is_on_rim(lines, at, line) { is_plain_pixel(outline, axis, lines, line, at) }
    } by {
      breaks_around(
        picture,
        threshold,
        rectangle,
        position_of(axis, at, line),
        line_of(axis, at, line),
      )
    }

    breaks_around(
      picture,
      threshold,
      rectangle,
      position_of(axis, lines.x, line),
      line_of(axis, lines.x, line),
    )
    breaks_around(
      picture,
      threshold,
      rectangle,
      position_of(axis, right_of(lines) - 1, line),
      line_of(axis, right_of(lines) - 1, line),
    )
  }
}

proof fn breaks_around(picture: Picture, threshold: u8, rectangle: Rectangle, x: Int, y: Int) {
  require is_plain(rectangle, picture, threshold), rectangle.contains(x, y)
  require is_on_rim(rectangle, x, y)

  spec outline = picture.outline(threshold)
  claim outline.has_break(:rows, x, y) == (y == rectangle.y and y > 0)
  claim outline.has_break(:rows, x, y + 1)
    == (y + 1 == bottom_of(rectangle) and y + 1 < picture.height)
  claim outline.has_break(:columns, x, y) == (x == rectangle.x and x > 0)
  claim outline.has_break(:columns, x + 1, y)
    == (x + 1 == right_of(rectangle) and x + 1 < picture.width)

  prove every side in 0..4 {
    (u, v) = (beside_x(x, side), beside_y(y, side))
    if picture.contains(u, v) {
      differ(picture.at(x, y), picture.at(u, v), threshold) != rectangle.contains(u, v)
    }
  }

  model.breaks_are_differences(picture, threshold, x, y)
}

proof fn no_ramp_along(
  outline: Outline,
  axis: Axis,
  lines: Rectangle,
  line: Int,
  at: Int,
  position: Int,
  edge: Int,
) {
  require has_plain_sides(outline, axis, lines), 0 <= edge <= 1
  require lines.x <= position < right_of(lines),
    line + edge == lines.y or line + edge == bottom_of(lines)
  claim outline.ramp(axis, line, at, position, edge) == 0

  inside = min(line + edge, bottom_of(lines) - 1)
  model.ramp_needs_break(outline, axis, line, at, position, edge)
  unfold outline.ramp(axis, line, at, position, edge)
  unfold is_plain_line(outline, axis, lines, inside)
  unfold is_plain_line(outline, axis, lines, lines.y + 1)
  unfold is_plain_line(outline, axis, lines, bottom_of(lines) - 2)
  unfold outline.is_straight(axis, line + edge, lines.x)
  unfold outline.is_straight(axis, line + edge, right_of(lines))

  // A ramp would have to lie along the top or the bottom, and come from a riser at a corner. But
  // the side carries on past the next line there, so it's no riser.
  if outline.ramp(axis, line, at, position, edge) != 0 { prove lines.x <= at <= right_of(lines) }
}

// Here the rim may have breaks of its own, and may be one pixel thick, so a side can seem to be a
// thin line's that steps. But the two pixels that touch there don't look alike, so it has a gap.
proof fn no_weight_crosses_rim_that_stands_out(
  picture: Picture,
  threshold: u8,
  rectangle: Rectangle,
  x: Int,
  y: Int,
  side: Int,
) {
  require stands_out(rectangle, picture, threshold), 0 <= side < 4
  require rectangle.contains(x, y) != rectangle.contains(beside_x(x, side), beside_y(y, side))
  claim picture.outline(threshold).side_weight(x, y, side) == 0

  (outline, axis) = (picture.outline(threshold), axis_of(side))
  (line, position, edge) = (line_of(axis, x, y), position_of(axis, x, y), side % 2)
  lines = as_lines(rectangle, axis)
  prove every other in line - 1..line + 3 {
    every at in lines.x..right_of(lines) + 1 { is_fenced_at(outline, axis, lines, other, at) }
  } by {
    corner_is_fenced(picture, threshold, rectangle, axis, other, at)
  }

  no_ramp_along_fence(
    outline,
    axis,
    lines,
    line,
    outline.end_ahead(axis, line + edge, position),
    position,
    edge,
  )
  no_ramp_along_fence(
    outline,
    axis,
    lines,
    line,
    outline.end_behind(axis, line + edge, position),
    position,
    edge,
  )
}

// The same rectangle, with positions for x and lines for y.
spec fn as_lines(rectangle: Rectangle, axis: Axis) -> Rectangle {
  if axis is :rows {
    rectangle
  } else {
    Rectangle { x: rectangle.y, y: rectangle.x, width: rectangle.height, height: rectangle.width }
  }
}

// Whether any two pixels around a corner differ if just one of them is in a rectangle of lines and
// positions.
spec fn is_fenced_at(outline: Outline, axis: Axis, lines: Rectangle, edge: Int, at: Int) -> Bool {
  opaque

  corner = outline.corner(axis, edge, at)
  (top_left, top_right) = (lines.contains(at - 1, edge - 1), lines.contains(at, edge - 1))
  (bottom_left, bottom_right) = (lines.contains(at - 1, edge), lines.contains(at, edge))
  is_inside = 0 < at < position_of(axis, outline.width, outline.height)
    and 0 < edge < line_of(axis, outline.width, outline.height)
  not is_inside
    or ((corner.left or top_left == bottom_left)
      and (corner.right or top_right == bottom_right)
      and (corner.up or top_left == top_right)
      and (corner.down or bottom_left == bottom_right)
      and (outline.has_gap(axis, :falling, edge, at)
        or not corner.is_crossing()
        or top_left == bottom_right)
      and (outline.has_gap(axis, :rising, edge, at)
        or not corner.is_crossing()
        or top_right == bottom_left))
}

proof fn corner_is_fenced(
  picture: Picture,
  threshold: u8,
  rectangle: Rectangle,
  axis: Axis,
  edge: Int,
  at: Int,
) {
  require stands_out(rectangle, picture, threshold)
  claim is_fenced_at(picture.outline(threshold), axis, as_lines(rectangle, axis), edge, at)

  (x, y) = (position_of(axis, at, edge), line_of(axis, at, edge))
  pair_differs(picture, threshold, rectangle, x - 1, y - 1, x - 1, y)
  pair_differs(picture, threshold, rectangle, x, y - 1, x, y)
  pair_differs(picture, threshold, rectangle, x - 1, y - 1, x, y - 1)
  pair_differs(picture, threshold, rectangle, x - 1, y, x, y)
  pair_differs(picture, threshold, rectangle, x - 1, y - 1, x, y)
  pair_differs(picture, threshold, rectangle, x, y - 1, x - 1, y)
}

proof fn pair_differs(
  picture: Picture,
  threshold: u8,
  rectangle: Rectangle,
  x: Int,
  y: Int,
  u: Int,
  v: Int,
) {
  require stands_out(rectangle, picture, threshold), (u - x).abs() <= 1, (v - y).abs() <= 1
  claim if picture.contains(x, y)
      and picture.contains(u, v)
      and rectangle.contains(x, y) != rectangle.contains(u, v) {
    differ(picture.at(x, y), picture.at(u, v), threshold)
      and differ(picture.at(u, v), picture.at(x, y), threshold)
  }
}

// A tread along the top or the bottom can't pass the rectangle's corners. A riser on it would have
// to be a thin line's, with one pixel on each side of the fence, and so it has a gap.
proof fn no_ramp_along_fence(
  outline: Outline,
  axis: Axis,
  lines: Rectangle,
  line: Int,
  at: Int,
  position: Int,
  edge: Int,
) {
  require 0 <= edge <= 1,
    lines.contains(position, line + edge - 1) != lines.contains(position, line + edge)
  require every other in line - 1..line + 3 {
    every corner in lines.x..right_of(lines) + 1 {
      is_fenced_at(outline, axis, lines, other, corner)
    }
  }

  claim outline.ramp(axis, line, at, position, edge) == 0

  if outline.ramp(axis, line, at, position, edge) == 0 { return }

  // The tread ends at the corners, if not before.
  unfold outline.is_straight(axis, line + edge, lines.x)
  unfold outline.is_straight(axis, line + edge, right_of(lines))
  unfold is_fenced_at(outline, axis, lines, line + edge, lines.x)
  unfold is_fenced_at(outline, axis, lines, line + edge, right_of(lines))
  prove lines.x <= at <= right_of(lines)

  // These four corners decide whether there's a riser.
  unfold is_fenced_at(outline, axis, lines, line - 1, at)
  unfold is_fenced_at(outline, axis, lines, line, at)
  unfold is_fenced_at(outline, axis, lines, line + 1, at)
  unfold is_fenced_at(outline, axis, lines, line + 2, at)
}

// The side that runs across a corner pixel's line carries on into the next, so it's no riser. And a
// ramp from the far end of the other side only comes halfway.
proof fn no_weight_at_corner(
  outline: Outline,
  axis: Axis,
  line: Int,
  position: Int,
  line_step: Int,
  position_step: Int,
) {
  spec (outer, inner) = (position + Int(position_step < 0), position + Int(position_step > 0))

  require line_step.abs() == 1, position_step.abs() == 1
  require outline.across(axis, line, outer), outline.across(axis, line + line_step, outer)
  require not outline.across(axis, line, inner),
    not outline.along(axis, line + Int(line_step > 0), position)

  claim outline.weight(axis, line, position, 0) == 0
    and outline.weight(axis, line, position, 1) == 0

  edge = Int(line_step < 0)
  model.weight_needs_break(outline, axis, line, position, 1 - edge)
  unfold outline.is_straight(axis, line + edge, outer)
  prove not outline.is_riser(axis, line, outer) and not outline.is_riser(axis, line, inner)
}
