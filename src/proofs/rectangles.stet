// Why no stair runs along a rectangle's side.
part of proved

import ../model { Outline, axis_of }
import ../tile { Axis, line_of, position_of }

proof fn no_weight_crosses_rim(
  picture: Picture,
  threshold: u8,
  rectangle: Rectangle,
  x: Int,
  y: Int,
  side: Int,
) {
  require rectangle.is_drawn_in(picture, threshold), 0 <= side < 4
  require rectangle.contains(x, y) != rectangle.contains(beside_x(x, side), beside_y(y, side))
  claim picture.outline(threshold).side_weight(x, y, side) == 0

  (outline, axis) = (picture.outline(threshold), axis_of(side))
  lines = if axis is :rows {
    rectangle
  } else {
    Rectangle {
      left: rectangle.top,
      top: rectangle.left,
      right: rectangle.bottom,
      bottom: rectangle.right,
    }
  }

  (line, position, edge) = (line_of(axis, x, y), position_of(axis, x, y), side % 2)
  rectangle_has_plain_sides(picture, threshold, rectangle, axis, lines)
  no_ramp_along(
    outline,
    axis,
    lines,
    line,
    outline.end_ahead(axis, line + edge, position),
    position,
    edge,
  )
  no_ramp_along(
    outline,
    axis,
    lines,
    line,
    outline.end_behind(axis, line + edge, position),
    position,
    edge,
  )
}

// Whether a rectangle of lines and positions has breaks all around it, except at the frame's
// border, and none between its rim and the rest of it.
spec fn has_plain_sides(outline: Outline, axis: Axis, lines: Rectangle) -> Bool {
  lines.top + 2 <= lines.bottom
    and lines.left + 2 <= lines.right
    and (every line in lines.top..lines.bottom { is_plain_line(outline, axis, lines, line) })
}

spec fn is_plain_line(outline: Outline, axis: Axis, lines: Rectangle, line: Int) -> Bool {
  opaque

  (every at in lines.left..lines.right {
    not lines.is_on_rim(at, line) or is_plain_pixel(outline, axis, lines, line, at)
  })
    and (outline.across(axis, line, lines.left) or is_border(outline, axis, lines.left))
    and (outline.across(axis, line, lines.right) or is_border(outline, axis, lines.right))
}

spec fn is_plain_pixel(outline: Outline, axis: Axis, lines: Rectangle, line: Int, at: Int) -> Bool {
  outline.along(axis, line, at) == (line == lines.top and line > 0)
    and outline.along(axis, line + 1, at)
      == (line + 1 == lines.bottom and line + 1 < line_of(axis, outline.width, outline.height))
    and (at == lines.left or not outline.across(axis, line, at))
}

spec fn is_border(outline: Outline, axis: Axis, at: Int) -> Bool {
  at == 0 or at == position_of(axis, outline.width, outline.height)
}

proof fn rectangle_has_plain_sides(
  picture: Picture,
  threshold: u8,
  rectangle: Rectangle,
  axis: Axis,
  lines: Rectangle,
) {
  require rectangle.is_drawn_in(picture, threshold)
  require lines
    == if axis is :rows {
      rectangle
    } else {
      Rectangle {
        left: rectangle.top,
        top: rectangle.left,
        right: rectangle.bottom,
        bottom: rectangle.right,
      }
    }

  claim has_plain_sides(picture.outline(threshold), axis, lines)

  outline = picture.outline(threshold)
  prove every line in lines.top..lines.bottom { is_plain_line(outline, axis, lines, line) } by {
    prove every at in lines.left..lines.right {
      if lines.is_on_rim(at, line) { is_plain_pixel(outline, axis, lines, line, at) }
    } by {
      breaks_around(
        picture,
        threshold,
        rectangle,
        position_of(axis, at, line),
        line_of(axis, at, line),
      )
    }

    breaks_around(
      picture,
      threshold,
      rectangle,
      position_of(axis, lines.left, line),
      line_of(axis, lines.left, line),
    )
    breaks_around(
      picture,
      threshold,
      rectangle,
      position_of(axis, lines.right - 1, line),
      line_of(axis, lines.right - 1, line),
    )
  }
}

proof fn breaks_around(picture: Picture, threshold: u8, rectangle: Rectangle, x: Int, y: Int) {
  require rectangle.is_drawn_in(picture, threshold), rectangle.contains(x, y)
  require rectangle.is_on_rim(x, y)

  spec outline = picture.outline(threshold)
  claim outline.has_break(:rows, x, y) == (y == rectangle.top and y > 0)
  claim outline.has_break(:rows, x, y + 1) == (y + 1 == rectangle.bottom and y + 1 < picture.height)
  claim outline.has_break(:columns, x, y) == (x == rectangle.left and x > 0)
  claim outline.has_break(:columns, x + 1, y)
    == (x + 1 == rectangle.right and x + 1 < picture.width)

  prove every side in 0..4 {
    (u, v) = (beside_x(x, side), beside_y(y, side))
    if picture.contains(u, v) {
      differ(picture.at(x, y), picture.at(u, v), threshold) != rectangle.contains(u, v)
    }
  }

  model.breaks_are_differences(picture, threshold, x, y)
}

proof fn no_ramp_along(
  outline: Outline,
  axis: Axis,
  lines: Rectangle,
  line: Int,
  at: Int,
  position: Int,
  edge: Int,
) {
  require has_plain_sides(outline, axis, lines), 0 <= edge <= 1
  require lines.left <= position < lines.right,
    line + edge == lines.top or line + edge == lines.bottom
  claim outline.ramp(axis, line, at, position, edge) == 0

  inside = min(line + edge, lines.bottom - 1)
  model.ramp_needs_break(outline, axis, line, at, position, edge)
  unfold outline.ramp(axis, line, at, position, edge)
  unfold is_plain_line(outline, axis, lines, inside)
  unfold is_plain_line(outline, axis, lines, lines.top + 1)
  unfold is_plain_line(outline, axis, lines, lines.bottom - 2)
  unfold outline.is_straight(axis, line + edge, lines.left)
  unfold outline.is_straight(axis, line + edge, lines.right)

  // A ramp would have to lie along the top or the bottom, and come from a riser at a corner. But
  // the side carries on past the next line there, so it's no riser.
  if outline.ramp(axis, line, at, position, edge) != 0 { prove lines.left <= at <= lines.right }
}

// The side that runs across a corner pixel's line carries on into the next, so it's no riser. And a
// ramp from the far end of the other side only comes halfway.
proof fn no_weight_at_corner(
  outline: Outline,
  axis: Axis,
  line: Int,
  position: Int,
  line_step: Int,
  position_step: Int,
) {
  spec (outer, inner) = (position + Int(position_step < 0), position + Int(position_step > 0))

  require line_step.abs() == 1, position_step.abs() == 1
  require outline.across(axis, line, outer), outline.across(axis, line + line_step, outer)
  require not outline.across(axis, line, inner),
    not outline.along(axis, line + Int(line_step > 0), position)

  claim outline.weight(axis, line, position, 0) == 0
    and outline.weight(axis, line, position, 1) == 0

  edge = Int(line_step < 0)
  model.weight_needs_break(outline, axis, line, position, 1 - edge)
  unfold outline.is_straight(axis, line + edge, outer)
  prove not outline.is_riser(axis, line, outer) and not outline.is_riser(axis, line, inner)
}
