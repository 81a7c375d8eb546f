// What the bitmaps of edges hold.
part of turns

pub spec fn Edges.has_width(self, width: Int) -> Bool {
  @straight.has_width(width) and @falling.has_width(width) and @rising.has_width(width)
}

pub spec fn Edges.can_hold(self, width: Int, strips: Int) -> Bool {
  @straight.can_hold(width, strips)
    and @falling.can_hold(width, strips)
    and @rising.can_hold(width, strips)
}

pub spec fn Edges.keeps_all_but(self, before: Edges, strip: Int) -> Bool {
  @outline == before.outline
    and @straight.keeps_all_but(before.straight, strip)
    and @falling.keeps_all_but(before.falling, strip)
    and @rising.keeps_all_but(before.rising, strip)
}

pub spec fn Edges.layer(self, axis: Axis, kind: Kind) -> Layer {
  Layer { outline: @outline, axis, kind }
}

// Whether it has the outline's edges in the strips from `first` up to `end`.
pub spec fn Edges.holds(self, axis: Axis, first: Int, end: Int) -> Bool {
  @straight.holds(@layer(axis, :straight), first, end)
    and @falling.holds(@layer(axis, :risers(:falling)), first, end)
    and @rising.holds(@layer(axis, :risers(:rising)), first, end)
}

// No frame has so many strips that sums of their rows' numbers could overflow.
pub spec fn is_near(strip: Int) -> Bool { -(1 << 54) <= strip <= 1 << 54 }

spec fn other(axis: Axis) -> Axis {
  if axis is :rows { :columns } else { :rows }
}

pub spec fn show_breaks(
  along: Patch,
  across: Patch,
  outline: Outline,
  axis: Axis,
  strip: Int,
  word: Int,
  top: Int,
  bottom: Int,
) -> Bool {
  Layer { outline, axis, kind: :breaks }.is_in_patch(along, strip, word, top, bottom)
    and Layer { outline, axis: other(axis), kind: :breaks }.is_in_patch(
      across, strip, word, top, bottom,
    )
}

spec fn are_edges(
  straight: Tile,
  falling: Tile,
  rising: Tile,
  outline: Outline,
  axis: Axis,
  strip: Int,
  word: Int,
) -> Bool {
  Layer { outline, axis, kind: :straight }.is_in_tile(straight, strip, word)
    and Layer { outline, axis, kind: :risers(:falling) }.is_in_tile(falling, strip, word)
    and Layer { outline, axis, kind: :risers(:rising) }.is_in_tile(rising, strip, word)
}

// The corner that's some lines on from a pixel of a patch.
spec fn corner_in(along: Patch, across: Patch, axis: Axis, x: Int, y: Int, line: Int) -> Corner {
  opaque

  Corner {
    left: along.sees(axis, x, y, line, -1),
    right: along.sees(axis, x, y, line, 0),
    up: across.sees(axis, x, y, line - 1, 0),
    down: across.sees(axis, x, y, line, 0),
  }
}

spec fn Turns.has(self, x: Int, y: Int, corner: Corner) -> Bool {
  has_pixel(@left_down, x, y) == corner.is_left_down()
    and has_pixel(@right_down, x, y) == corner.is_right_down()
    and has_pixel(@left_up, x, y) == corner.is_left_up()
    and has_pixel(@right_up, x, y) == corner.is_right_up()
    and has_pixel(@crossing, x, y) == corner.is_crossing()
    and has_pixel(@straight, x, y) == corner.is_straight()
}

spec fn falls_in(along: Patch, across: Patch, axis: Axis, x: Int, y: Int) -> Bool {
  model.falls(
    corner_in(along, across, axis, x, y, -1),
    corner_in(along, across, axis, x, y, 0),
    corner_in(along, across, axis, x, y, 1),
    corner_in(along, across, axis, x, y, 2),
  )
}

spec fn rises_in(along: Patch, across: Patch, axis: Axis, x: Int, y: Int) -> Bool {
  model.rises(
    corner_in(along, across, axis, x, y, -1),
    corner_in(along, across, axis, x, y, 0),
    corner_in(along, across, axis, x, y, 1),
    corner_in(along, across, axis, x, y, 2),
  )
}

pub spec fn carries_on_in(along: Patch, across: Patch, axis: Axis, x: Int, y: Int) -> Bool {
  corner_in(along, across, axis, x, y, 0).is_straight()
    or corner_in(along, across, axis, x, y, 1).is_straight()
    or falls_in(along, across, axis, x, y)
    or rises_in(along, across, axis, x, y)
}

proof fn corner_is_right(
  along: Patch,
  across: Patch,
  outline: Outline,
  axis: Axis,
  strip: Int,
  word: Int,
  top: Int,
  bottom: Int,
  x: Int,
  y: Int,
  line: Int,
) {
  require along.spans(1),
    across.spans(1),
    show_breaks(along, across, outline, axis, strip, word, top, bottom)
  require 0 <= x < tile_width, -1 <= line <= 2
  require if axis is :rows { top <= y - 2 and y + 2 < bottom } else { top <= y - 1 and y < bottom }

  spec (u, v) = (tile_width * word + x, tile_height * strip + y)
  claim corner_in(along, across, axis, x, y, line)
    == outline.corner(axis, line_of(axis, u, v) + line, position_of(axis, u, v))
}

pub proof fn pixel_has_edges(
  along: Patch,
  across: Patch,
  outline: Outline,
  axis: Axis,
  strip: Int,
  word: Int,
  top: Int,
  bottom: Int,
  x: Int,
  y: Int,
) {
  require along.spans(1),
    across.spans(1),
    show_breaks(along, across, outline, axis, strip, word, top, bottom)
  require 0 <= x < tile_width
  require if axis is :rows { top <= y - 2 and y + 2 < bottom } else { top <= y - 1 and y < bottom }

  spec (u, v) = (tile_width * word + x, tile_height * strip + y)
  spec (line, at) = (line_of(axis, u, v), position_of(axis, u, v))
  claim corner_in(along, across, axis, x, y, 0).is_straight() == outline.is_straight(axis, line, at)
  claim corner_in(along, across, axis, x, y, 1).is_straight()
    == outline.is_straight(axis, line + 1, at)
  claim falls_in(along, across, axis, x, y) == outline.seems_to_step(axis, :falling, line, at)
  claim rises_in(along, across, axis, x, y) == outline.seems_to_step(axis, :rising, line, at)

  corner_is_right(along, across, outline, axis, strip, word, top, bottom, x, y, -1)
  corner_is_right(along, across, outline, axis, strip, word, top, bottom, x, y, 0)
  corner_is_right(along, across, outline, axis, strip, word, top, bottom, x, y, 1)
}

spec fn show_gaps(
  falling: Patch,
  rising: Patch,
  outline: Outline,
  strip: Int,
  word: Int,
  bottom: Int,
) -> Bool {
  gap_layer(outline, :falling).is_in_patch(falling, strip, word, 0, bottom)
    and gap_layer(outline, :rising).is_in_patch(rising, strip, word, 0, bottom)
}

// Whether there's a gap at either end of a pixel's left side.
spec fn has_gap_in(gaps: Patch, axis: Axis, x: Int, y: Int) -> Bool {
  gaps.sees(axis, x, y, 0, 0) or gaps.sees(axis, x, y, 1, 0)
}

proof fn tile_has_edges(
  along: Patch,
  across: Patch,
  falling_gaps: Patch,
  rising_gaps: Patch,
  straight: Tile,
  falling: Tile,
  rising: Tile,
  outline: Outline,
  axis: Axis,
  strip: Int,
  word: Int,
) {
  spec bottom = if axis is :rows { 2 * tile_height } else { tile_height }

  require along.spans(1),
    across.spans(1),
    show_breaks(along, across, outline, axis, strip, word, -tile_height, bottom)
  require falling_gaps.spans(1),
    rising_gaps.spans(1),
    show_gaps(falling_gaps, rising_gaps, outline, strip, word, bottom)
  require every y in 0..tile_height {
    every x in 0..tile_width {
      has_pixel(straight, x, y) == corner_in(along, across, axis, x, y, 0).is_straight()
        and has_pixel(falling, x, y)
          == (falls_in(along, across, axis, x, y) and not has_gap_in(falling_gaps, axis, x, y))
        and has_pixel(rising, x, y)
          == (rises_in(along, across, axis, x, y) and not has_gap_in(rising_gaps, axis, x, y))
    }
  }

  claim are_edges(straight, falling, rising, outline, axis, strip, word)

  prove every y in 0..tile_height {
    every x in 0..tile_width {
      (u, v) = (tile_width * word + x, tile_height * strip + y)
      has_pixel(straight, x, y) == Layer { outline, axis, kind: :straight }.has(u, v)
        and has_pixel(falling, x, y) == Layer { outline, axis, kind: :risers(:falling) }.has(u, v)
        and has_pixel(rising, x, y) == Layer { outline, axis, kind: :risers(:rising) }.has(u, v)
    }
  } by {
    pixel_has_edges(along, across, outline, axis, strip, word, -tile_height, bottom, x, y)
  }
}

proof fn blank_tile_has_no_edges(
  along: Patch,
  across: Patch,
  outline: Outline,
  axis: Axis,
  strip: Int,
  word: Int,
  bottom: Int,
) {
  require bottom == if axis is :rows { 2 * tile_height } else { tile_height }
  require along.spans(1),
    across.spans(1),
    show_breaks(along, across, outline, axis, strip, word, -tile_height, bottom)
  require every y in 0..tile_height { along.center()[y] == 0 and across.center()[y] == 0 }
  claim are_edges(blank, blank, blank, outline, axis, strip, word)

  prove every y in 0..tile_height {
    every x in 0..tile_width {
      (u, v) = (tile_width * word + x, tile_height * strip + y)
      not outline.has_break(:rows, u, v) and not outline.has_break(:columns, u, v)
    }
  }
}
