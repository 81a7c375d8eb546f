// Says what smoothing should give, one pixel at a time. The package's claims are written in these
// terms, and none of this is compiled. It knows nothing of buffers, tiles, strips or bands.
//
// A *line* is a row or a column, by the axis, and a *position* counts along it. An *edge* is the
// border between a line and the one before, and has that line's number. The comments describe rows.
part proofs/model

import ./areas { max_ramp, max_tread }
import ./color { channel }
import ./direction { Direction }
import ./mask { Mask }
import ./tile { Axis, line_of, position_of }

// A frame's pixels, without any padding.
pub spec data Picture { width: Int, height: Int, rows: List<List<u32>> }

pub spec fn Picture.contains(self, x: Int, y: Int) -> Bool { 0 <= x < @width and 0 <= y < @height }

pub spec fn Picture.at(self, x: Int, y: Int) -> u32 {
  opaque

  if 0 <= y < @rows.size and 0 <= x < @rows[y].size { @rows[y][x] } else { 0 }
}

// So many of its columns, from `left` on.
pub spec fn Picture.cropped(self, left: Int, width: Int) -> Picture {
  opaque

  claim result.width == width and result.height == @height

  Picture {
    width,
    height: @height,
    rows: range_list(0, @height).map(y => range_list(0, width).map(x => @at(left + x, y))),
  }
}

// A pixel's sides are numbered in the order above, below, left and right.
pub spec fn beside_x(x: Int, side: Int) -> Int { x - Int(side == 2) + Int(side == 3) }

pub spec fn beside_y(y: Int, side: Int) -> Int { y - Int(side == 0) + Int(side == 1) }

pub spec fn axis_of(side: Int) -> Axis {
  if side < 2 { :rows } else { :columns }
}

// The new color of a pixel.
pub spec fn Picture.smoothed(self, threshold: u8, protected: read Mask?, x: Int, y: Int) -> u32 {
  opaque

  u32.wrap(
    @mean(threshold, protected, x, y, 0)
      + 0x100 * @mean(threshold, protected, x, y, 1)
      + 0x1_0000 * @mean(threshold, protected, x, y, 2)
      + 0x100_0000 * @mean(threshold, protected, x, y, 3)
  )
}

// The weighted mean of one channel of a pixel and its four neighbors, rounded to the nearest.
pub spec fn Picture.mean(
  self,
  threshold: u8,
  protected: read Mask?,
  x: Int,
  y: Int,
  k: Int,
) -> Int {
  opaque

  outline = @outline(threshold)
  (above, below) = (outline.share(protected, x, y, 0), outline.share(protected, x, y, 1))
  (left, right) = (outline.share(protected, x, y, 2), outline.share(protected, x, y, 3))
  sum = channel(@at(x, y), k) * (256 - above - below - left - right)
    + channel(@at(x, y - 1), k) * above
    + channel(@at(x, y + 1), k) * below
    + channel(@at(x - 1, y), k) * left
    + channel(@at(x + 1, y), k) * right
  (sum + 128) / 256
}

// How much of a neighbor's color a pixel takes, in 256ths.
pub spec fn Outline.share(self, protected: read Mask?, x: Int, y: Int, side: Int) -> Int {
  if closes(protected, x, y, side) { 0 } else { @side_weight(x, y, side) }
}

// Whether a pixel is protected, or its neighbor on one side is.
pub spec fn closes(protected: read Mask?, x: Int, y: Int, side: Int) -> Bool {
  protects(protected, x, y) or protects(protected, beside_x(x, side), beside_y(y, side))
}

pub spec fn protects(protected: read Mask?, x: Int, y: Int) -> Bool {
  protected is some(mask)
    and 0 <= x < mask.width()
    and 0 <= y < mask.height()
    and mask.is_protected(x, y)
}

pub spec fn Outline.side_weight(self, x: Int, y: Int, side: Int) -> Int {
  axis = axis_of(side)
  @weight(axis, line_of(axis, x, y), position_of(axis, x, y), side % 2)
}

// Color breaks

pub spec fn differ(a: u32, b: u32, threshold: u8) -> Bool {
  opaque

  (channel(a, 0) - channel(b, 0)).abs() > threshold
    or (channel(a, 1) - channel(b, 1)).abs() > threshold
    or (channel(a, 2) - channel(b, 2)).abs() > threshold
    or (channel(a, 3) - channel(b, 3)).abs() > threshold
}

// Whether a pixel differs from the one in the line before. The frame's border isn't a break.
pub spec fn Picture.has_break(self, threshold: u8, axis: Axis, x: Int, y: Int) -> Bool {
  (u, v) = if axis is :rows { (x, y - 1) } else { (x - 1, y) }
  @contains(x, y) and @contains(u, v) and differ(@at(x, y), @at(u, v), threshold)
}

// Whether two pixels that touch at a pixel's top left corner differ. The pair that falls is that
// pixel and the one opposite, and the other two rise.
pub spec fn Picture.differs_diagonally(
  self,
  threshold: u8,
  direction: Direction,
  x: Int,
  y: Int,
) -> Bool {
  (a, b) = match direction {
    :falling => (@at(x - 1, y - 1), @at(x, y))
    :rising => (@at(x, y - 1), @at(x - 1, y))
  }

  @contains(x, y) and differ(a, b, threshold)
}

// Where the breaks are, and which diagonal pairs differ. All of the weights follow from these.
pub spec data Outline {
  width: Int,
  height: Int,
  breaks: List<List<(Bool, Bool)>> = [],
  diagonals: List<List<(Bool, Bool)>> = [],
}

pub spec fn Picture.outline(self, threshold: u8) -> Outline {
  opaque

  claim result.width == @width and result.height == @height

  Outline {
    width: @width,
    height: @height,
    breaks: range_list(0, @height).map(
      y => range_list(0, @width)
        .map(x => (@has_break(threshold, :rows, x, y), @has_break(threshold, :columns, x, y)))
    ),
    diagonals: range_list(0, @height).map(
      y => range_list(0, @width).map(
        x => (
          @differs_diagonally(threshold, :falling, x, y),
          @differs_diagonally(threshold, :rising, x, y),
        )
      )
    ),
  }
}

pub spec fn Outline.has_break(self, axis: Axis, x: Int, y: Int) -> Bool {
  opaque

  claim if result {
    0 <= x < @width and 0 <= y < @height and line_of(axis, x, y) > 0
  }

  0 <= y < min(@height, @breaks.size)
    and 0 <= x < min(@width, @breaks[y].size)
    and if axis is :rows { y > 0 and @breaks[y][x].0 } else { x > 0 and @breaks[y][x].1 }
}

pub spec fn Outline.differs_diagonally(self, direction: Direction, x: Int, y: Int) -> Bool {
  opaque

  0 <= y < @diagonals.size
    and 0 <= x < @diagonals[y].size
    and if direction is :falling { @diagonals[y][x].0 } else { @diagonals[y][x].1 }
}

// Whether there's a break on a pixel's top.
pub spec fn Outline.along(self, axis: Axis, line: Int, position: Int) -> Bool {
  if axis is :rows {
    @has_break(:rows, position, line)
  } else {
    @has_break(:columns, line, position)
  }
}

// Whether there's a break on a pixel's left.
pub spec fn Outline.across(self, axis: Axis, line: Int, position: Int) -> Bool {
  if axis is :rows {
    @has_break(:columns, position, line)
  } else {
    @has_break(:rows, line, position)
  }
}

// Treads and risers

// Which breaks meet at a pixel's top left corner.
pub data Corner { left: Bool, right: Bool, up: Bool, down: Bool }

pub spec fn Outline.corner(self, axis: Axis, edge: Int, position: Int) -> Corner {
  Corner {
    left: @along(axis, edge, position - 1),
    right: @along(axis, edge, position),
    up: @across(axis, edge - 1, position),
    down: @across(axis, edge, position),
  }
}

pub spec fn Corner.is_straight(self) -> Bool { @left and @right and not @up and not @down }

pub spec fn Corner.is_crossing(self) -> Bool { @left and @right and @up and @down }

pub spec fn Corner.is_left_down(self) -> Bool { @left and @down and not @right and not @up }

pub spec fn Corner.is_right_down(self) -> Bool { @right and @down and not @left and not @up }

pub spec fn Corner.is_left_up(self) -> Bool { @left and @up and not @right and not @down }

pub spec fn Corner.is_right_up(self) -> Bool { @right and @up and not @left and not @down }

// These take the corners at a break's two ends, and the next ones beyond. An edge has to bend at
// both ends, unless it's one side of a thin line that crosses its other side at one of them.
pub spec fn falls(higher: Corner, top: Corner, bottom: Corner, lower: Corner) -> Bool {
  (top.is_left_down() and bottom.is_right_up())
    or (top.is_left_down() and bottom.is_crossing() and lower.is_right_up())
    or (higher.is_left_down() and top.is_crossing() and bottom.is_right_up())
}

pub spec fn rises(higher: Corner, top: Corner, bottom: Corner, lower: Corner) -> Bool {
  (top.is_right_down() and bottom.is_left_up())
    or (top.is_right_down() and bottom.is_crossing() and lower.is_left_up())
    or (higher.is_right_down() and top.is_crossing() and bottom.is_left_up())
}

pub spec fn Outline.is_straight(self, axis: Axis, edge: Int, position: Int) -> Bool {
  opaque

  @corner(axis, edge, position).is_straight()
}

// Whether the breaks make a pixel's left side look like a riser that goes in one direction.
pub spec fn Outline.seems_to_step(
  self,
  axis: Axis,
  direction: Direction,
  line: Int,
  at: Int,
) -> Bool {
  (higher, top) = (@corner(axis, line - 1, at), @corner(axis, line, at))
  (bottom, lower) = (@corner(axis, line + 1, at), @corner(axis, line + 2, at))
  match direction {
    :falling => falls(higher, top, bottom, lower)
    :rising => rises(higher, top, bottom, lower)
  }
}

// A thin line's two pixels touch at the corner where its sides cross. If they don't look alike,
// there's a gap between them.
pub spec fn Outline.has_gap(self, axis: Axis, direction: Direction, edge: Int, at: Int) -> Bool {
  @corner(axis, edge, at).is_crossing()
    and @differs_diagonally(direction, position_of(axis, at, edge), line_of(axis, at, edge))
}

// Whether a pixel's left side is a riser that goes in one direction.
pub spec fn Outline.steps(self, axis: Axis, direction: Direction, line: Int, at: Int) -> Bool {
  opaque

  @seems_to_step(axis, direction, line, at)
    and not @has_gap(axis, direction, line, at)
    and not @has_gap(axis, direction, line + 1, at)
}

pub spec fn Outline.is_riser(self, axis: Axis, line: Int, at: Int) -> Bool {
  @steps(axis, :falling, line, at) or @steps(axis, :rising, line, at)
}

// How far it is from a corner to the previous one where an edge isn't straight, up to `max_tread`.
pub spec fn Outline.tread_before(self, axis: Axis, edge: Int, at: Int) -> Int {
  opaque

  claim 1 <= result <= max_tread
  claim every position in at - result + 1..at { @is_straight(axis, edge, position) }
  claim result == max_tread or not @is_straight(axis, edge, at - result)

  for length in 1..max_tread {
    invariant every position in at - length + 1..at { @is_straight(axis, edge, position) }

    if not @is_straight(axis, edge, at - length) { return length }
  }

  max_tread
}

pub spec fn Outline.tread_after(self, axis: Axis, edge: Int, at: Int) -> Int {
  opaque

  claim 1 <= result <= max_tread
  claim every position in at + 1..at + result { @is_straight(axis, edge, position) }
  claim result == max_tread or not @is_straight(axis, edge, at + result)

  for length in 1..max_tread {
    invariant every position in at + 1..at + length { @is_straight(axis, edge, position) }

    if not @is_straight(axis, edge, at + length) { return length }
  }

  max_tread
}

// Weights

// How much a pixel takes from the line before its own if `edge` is 0, or from the line after if
// it's 1. That comes from the risers at the two ends of the tread that runs between them.
pub spec fn Outline.weight(self, axis: Axis, line: Int, position: Int, edge: Int) -> Int {
  opaque

  @ramp(axis, line, @end_ahead(axis, line + edge, position), position, edge)
    + @ramp(axis, line, @end_behind(axis, line + edge, position), position, edge)
}

pub spec fn Outline.end_ahead(self, axis: Axis, edge: Int, position: Int) -> Int {
  position + @tread_after(axis, edge, position)
}

pub spec fn Outline.end_behind(self, axis: Axis, edge: Int, position: Int) -> Int {
  position + 1 - @tread_before(axis, edge, position + 1)
}

// How much of that a pixel gets from a riser at `at`, if there is one.
pub spec fn Outline.ramp(self, axis: Axis, line: Int, at: Int, position: Int, edge: Int) -> Int {
  opaque

  area(@ramp_tread(axis, line, at, position < at, edge), distance(at, position))
}

// The number of pixels between a riser and a pixel.
pub spec fn distance(at: Int, position: Int) -> Int {
  if position < at { at - 1 - position } else { position - at }
}

// The length of the tread that comes to a riser along one edge of its line, or 0 if there's no such
// riser. It counts as no more than twice the tread that carries on from there.
pub spec fn Outline.ramp_tread(
  self,
  axis: Axis,
  line: Int,
  at: Int,
  is_before: Bool,
  edge: Int,
) -> Int {
  (own, other) = (line + edge, line + 1 - edge)
  if not @steps(axis, direction_of_tread(is_before, edge), line, at) {
    0
  } else if is_before {
    min(@tread_before(axis, own, at), 2 * @tread_after(axis, other, at))
  } else {
    min(@tread_after(axis, own, at), 2 * @tread_before(axis, other, at))
  }
}

// A riser falls if the tread before it is along its line's top, or the one after it is along the
// bottom.
pub spec fn direction_of_tread(is_before: Bool, edge: Int) -> Direction {
  if is_before == (edge == 0) { :falling } else { :rising }
}

// How much of a pixel a tread's ramp covers, in 256ths and rounded. A ramp is a triangle that's
// half a pixel high and half a tread long. Both axes find that of a tread of one pixel, and give it
// half.
pub spec fn area(tread: Int, distance: Int) -> Int {
  opaque

  (near, far) = (tread - 2 * distance, max(tread - 2 * distance - 2, 0))
  if distance < 0 or near <= 0 or tread > max_tread {
    0
  } else if tread == 1 {
    16
  } else {
    (32 * (near * near - far * far) + tread / 2) / tread
  }
}
