// Measures the treads on both sides of a riser, and so finds the pixels that its stair blends.
// Those are all in the riser's own line.
import ./areas { Tread, max_tread }
import ./color { Side }
import ./tile { Axis }
import ./turns { Edges }

// The riser is on the left of the pixel `at`. If the stair falls, the tread before the riser runs
// above the line and the one after it runs below. If it rises, they're the other way around.
pub data Stair { at: Int, falls: Bool, before: Tread, after: Tread }

pub inline fn Stair.new(at: Int, falls: Bool, before: Tread, after: Tread) -> Stair {
  // A straight line's treads are nearly equal. One that's far longer than its partner is a flat
  // side that runs into a curve, as on a rounded button, and a full ramp would bend it.
  Stair { at, falls, before: min(before, 2 * after), after: min(after, 2 * before) }
}

// The stair blends the pixels from `start` up to `end`.
pub inline fn Stair.start(self) -> Int { @at - areas.ramp_size(@before) }

pub inline fn Stair.end(self) -> Int { @at + areas.ramp_size(@after) }

// Returns which neighbor the stair blends a pixel with, and by how much.
pub inline fn Stair.share(self, axis: Axis, position: Int) -> (Side, u8) {
  (previous, next) = if axis is :rows { (Side.above, Side.below) } else { (Side.left, Side.right) }
  if position < @at {
    (if @falls { previous } else { next }, areas.weight(@before, @at - 1 - position))
  } else {
    (if @falls { next } else { previous }, areas.weight(@after, position - @at))
  }
}

pub inline fn measure(edges: Edges, axis: Axis, line: Int, at: Int) -> Stair {
  falls = if axis is :rows { edges.falling.has(line, at) } else { edges.falling.has(at, line) }
  Stair(
    at,
    falls,
    tread_before(edges, axis, line, at, falls),
    tread_after(edges, axis, line, at, falls),
  )
}

// A tread runs along the top of a line, until its break ends or another one joins it.
pub inline fn tread_before(edges: Edges, axis: Axis, line: Int, at: Int, falls: Bool) -> Tread {
  stops = ~edges.straight.window(axis, line + Int(not falls), at - 64)
  min(1 + stops.leading_zeros(), max_tread)
}

pub inline fn tread_after(edges: Edges, axis: Axis, line: Int, at: Int, falls: Bool) -> Tread {
  stops = ~edges.straight.window(axis, line + Int(falls), at + 1)
  min(1 + stops.trailing_zeros(), max_tread)
}
