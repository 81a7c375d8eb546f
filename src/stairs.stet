// Measures the treads on both sides of a riser, and so finds the pixels that its stair blends.
// Those are all in the riser's own line.
import ./areas { Tread, max_tread }
import ./tile { Axis }
import ./turns { Edges }

// The riser is on the left of the pixel `at`. If the stair falls, the tread before the riser runs
// above the line and the one after it runs below. If it rises, they're the other way around.
pub data Stair { at: Int, falls: Bool, before: Tread, after: Tread }

pub inline fn Stair.new(at: Int, falls: Bool, before: Tread, after: Tread) -> Stair {
  // A straight line's treads are nearly equal. One that's far longer than its partner is a flat
  // side that runs into a curve, as on a rounded button, and a full ramp would bend it.
  Stair { at, falls, before: min(before, 2 * after), after: min(after, 2 * before) }
}

// The stair blends the pixels from `start` up to `end`.
pub inline fn Stair.start(self) -> Int { @at - areas.ramp_size(@before) }

pub inline fn Stair.end(self) -> Int { @at + areas.ramp_size(@after) }

pub inline fn measure(edges: Edges, axis: Axis, line: Int, at: Int) -> Stair {
  falls = if axis is :rows { edges.falling.has(line, at) } else { edges.falling.has(at, line) }
  Stair(
    at,
    falls,
    tread_before(edges, axis, line, at, falls),
    tread_after(edges, axis, line, at, falls),
  )
}

// A tread runs along the top of a line, until its break ends or another one joins it.
pub inline fn tread_before(edges: Edges, axis: Axis, line: Int, at: Int, falls: Bool) -> Tread {
  edge = line + Int(not falls)
  tread(passed => (~edges.straight.window(axis, edge, at - passed - 16)).leading_zeros())
}

pub inline fn tread_after(edges: Edges, axis: Axis, line: Int, at: Int, falls: Bool) -> Tread {
  edge = line + Int(falls)
  tread(passed => (~edges.straight.window(axis, edge, at + 1 + passed)).trailing_zeros())
}

// `run_past` says how many of the next 16 corners the tread passes, once it has passed so many.
inline fn tread(run_past: fn(Int) -> Int) -> Tread {
  for passed in 0..max_tread by 16 {
    run = run_past(passed)
    if run < 16 { return 1 + passed + run }
  }

  max_tread
}
