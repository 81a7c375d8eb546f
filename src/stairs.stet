// Measures the treads on both sides of a riser, and so finds the pixels that its stair blends.
// Those are all in the riser's own line.
part proofs/stairs

import ./areas { Tread, max_tread }
import ./bitmap { Bitmap }
import ./direction { Direction }
import ./layers
import ./model { Outline }
import ./short_ramps { max_short }
import ./tile { Axis, position_of, tile_height, tile_width }
import ./turns { Edges }

// The riser is on the left of the pixel `at`. If the stair falls, the tread before the riser runs
// above the line and the one after it runs below. If it rises, they're the other way around.
pub data Stair { at: Int, direction: Direction, before: Tread, after: Tread }

pub inline fn Stair.new(at: Int, direction: Direction, before: Tread, after: Tread) -> Stair {
  // A straight line's treads are nearly equal. One that's far longer than its partner is a flat
  // side that runs into a curve, as on a rounded button, and a full ramp would bend it.
  Stair { at, direction, before: min(before, 2 * after), after: min(after, 2 * before) }
}

// The stair blends the pixels from `start` up to `end`.
pub inline fn Stair.start(self) -> Int { @at - areas.ramp_size(@before) }

pub inline fn Stair.end(self) -> Int { @at + areas.ramp_size(@after) }

internal inline fn measure(edges: Edges, axis: Axis, line: Int, at: Int) -> Stair {
  proved require can_measure(edges, axis, line, at, max_tread, max_tread)
  claim result.at == at and result.is_at(edges.outline, axis, line, at)

  direction = direction_at(edges, axis, line, at)
  Stair(
    at,
    direction,
    tread_before(edges, axis, line, at, direction),
    tread_after(edges, axis, line, at, direction, proof_only(max_tread)),
  )
}

internal inline fn direction_at(edges: Edges, axis: Axis, line: Int, at: Int) -> Direction {
  proved require can_measure(edges, axis, line, at, 1, 1)
  claim result == direction_of(edges.outline, axis, line, at)

  proof riser_is_held(edges, axis, line, at)
  (x, y) = if axis is :rows { (at, line) } else { (line, at) }
  if edges.falling.has(y, x) { :falling } else { :rising }
}

// A tread runs along the top of a line, until its break ends or another one joins it.
internal inline fn tread_before(
  edges: Edges,
  axis: Axis,
  line: Int,
  at: Int,
  direction: Direction,
) -> Tread {
  proved require can_measure(edges, axis, line, at, max_tread, 1),
    direction == direction_of(edges.outline, axis, line, at)
  claim result == length_before(edges.outline, axis, line, at)

  edge = line + direction.edge_before()
  length = run_before(edges.straight, axis, edge, at)
  proof run_before_is_tread(edges, axis, line, edge, at, length)
  length
}

// Any length up to `limit` is exact, even if the edges past there haven't been found yet.
internal inline fn tread_after(
  edges: Edges,
  axis: Axis,
  line: Int,
  at: Int,
  direction: Direction,
  limit: ProofOnly<Int>,
) -> Tread {
  proved require can_measure(edges, axis, line, at, 1, limit),
    direction == direction_of(edges.outline, axis, line, at),
    limit >= 1
  claim min(result, limit) == min(length_after(edges.outline, axis, line, at), limit)

  edge = line + direction.edge_after()
  length = run_after(edges.straight, axis, edge, at)
  proof run_after_is_tread(edges, axis, line, edge, at, length, limit)
  length
}

// These look at 16 corners at a time, and count one more than they pass.
inline fn run_before(straight: Bitmap, axis: Axis, edge: Int, at: Int) -> Tread {
  proved require is_inside(straight, axis, edge, at)
  claim is_run_before(straight, axis, edge, at, result)

  for part in 0..max_tread / 16 {
    passed = 16 * part
    run = leading_ones(straight.window(axis, edge, at - passed - 16))

    if run < 16 { return 1 + passed + run }
  }

  max_tread
}

inline fn run_after(straight: Bitmap, axis: Axis, edge: Int, at: Int) -> Tread {
  proved require is_inside(straight, axis, edge, at)
  claim is_run_after(straight, axis, edge, at, result)

  for part in 0..max_tread / 16 {
    invariant every position in at + 1..at + 1 + 16 * part { straight.bit_at(axis, edge, position) }

    // The run hasn't left the bitmap, since the last corner that it passed is in there.
    passed = 16 * part
    run = trailing_ones(straight.window(axis, edge, at + 1 + passed))

    if run < 16 { return 1 + passed + run }
  }

  max_tread
}

inline fn leading_ones(bits: u16) -> Int {
  claim 0 <= result <= 16 and not has_bit(bits, 15 - result)
  claim every k in 0..16 { k < 16 - result or has_bit(bits, k) }

  (~bits).leading_zeros()
}

inline fn trailing_ones(bits: u16) -> Int {
  claim 0 <= result <= 16 and not has_bit(bits, result)
  claim every k in 0..16 { k >= result or has_bit(bits, k) }

  (~bits).trailing_zeros()
}
