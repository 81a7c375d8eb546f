// Follows the columns' long stairs down a frame, so that they can be blended a strip at a time.
part proofs/sweep, proofs/sweep_size

import ./areas { max_ramp, max_tread }
import ./model { Outline }
import ./short_ramps { LongRisers, Risers }
import ./stairs { Stair }
import ./tile { tile_height, tile_width }
import ./turns { Edges }

// A ramp reaches up from its riser, so stairs are found this many strips before their risers.
pub const lead = max_ramp / tile_height

// A stair with a long tread has one of at least 7 pixels and another of at least 4, so a column has
// room for 8 in the 40 rows from the current strip on. Only one from higher up can still reach.
const most_per_column = 9

// A stair that hasn't been passed yet. The riser's row counts from the top of the current strip.
// The treads are as they were measured, and haven't been cut to fit each other.
type Pending { word: u32, column: u8, riser: i8, before: u8, after: u8 }

// For proofs, it has taken on the stairs of the strips from `first` up to `end`.
pub type Sweep {
  pending: List<Pending>,
  count: Size,
  pub readonly first: ProofOnly<Int> = proof_only(0),
  pub readonly end: ProofOnly<Int> = proof_only(0),
}
  claim @count <= @pending.size

// A Smoother that's any wider would need terabytes of memory.
const max_width = tile_width << 32

pub fn Sweep.new(width: Size, height: Size) -> Sweep {
  require width <= max_width
  claim result.can_hold(width, height)

  unused = Pending { word: 0, column: 0, riser: 0, before: 0, after: 0 }
  Sweep { pending: List.filled(width * min(most_per_column, height / 4), unused), count: 0 }
}

// Forgets every stair. The next strip for `find` is `first`.
pub fn Sweep.restart(edit self, first: Int) {
  claim never panics
  claim @pending.size == old @pending.size and @count == 0 and @first == first and @end == first

  @count = 0
  (@first, @end) = (proof_only(first), proof_only(first))
}

// Takes on the long stairs whose risers are in a strip, which has to be `lead` below the next
// that's visited.
internal simd fn Sweep.find(edit self, edges: Edges, strip: Int) {
  spec outline = edges.outline
  proved require @holds(outline, strip - lead),
    strip == @end,
    short_ramps.has_neighbors(edges, :columns, strip)
  proved require stairs.knows(edges, strip - 2 * lead, strip + lead + 1)
  claim never panics
  claim terminates
  claim @holds(outline, strip - lead) and @first == old @first and @end == strip + 1

  var risers = LongRisers(edges, :columns, strip)
  proof finding_starts(@waiting(), outline, strip, risers.visited)
  loop {
    decreases risers.work_left()

    spec visited = risers.visited
    (x, row) = risers.next(:columns) else break
    pending = Pending(edges, strip, x, row)
    proof one_more_is_found(
      @waiting(),
      (old self).waiting(),
      pending,
      outline,
      strip,
      visited,
      x,
      row,
    )
    @push(pending)
  }

  proof finding_ends(@waiting(), (old self).waiting(), outline, strip, @first, risers.visited)
  @end = proof_only(strip + 1)
}

inline fn Sweep.push(edit self, pending: Pending) {
  proved require @count < @pending.size
  claim @pending.size == old @pending.size
    and @first == old @first
    and @waiting() == (old self).waiting() + [pending]

  @pending[@count] = pending
  @count += 1
}

inline fn Pending.new(edges: Edges, strip: Int, x: Int, row: Int) -> Pending {
  proved require 0 <= row < tile_height,
    stairs.is_long(edges.outline, :columns, x, tile_height * strip + row)
  proved require can_sweep(edges), stairs.knows(edges, strip - 2 * lead, strip + lead + 1)
  claim result.x() == x
    and result.riser == tile_height * lead + row
    and result.is_right(edges.outline, strip - lead)

  y = tile_height * strip + row
  direction = stairs.direction_at(edges, :columns, x, y)
  Pending {
    word: u32(x >> 6),
    column: u8(x & 63),
    riser: i8(tile_height * lead + row),
    before: u8(stairs.tread_before(edges, :columns, x, y, direction)),
    after: u8(stairs.tread_after(edges, :columns, x, y, direction, proof_only(max_ramp))),
  }
}

inline fn Pending.x(self) -> Int { tile_width * Int(@word) + @column }

pub inline fn Sweep.size(self) -> Size { @count }

// A pass goes through the stairs for one strip, and keeps those that go on to the next. There has
// to be one for each strip in turn.
pub type Pass {
  kept: Size,
  start: ProofOnly<Sweep>,
  pub readonly visited: ProofOnly<Risers> = proof_only(Risers()),
}

internal inline fn Sweep.start_pass(self, edges: Edges, strip: Int) -> Pass {
  proved require @holds(edges.outline, strip)
  claim @is_passing(result, 0, edges.outline, strip)
    and result.is_of(self)
    and identical(result.visited, Risers())

  pass = Pass { kept: 0, start: proof_only(self) }
  pass
}

// Takes each number up to `size` in turn. If that stair blends a pixel of the strip, returns its
// column and the stair, whose rows count from the top of the strip.
internal inline fn Sweep.meet(
  edit self,
  edit pass: Pass,
  i: Size,
  edges: Edges,
  strip: Int,
) -> (Int, Stair)? {
  spec outline = edges.outline
  proved require @is_passing(pass, i, outline, strip),
    i < @size(),
    can_sweep(edges),
    turns.is_near(strip)
  proved require stairs.knows(edges, strip - lead, strip + 2 * lead + 1)
  claim @is_passing(pass, i + 1, outline, strip) and pass.start == old pass.start
  claim if result is some((x, stair)) {
    y = tile_height * strip + stair.at
    0 <= x < outline.width
      and -max_ramp <= stair.at < tile_height * (lead + 1)
      and stair.starts_right(outline, :columns, x, y)
      and (stair.at >= tile_height or stair.is_at(outline, :columns, x, y))
      and not (old pass.visited).has((x, y))
      and identical(pass.visited, (old pass.visited).with_key((x, y)))
  } else {
    identical(pass.visited, old pass.visited)
  }

  spec (all, kept) = (pass.start.waiting(), @pending[..pass.kept])
  proof next_stair_is_new(kept, all, i, outline, strip, @end, pass.visited)
  var pending = copy @pending[i]
  riser = Int(pending.riser)

  // A stair starts in the same row whichever way it goes.
  if Stair(riser, :rising, pending.before, pending.after).start() >= tile_height {
    proof one_more_is_visited(
      kept,
      all,
      i,
      pending.moved_up(),
      false,
      outline,
      strip,
      @end,
      pass.visited,
      pass.visited,
    )
    @pending[pass.kept] = pending.moved_up()
    pass.kept += 1
    return none
  }

  stair = pending.settle(edges, strip)
  is_passed = stair.end() <= tile_height
  pass.visited = proof_only(pass.visited.with_key((pending.x(), tile_height * strip + riser)))
  proof one_more_is_visited(
    kept,
    all,
    i,
    pending.moved_up(),
    is_passed,
    outline,
    strip,
    @end,
    old pass.visited,
    pass.visited,
  )
  @pending[pass.kept] = pending.moved_up()
  pass.kept += Int(not is_passed)
  (pending.x(), stair)
}

// Counts the riser's row from the next strip.
inline fn Pending.moved_up(self) -> Pending {
  Pending { ..self, riser: i8(Int(@riser) - tile_height) }
}

internal inline fn Sweep.finish_pass(edit self, pass: Pass, edges: Edges, strip: Int) {
  proved require @is_passing(pass, @size(), edges.outline, strip)
  claim @holds(edges.outline, strip + 1) and @first == old @first and @end == old @end
  claim has_met_all(pass.visited, edges.outline, strip, @first, @end)

  @count = pass.kept
}

// Moves on past a strip that isn't being blended.
internal fn Sweep.skip_strip(edit self, edges: Edges, strip: Int) {
  proved require @holds(edges.outline, strip), can_sweep(edges), turns.is_near(strip)
  proved require stairs.knows(edges, strip - lead, strip + 2 * lead + 1)
  claim never panics
  claim terminates
  claim @holds(edges.outline, strip + 1) and @first == old @first and @end == old @end

  var pass = @start_pass(edges, strip)
  for i in 0..@count { _ = @meet(edit pass, i, edges, strip) }

  @finish_pass(pass, edges, strip)
}

// Returns the stair, as it is in a strip that it blends.
inline fn Pending.settle(edit self, edges: Edges, strip: Int) -> Stair {
  spec outline = edges.outline
  spec y = tile_height * strip + old @riser
  proved require @is_right(outline, strip),
    can_sweep(edges),
    stairs.knows(edges, strip - lead, strip + 2 * lead + 1)
  claim self == Pending { ..old self, after: @after }
    and @is_right(outline, strip)
    and result.at == @riser
  claim result.starts_right(outline, :columns, @x(), y)
  claim if @riser < tile_height {
    result.is_at(outline, :columns, @x(), y)
      and @after == stairs.length_after(outline, :columns, @x(), y)
  }

  (x, riser) = (@x(), Int(@riser))
  direction = stairs.direction_at(edges, :columns, x, tile_height * strip + riser)

  // When the stair was found, the scan had only gone far enough to settle its upper ramp.
  if @after >= max_ramp and 0 <= riser < tile_height {
    @after = u8(
      stairs.tread_after(
        edges,
        :columns,
        x,
        tile_height * strip + riser,
        direction,
        proof_only(max_tread),
      )
    )
  }

  Stair(riser, direction, @before, @after)
}
