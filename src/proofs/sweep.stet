// Why the sweep has each long stair once, for as long as it matters.
part of sweep

pub spec fn Sweep.can_hold(self, width: Int, height: Int) -> Bool {
  width <= max_width
    and height <= 1 << 56
    and @pending.size >= width * min(most_per_column, height / 4)
}

pub spec fn can_sweep(edges: Edges) -> Bool {
  edges.has_width(edges.outline.width)
    and edges.outline.width <= max_width
    and edges.outline.height <= 1 << 56
}

spec fn Sweep.waiting(self) -> [Pending] { @pending[..min(@count, @pending.size)] }

// Whether it's ready to visit a strip, with each stair that it has taken on and not yet passed.
pub spec fn Sweep.holds(self, outline: Outline, strip: Int) -> Bool {
  @can_hold(outline.width, outline.height)
    and @first <= @end
    and are_right(@waiting(), outline, strip, @end)
    and has_all(@waiting(), outline, strip, @first, @end)
}

spec fn Pending.y(self, strip: Int) -> Int { tile_height * strip + @riser }

spec fn Pending.is_right(self, outline: Outline, strip: Int) -> Bool {
  (x, y) = (@x(), @y(strip))
  after = stairs.length_after(outline, :columns, x, y)
  is_waiting(outline, strip, x, y)
    and @riser < tile_height * (lead + 1)
    and @before == stairs.length_before(outline, :columns, x, y)
    and @after <= max_tread
    and if @riser < 0 {
      @after == after
    } else {
      min(Int(@after), max_ramp) == min(after, max_ramp)
    }
}

// Whether there's a long stair that blends a strip, or one below it.
spec fn is_waiting(outline: Outline, strip: Int, x: Int, y: Int) -> Bool {
  stairs.is_long(outline, :columns, x, y)
    and stairs.end_of(outline, :columns, x, y) > tile_height * strip
}

spec fn has_begun(outline: Outline, strip: Int, x: Int, y: Int) -> Bool {
  stairs.start_of(outline, :columns, x, y) < tile_height * (strip + 1)
}

spec fn lists(all: [Pending], strip: Int, x: Int, y: Int) -> Bool {
  opaque

  any i in 0..all.size { all[i].x() == x and all[i].y(strip) == y }
}

// Whether each is a stair from above the strip `end`, and none is there twice.
spec fn are_right(all: [Pending], outline: Outline, strip: Int, end: Int) -> Bool {
  opaque

  every i in 0..all.size { can_follow(all[..i], all[i], outline, strip, end) }
}

spec fn can_follow(all: [Pending], next: Pending, outline: Outline, strip: Int, end: Int) -> Bool {
  opaque

  next.is_right(outline, strip)
    and next.y(strip) < tile_height * end
    and not lists(all, strip, next.x(), next.y(strip))
}

spec fn has_all(all: [Pending], outline: Outline, strip: Int, first: Int, end: Int) -> Bool {
  opaque

  every y in tile_height * first..tile_height * end {
    every x in 0..outline.width {
      if is_waiting(outline, strip, x, y) { lists(all, strip, x, y) }
    }
  }
}

pub proof fn empty_sweep_holds(sweep: Sweep, outline: Outline, strip: Int) {
  require sweep.can_hold(outline.width, outline.height), sweep.is_empty(), sweep.first == sweep.end
  claim sweep.holds(outline, strip)
}

pub spec fn Sweep.is_empty(self) -> Bool { @count == 0 }

proof fn one_more_is_right(all: [Pending], next: Pending, outline: Outline, strip: Int, end: Int) {
  require are_right(all, outline, strip, end), can_follow(all, next, outline, strip, end)
  claim are_right(all + [next], outline, strip, end)
}

// Finding

spec fn is_finding(
  all: [Pending],
  start: [Pending],
  outline: Outline,
  strip: Int,
  visited: Risers,
) -> Bool {
  opaque

  are_right(all, outline, strip - lead, strip + 1) and every y in 0..tile_height * (strip + 1) {
    every x in 0..outline.width {
      lists(all, strip - lead, x, y)
        == if y < tile_height * strip {
          lists(start, strip - lead, x, y)
        } else {
          visited.has((x, y))
        }
    }
  }
}

proof fn finding_starts(all: [Pending], outline: Outline, strip: Int, visited: Risers) {
  require are_right(all, outline, strip - lead, strip), identical(visited, Risers())
  claim is_finding(all, all, outline, strip, visited)
}

proof fn one_more_is_found(
  all: [Pending],
  start: [Pending],
  next: Pending,
  outline: Outline,
  strip: Int,
  visited: Risers,
  x: Int,
  row: Int,
) {
  spec y = tile_height * strip + row

  require is_finding(all, start, outline, strip, visited),
    turns.is_near(strip),
    0 <= row < tile_height,
    not visited.has((x, y))
  require next.x() == x, next.y(strip - lead) == y, next.is_right(outline, strip - lead)

  claim is_finding(all + [next], start, outline, strip, visited.with_key((x, y)))
  claim all.size < outline.width * min(most_per_column, outline.height / 4)

  stairs_fit(all + [next], outline, strip - lead, strip + 1)
}

proof fn finding_ends(
  all: [Pending],
  start: [Pending],
  outline: Outline,
  strip: Int,
  first: Int,
  visited: Risers,
) {
  require is_finding(all, start, outline, strip, visited),
    short_ramps.has_visited_all(visited, outline, :columns, strip)
  require has_all(start, outline, strip - lead, first, strip)
  claim are_right(all, outline, strip - lead, strip + 1)
    and has_all(all, outline, strip - lead, first, strip + 1)
}

// Visiting

pub spec fn Pass.is_of(self, sweep: Sweep) -> Bool { @start == sweep }

// Whether a pass has dealt with so many stairs, and left the rest as they were.
pub spec fn Sweep.is_passing(self, pass: Pass, done: Int, outline: Outline, strip: Int) -> Bool {
  start = pass.start
  start.holds(outline, strip)
    and @first == start.first
    and @end == start.end
    and @count == start.count
    and pass.kept <= done <= @count <= @pending.size == start.pending.size
    and (every i in done..@count { @pending[i] == start.pending[i] })
    and is_visiting(
      @pending[..pass.kept],
      start.waiting()[..done],
      outline,
      strip,
      @end,
      pass.visited,
    )
}

// Of the stairs that are done, those that have begun were visited, and those that go on were kept.
spec fn is_visiting(
  kept: [Pending],
  done: [Pending],
  outline: Outline,
  strip: Int,
  end: Int,
  visited: Risers,
) -> Bool {
  opaque

  are_right(kept, outline, strip + 1, end) and every y in 0..outline.height {
    every x in 0..outline.width {
      lists(kept, strip + 1, x, y)
          == (lists(done, strip, x, y) and is_waiting(outline, strip + 1, x, y))
        and visited.has((x, y)) == (lists(done, strip, x, y) and has_begun(outline, strip, x, y))
    }
  }
}

// Whether each stair that blends a strip has been visited, if it's from one of these strips.
pub spec fn has_met_all(
  visited: Risers,
  outline: Outline,
  strip: Int,
  first: Int,
  end: Int,
) -> Bool {
  every y in tile_height * first..tile_height * end {
    every x in 0..outline.width {
      if is_waiting(outline, strip, x, y) and has_begun(outline, strip, x, y) {
        visited.has((x, y))
      }
    }
  }
}

proof fn next_stair_is_new(
  kept: [Pending],
  all: [Pending],
  i: Int,
  outline: Outline,
  strip: Int,
  end: Int,
  visited: Risers,
) {
  require 0 <= i < all.size,
    are_right(all, outline, strip, end),
    is_visiting(kept, all[..i], outline, strip, end, visited)

  spec (x, y) = (all[i].x(), all[i].y(strip))
  claim all[i].is_right(outline, strip) and y < tile_height * end
  claim not visited.has((x, y)) and not lists(kept, strip + 1, x, y)
}

proof fn one_more_is_visited(
  kept: [Pending],
  all: [Pending],
  i: Int,
  moved: Pending,
  is_passed: Bool,
  outline: Outline,
  strip: Int,
  end: Int,
  before: Risers,
  visited: Risers,
) {
  require 0 <= i < all.size,
    are_right(all, outline, strip, end),
    is_visiting(kept, all[..i], outline, strip, end, before)

  spec (x, y) = (all[i].x(), all[i].y(strip))

  require turns.is_near(strip), moved.x() == x, moved.y(strip + 1) == y
  require is_passed != is_waiting(outline, strip + 1, x, y),
    is_passed or moved.is_right(outline, strip + 1)
  require identical(
    visited,
    if has_begun(outline, strip, x, y) { before.with_key((x, y)) } else { before },
  )

  spec next = if is_passed { kept } else { kept + [moved] }
  claim is_visiting(next, all[..i + 1], outline, strip, end, visited)

  if not is_passed { one_more_is_right(kept, moved, outline, strip + 1, end) }
}
