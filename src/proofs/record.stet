// Why the windows of a refresh add up to the right list.
part of record

spec fn Record.is_cell_stale(self, column: Int, row: Int) -> Bool {
  opaque

  @stale.has(column, row)
}

internal spec fn Record.has_same_size(self, other: Record) -> Bool {
  @width == other.width and @height == other.height
}

internal spec fn Record.has_same_marks(self, other: Record) -> Bool {
  @has_same_size(other) and @is_unused == other.is_unused and identical(@stale, other.stale)
}

// Whether its stale pixels are just those that an earlier record had due.
internal spec fn Record.marks_what_is_due(self, before: Record, threshold: u8) -> Bool {
  every y in 0..@height {
    every x in 0..@width { @is_stale(x, y) == before.is_due(threshold, x, y) }
  }
}

// Whether a refresh has dealt with the cells before this one.
internal spec fn Record.has_reached(self, column: Int, row: Int) -> Bool {
  not @is_unused and every v in 0..@rows() {
    every u in 0..@columns() {
      v > row or (v == row and u >= column) or not @is_cell_stale(u, v)
    }
  }
}

// Whether it has, and this one is stale or is the end of its row.
internal spec fn Record.is_next(self, column: Int, row: Int) -> Bool {
  @has_reached(column, row)
    and (column == @columns() or (column < @columns() and @is_cell_stale(column, row)))
}

// Whether a window has been taken, so that it was stale and no longer is, and nothing else has
// changed.
internal spec fn Record.has_taken(self, before: Record, window: Rectangle) -> Bool {
  every y in 0..@height {
    every x in 0..@width {
      if window.contains(x, y) {
        before.is_stale(x, y) and not @is_stale(x, y)
      } else {
        @is_stale(x, y) == before.is_stale(x, y)
      }
    }
  }
}

// Whether a refresh that began with the record `start` has listed all that it has changed so far.
internal spec fn Record.is_listing(self, start: Record, before: Picture, after: Picture) -> Bool {
  opaque

  @has_same_size(start)
    and before.width == @width
    and before.height == @height
    and are_changes(@changes(), before, after)
    and @lists_only_due(start, start.last_threshold())
    and every y in 0..@height {
      every x in 0..@width { start.is_stale(x, y) or not @is_stale(x, y) }
    }
}

pub proof fn listing_starts(record: Record, start: Record, picture: Picture) {
  require record.has_same_marks(start), record.changes().is_empty()
  require picture.width == record.width, picture.height == record.height
  claim record.is_listing(start, picture, picture)
}

// A picture went from a to b in the earlier windows, and then to c in this one.
pub proof fn window_is_listed(
  record: Record,
  last: Record,
  start: Record,
  window: Rectangle,
  area: Rectangle,
  a: Picture,
  b: Picture,
  c: Picture,
) {
  require last.is_listing(start, a, b), a.width == b.width, a.height == b.height
  require record.has_same_size(last),
    record.has_taken(last, window),
    window.is_inside(a.width, a.height)
  require bounds_changes(area, b, c), area.is_within(window)
  require record.changes() == if area.is_empty() { last.changes() } else { last.changes() + [area] }
  claim record.is_listing(start, a, c)

  unfold last.is_listing(start, a, b)
  prove every earlier in last.changes() { not earlier.overlaps(window) } by {
    (x, y) = (max(earlier.x, window.x), max(earlier.y, window.y))
    prove not (earlier.contains(x, y) and last.is_stale(x, y))
  }

  prove every earlier in last.changes() { is_tight(earlier, a, c) } by {
    changes.stays_tight(earlier, a, b, a, c)
  }

  if not area.is_empty() { changes.stays_tight(area, b, c, a, c) }
  prove are_changes(record.changes(), a, c)
}
