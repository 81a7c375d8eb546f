// Why the scanned tiles are enough to give a band its weights.
part of scene

pub proof fn seen_has_breaks(scene: Scene, axis: Axis, x: Int, y: Int) {
  about scene.seen().has_break(axis, x, y)
  claim scene.seen().has_break(axis, x, y) == scene.sees_break(axis, x, y)
}

pub proof fn seen_has_diagonals(scene: Scene, direction: Direction, x: Int, y: Int) {
  about scene.seen().differs_diagonally(direction, x, y)
  claim scene.seen().differs_diagonally(direction, x, y)
    == scene.whole().differs_diagonally(direction, x, y)
}

// The band and the strip on each side of it are scanned in full.
pub proof fn near_tile_is_scanned(scene: Scene, strip: Int, word: Int) {
  require scene.first - 1 <= strip <= scene.end, 0 <= word < scene.words()
  claim scene.is_scanned(strip, word)
}

pub proof fn far_strip_is_empty(scene: Scene, strip: Int) {
  require strip < scene.highest() or strip >= scene.past_lowest()
  claim layers.is_empty(scene.seen(), strip)
}

// Whether two outlines have the same treads and risers at one position of a line. Here and below,
// the second starts at the column `offset` of the first.
pub spec fn agree_at(a: Outline, b: Outline, offset: Int, axis: Axis, line: Int, at: Int) -> Bool {
  (b_line, b_at) = (line - line_of(axis, offset, 0), at - position_of(axis, offset, 0))
  a.is_straight(axis, line, at) == b.is_straight(axis, b_line, b_at)
    and a.is_straight(axis, line + 1, at) == b.is_straight(axis, b_line + 1, b_at)
    and a.steps(axis, :falling, line, at) == b.steps(axis, :falling, b_line, b_at)
    and a.steps(axis, :rising, line, at) == b.steps(axis, :rising, b_line, b_at)
}

proof fn break_near_column_is_seen(scene: Scene, column: Int, x: Int, y: Int) {
  require scene.is_followed(column, y >> 3), scene.first - reach <= y >> 3 < scene.end + reach
  require 0 <= column < tile_width * scene.words(),
    column - spare_columns <= x <= column + spare_columns
  claim every axis: Axis {
    scene.seen().has_break(axis, x, y) == scene.whole().has_break(axis, x, y)
  }
}

pub proof fn followed_column_is_seen(scene: Scene, column: Int, y: Int) {
  require scene.is_followed(column, (y - 1) >> 3), scene.is_followed(column, y >> 3)
  require scene.first - reach <= (y - 1) >> 3,
    y >> 3 < scene.end + reach,
    0 <= column < tile_width * scene.words()
  claim agree_at(scene.whole(), scene.seen(), 0, :columns, column, y)
  claim carries_on(scene.whole(), :columns, column, y)
    == carries_on(scene.seen(), :columns, column, y)

  prove every x in column - 1..column + 3 {
    scene.whole().corner(:columns, x, y) == scene.seen().corner(:columns, x, y)
  } by {
    break_near_column_is_seen(scene, column, x, y)
    break_near_column_is_seen(scene, column, x, y - 1)
  }
}

// Each pixel of a band has the same weights in the scanned tiles as in the whole picture.
pub proof fn band_has_its_weights(scene: Scene, x: Int, y: Int, side: Int) {
  require 0 <= x < scene.picture.width, scene.first <= y >> 3 < scene.end, 0 <= side < 4
  claim scene.seen().side_weight(x, y, side) == scene.whole().side_weight(x, y, side)

  if side < 2 {
    row_is_seen(scene, x, y)
    same_weight(scene.whole(), scene.seen(), 0, :rows, y, x, side)
  } else {
    column_is_seen(scene, x, y)
    same_weight(scene.whole(), scene.seen(), 0, :columns, x, y, side - 2)
  }
}

// Whether a line's edges carry on all the way from a pixel to a corner.
spec fn is_joined(outline: Outline, axis: Axis, line: Int, position: Int, at: Int) -> Bool {
  every between in min(position, at) + 1..max(position + 1, at) {
    carries_on(outline, axis, line, between)
  }
}

// Whether two outlines agree wherever a pixel's edges lead, within a tread's length.
spec fn agree_around(
  a: Outline,
  b: Outline,
  offset: Int,
  axis: Axis,
  line: Int,
  position: Int,
) -> Bool {
  opaque

  every at in position + 1 - max_tread..position + 1 + max_tread {
    if is_joined(a, axis, line, position, at) { agree_at(a, b, offset, axis, line, at) }
  }
}

proof fn near_break_is_seen(scene: Scene, x: Int, y: Int) {
  require scene.first - 1 <= y >> 3 <= scene.end
  claim every axis: Axis {
    scene.seen().has_break(axis, x, y) == scene.whole().has_break(axis, x, y)
  }
}

proof fn row_is_seen(scene: Scene, x: Int, y: Int) {
  require 0 <= x < scene.picture.width, scene.first <= y >> 3 < scene.end
  claim agree_around(scene.whole(), scene.seen(), 0, :rows, y, x)

  prove every at in x + 1 - max_tread..x + 1 + max_tread {
    agree_at(scene.whole(), scene.seen(), 0, :rows, y, at)
  } by {
    prove every row in y - 1..y + 3 {
      scene.whole().corner(:rows, row, at) == scene.seen().corner(:rows, row, at)
    } by {
      near_break_is_seen(scene, at - 1, row)
    }
  }
}

proof fn column_is_seen(scene: Scene, x: Int, y: Int) {
  require 0 <= x < scene.picture.width, scene.first <= y >> 3 < scene.end
  claim agree_around(scene.whole(), scene.seen(), 0, :columns, x, y)

  prove every at in y + 1 - max_tread..y + 1 + max_tread {
    if is_joined(scene.whole(), :columns, x, y, at) {
      agree_at(scene.whole(), scene.seen(), 0, :columns, x, at)
    }
  } by {
    // A corner depends on the rows on both sides of it, which may be in two strips.
    joined_column_is_followed(scene, x, y, at, at >> 3)
    joined_column_is_followed(scene, x, y, at, (at - 1) >> 3)
    followed_column_is_seen(scene, x, at)
  }
}

proof fn joined_column_is_followed(scene: Scene, x: Int, y: Int, at: Int, strip: Int) {
  require scene.first <= y >> 3 < scene.end,
    is_joined(scene.whole(), :columns, x, y, at),
    (at - 1) >> 3 <= strip <= at >> 3
  claim scene.is_followed(x, strip)
}

proof fn same_weight(
  a: Outline,
  b: Outline,
  offset: Int,
  axis: Axis,
  line: Int,
  position: Int,
  edge: Int,
) {
  spec (lines, positions) = (line_of(axis, offset, 0), position_of(axis, offset, 0))

  require agree_around(a, b, offset, axis, line, position), 0 <= edge <= 1

  claim a.weight(axis, line, position, edge)
    == b.weight(axis, line - lines, position - positions, edge)

  // The pixel's tread has the same two ends, and each end gives it the same ramp.
  same_tread_after(a, b, offset, axis, line, position, edge, position, max_tread)
  same_tread_before(a, b, offset, axis, line, position, edge, position + 1, max_tread)
  same_ramp(a, b, offset, axis, line, position, edge, a.end_ahead(axis, line + edge, position))
  same_ramp(a, b, offset, axis, line, position, edge, a.end_behind(axis, line + edge, position))
}

proof fn same_ramp(
  a: Outline,
  b: Outline,
  offset: Int,
  axis: Axis,
  line: Int,
  position: Int,
  edge: Int,
  at: Int,
) {
  spec (lines, positions) = (line_of(axis, offset, 0), position_of(axis, offset, 0))

  require agree_around(a, b, offset, axis, line, position),
    0 <= edge <= 1,
    is_joined(a, axis, line, position, at)

  claim a.ramp(axis, line, at, position, edge)
    == b.ramp(axis, line - lines, at - positions, position - positions, edge)

  unfold a.ramp(axis, line, at, position, edge)
  unfold b.ramp(axis, line - lines, at - positions, position - positions, edge)
  is_before = position < at
  model.area_is_small(a.ramp_tread(axis, line, at, is_before, edge), model.distance(at, position))
  model.area_is_small(
    b.ramp_tread(axis, line - lines, at - positions, is_before, edge),
    model.distance(at, position),
  )
  if model.distance(at, position) >= max_ramp { return }

  prove agree_at(a, b, offset, axis, line, at) by {
    unfold agree_around(a, b, offset, axis, line, position)
  }

  if not a.is_riser(axis, line, at) { return }

  // The pixel's own tread matters in full, and its partner only for a ramp's length.
  same_tread_before(
    a,
    b,
    offset,
    axis,
    line,
    position,
    if is_before { edge } else { 1 - edge },
    at,
    if is_before { max_tread } else { max_ramp },
  )
  same_tread_after(
    a,
    b,
    offset,
    axis,
    line,
    position,
    if is_before { 1 - edge } else { edge },
    at,
    if is_before { max_ramp } else { max_tread },
  )
}

proof fn same_tread_after(
  a: Outline,
  b: Outline,
  offset: Int,
  axis: Axis,
  line: Int,
  position: Int,
  edge: Int,
  at: Int,
  limit: Int,
) {
  spec (lines, positions) = (line_of(axis, offset, 0), position_of(axis, offset, 0))

  require agree_around(a, b, offset, axis, line, position),
    0 <= edge <= 1,
    is_joined(a, axis, line, position, at + 1)
  require position - max_tread <= at, at + limit <= position + 1 + max_tread, limit <= max_tread

  claim min(a.tread_after(axis, line + edge, at), limit)
    == min(b.tread_after(axis, line - lines + edge, at - positions), limit)

  // Both treads get this far, so the outlines agree on whether it ends here.
  end = at + min(
    a.tread_after(axis, line + edge, at),
    b.tread_after(axis, line - lines + edge, at - positions),
  )
  if end < at + limit {
    prove is_joined(a, axis, line, position, end)
    prove agree_at(a, b, offset, axis, line, end) by {
      unfold agree_around(a, b, offset, axis, line, position)
    }
  }
}

proof fn same_tread_before(
  a: Outline,
  b: Outline,
  offset: Int,
  axis: Axis,
  line: Int,
  position: Int,
  edge: Int,
  at: Int,
  limit: Int,
) {
  spec (lines, positions) = (line_of(axis, offset, 0), position_of(axis, offset, 0))

  require agree_around(a, b, offset, axis, line, position),
    0 <= edge <= 1,
    is_joined(a, axis, line, position, at - 1)
  require position - max_tread <= at - limit, at <= position + 1 + max_tread, limit <= max_tread

  claim min(a.tread_before(axis, line + edge, at), limit)
    == min(b.tread_before(axis, line - lines + edge, at - positions), limit)

  // Both treads get this far, so the outlines agree on whether it ends here.
  end = at - min(
    a.tread_before(axis, line + edge, at),
    b.tread_before(axis, line - lines + edge, at - positions),
  )
  if end > at - limit {
    prove is_joined(a, axis, line, position, end)
    prove agree_at(a, b, offset, axis, line, end) by {
      unfold agree_around(a, b, offset, axis, line, position)
    }
  }
}
