// Why the scanned tiles are enough to give a band its weights.
part of scene

pub proof fn seen_has_breaks(scene: Scene, axis: Axis, x: Int, y: Int) {
  about scene.seen().has_break(axis, x, y)
  claim scene.seen().has_break(axis, x, y) == scene.sees_break(axis, x, y)

  unfold scene.seen()
  unfold scene.seen().has_break(axis, x, y)
}

// The band and the strip on each side of it are scanned in full.
pub proof fn near_tile_is_scanned(scene: Scene, strip: Int, word: Int) {
  require scene.first - 1 <= strip <= scene.end, 0 <= word < scene.words()
  claim scene.is_scanned(strip, word)

  prove scene.is_followed(tile_width * word, strip)

  unfold scene.is_scanned(strip, word)
}

// Whether two outlines have the same treads and risers at one position of a line.
pub spec fn agree_at(a: Outline, b: Outline, axis: Axis, line: Int, at: Int) -> Bool {
  a.is_straight(axis, line, at) == b.is_straight(axis, line, at)
    and a.is_straight(axis, line + 1, at) == b.is_straight(axis, line + 1, at)
    and a.is_falling(axis, line, at) == b.is_falling(axis, line, at)
    and a.is_rising(axis, line, at) == b.is_rising(axis, line, at)
}

proof fn same_breaks_agree(a: Outline, b: Outline, axis: Axis, line: Int, at: Int) {
  require every other in line - 1..line + 3 {
    a.corner(axis, other, at) == b.corner(axis, other, at)
  }

  claim agree_at(a, b, axis, line, at)

  prove a.corner(axis, line - 1, at) == b.corner(axis, line - 1, at)
    and a.corner(axis, line, at) == b.corner(axis, line, at)
  prove a.corner(axis, line + 1, at) == b.corner(axis, line + 1, at)
    and a.corner(axis, line + 2, at) == b.corner(axis, line + 2, at)
}

proof fn break_near_column_is_seen(scene: Scene, column: Int, x: Int, y: Int) {
  require scene.is_followed(column, y >> 3), scene.first - reach <= y >> 3 < scene.end + reach
  require 0 <= column < tile_width * scene.words(),
    column - spare_columns <= x <= column + spare_columns
  claim every axis: Axis {
    scene.seen().has_break(axis, x, y) == scene.whole().has_break(axis, x, y)
  }

  unfold scene.is_scanned(y >> 3, x >> 6)
}

pub proof fn followed_column_is_seen(scene: Scene, column: Int, y: Int) {
  require scene.is_followed(column, (y - 1) >> 3), scene.is_followed(column, y >> 3)
  require scene.first - reach <= (y - 1) >> 3,
    y >> 3 < scene.end + reach,
    0 <= column < tile_width * scene.words()
  claim agree_at(scene.whole(), scene.seen(), :columns, column, y)

  prove every x in column - 1..column + 3 {
    scene.whole().corner(:columns, x, y) == scene.seen().corner(:columns, x, y)
  } by {
    break_near_column_is_seen(scene, column, x, y)
    break_near_column_is_seen(scene, column, x, y - 1)
    break_near_column_is_seen(scene, column, x - 1, y)
  }

  same_breaks_agree(scene.whole(), scene.seen(), :columns, column, y)
}
