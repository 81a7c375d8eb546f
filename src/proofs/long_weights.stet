// Why adding each long stair once completes a strip's weights.
part of weights

// One weight of the pixel at x, in one of the strip's rows.
pub spec fn StripWeights.weight(self, x: Int, row: Int, side: Int) -> Int {
  opaque

  claim 0 <= result < 256

  is_inside = 0 <= x >> 6 < @tiles.size and 0 <= row < tile_height and 0 <= side < 4
  if is_inside { weight_in(@tiles[x >> 6], x & 63, row, side) } else { 0 }
}

pub spec fn StripWeights.group(self, group: Int, row: Int) -> Weights {
  require 0 <= group < groups_per_word * @tiles.size, 0 <= row < tile_height

  @tiles[group >> 2][groups_per_word * row + (group & 3)]
}

proof fn weight_is_in_group(strip: StripWeights, x: Int, row: Int, side: Int) {
  require 0 <= x < tile_width * strip.tiles.size, 0 <= row < tile_height, 0 <= side < 4
  claim strip.weight(x, row, side) == strip.group(x >> 4, row)[4 * (x & 15) + side]
}

// These say what the weights of one axis are.
pub spec fn StripWeights.is_short(self, outline: Outline, strip: Int, axis: Axis) -> Bool {
  opaque

  every row in 0..tile_height {
    every x in 0..tile_width * @words {
      every side in 0..4 {
        if axis_of(side) == axis {
          @weight(x, row, side) == short_side(outline, x, tile_height * strip + row, side)
        }
      }
    }
  }
}

pub spec fn StripWeights.is_whole(self, outline: Outline, strip: Int, axis: Axis) -> Bool {
  opaque

  every row in 0..tile_height {
    every x in 0..tile_width * @words {
      every side in 0..4 {
        if axis_of(side) == axis {
          @weight(x, row, side) == outline.side_weight(x, tile_height * strip + row, side)
        }
      }
    }
  }
}

// The other axis's weights stay as they were at the start.
spec fn StripWeights.is_gathering(
  self,
  start: StripWeights,
  outline: Outline,
  strip: Int,
  axis: Axis,
  visited: Risers,
) -> Bool {
  @has_width(outline.width)
    and start.is_light()
    and @has_gathered(start, outline, strip, axis, visited)
}

spec fn StripWeights.has_gathered(
  self,
  start: StripWeights,
  outline: Outline,
  strip: Int,
  axis: Axis,
  visited: Risers,
) -> Bool {
  opaque

  @words == start.words and every row in 0..tile_height {
    every x in 0..tile_width * @words {
      every side in 0..4 {
        @weight(x, row, side)
          == if axis_of(side) == axis {
            gathered(outline, visited, x, tile_height * strip + row, side)
          } else {
            start.weight(x, row, side)
          }
      }
    }
  }
}

// A pixel's weight from its short ramps, and from those long risers that have been visited.
spec fn gathered(outline: Outline, visited: Risers, x: Int, y: Int, side: Int) -> Int {
  opaque

  axis = axis_of(side)
  (edge, position) = (line_of(axis, x, y) + side % 2, position_of(axis, x, y))
  short_side(outline, x, y, side)
    + if_visited(outline, visited, x, y, side, outline.end_ahead(axis, edge, position))
    + if_visited(outline, visited, x, y, side, outline.end_behind(axis, edge, position))
}

spec fn if_visited(outline: Outline, visited: Risers, x: Int, y: Int, side: Int, at: Int) -> Int {
  if visited.has(if side < 2 { (at, y) } else { (x, at) }) {
    long_side(outline, x, y, side, at)
  } else {
    0
  }
}

spec fn long_side(outline: Outline, x: Int, y: Int, side: Int, at: Int) -> Int {
  axis = axis_of(side)
  long_ramp(outline, axis, line_of(axis, x, y), at, position_of(axis, x, y), side % 2)
}

spec fn StripWeights.is_light(self) -> Bool {
  opaque

  every row in 0..tile_height {
    every x in 0..tile_width * @words {
      every side in 0..4 { @weight(x, row, side) < 128 }
    }
  }
}

// Whether a stair has been added to one line. Rows count from the top of the strip.
spec fn StripWeights.adds(self, before: StripWeights, stair: Stair, axis: Axis, line: Int) -> Bool {
  opaque

  claim if result { @words == before.words }

  @words == before.words and every row in 0..tile_height {
    every x in 0..tile_width * @words {
      every side in 0..4 {
        @weight(x, row, side)
          == before.weight(x, row, side)
            + if line_of(axis, x, row) == line {
              weight_from(stair, axis, position_of(axis, x, row), side)
            } else {
              0
            }
      }
    }
  }
}

proof fn strip_is_short(weights: StripWeights, outline: Outline, strip: Int) {
  require every word in 0..weights.words { are_short(weights.tiles[word], outline, strip, word) }

  claim weights.is_short(outline, strip, :rows) and weights.is_short(outline, strip, :columns)
}

proof fn touching_keeps_tidy(strip: StripWeights, before: StripWeights) {
  require before.is_tidy(), strip.tiles.size == before.tiles.size
  require every row in 0..tile_height {
    every group in 0..groups_per_word * strip.tiles.size {
      is_touched(strip.touched, group, row)
        or (not is_touched(before.touched, group, row)
          and strip.group(group, row) == before.group(group, row))
    }
  }

  claim strip.is_tidy()
}

// However many risers have been visited, a weight is no more than it will end up.
proof fn gathered_is_light(outline: Outline, visited: Risers, x: Int, y: Int, side: Int) {
  require 0 <= side < 4
  claim 0
    <= short_side(outline, x, y, side)
    <= gathered(outline, visited, x, y, side)
    <= outline.side_weight(x, y, side)
    < 128
}

proof fn gathering_starts(
  weights: StripWeights,
  outline: Outline,
  strip: Int,
  axis: Axis,
  visited: Risers,
) {
  require weights.has_width(outline.width),
    identical(visited, Risers()),
    weights.is_short(outline, strip, :columns)
  require if axis is :rows {
    weights.is_short(outline, strip, :rows)
  } else {
    weights.is_whole(outline, strip, :rows)
  }

  claim weights.is_gathering(weights, outline, strip, axis, visited)

  prove every row in 0..tile_height {
    every x in 0..tile_width * weights.words {
      every side in 0..4 {
        weights.weight(x, row, side) < 128
          and (axis_of(side) != axis
            or weights.weight(x, row, side)
              == gathered(outline, visited, x, tile_height * strip + row, side))
      }
    }
  } by {
    gathered_is_light(outline, visited, x, tile_height * strip + row, side)
  }
}

proof fn gathering_is_light(
  weights: StripWeights,
  start: StripWeights,
  outline: Outline,
  strip: Int,
  axis: Axis,
  visited: Risers,
) {
  require weights.is_gathering(start, outline, strip, axis, visited)
  claim weights.is_light()

  prove every row in 0..tile_height {
    every x in 0..tile_width * weights.words {
      every side in 0..4 { weights.weight(x, row, side) < 128 }
    }
  } by {
    gathered_is_light(outline, visited, x, tile_height * strip + row, side)
  }
}

// A set of risers only holds numbers that fit in 64 bits.
spec fn is_int(n: Int) -> Bool { Int.min_value() <= n <= Int.max_value() }

proof fn visit_adds_ramp(
  outline: Outline,
  visited: Risers,
  axis: Axis,
  riser_x: Int,
  riser_y: Int,
  x: Int,
  y: Int,
  side: Int,
) {
  require is_int(riser_x), is_int(riser_y)
  require not visited.has((riser_x, riser_y)), 0 <= side < 4, axis_of(side) == axis

  spec at = position_of(axis, riser_x, riser_y)
  claim gathered(outline, visited.with_key((riser_x, riser_y)), x, y, side)
    == gathered(outline, visited, x, y, side)
      + if line_of(axis, x, y) == line_of(axis, riser_x, riser_y) {
        long_side(outline, x, y, side, at)
      } else {
        0
      }

  long_ramps.long_ramp_is_from_an_end(
    outline,
    axis,
    line_of(axis, x, y),
    at,
    position_of(axis, x, y),
    side % 2,
  )
}

// A weight is whole once the risers that give it anything have been visited.
proof fn gathered_is_whole(outline: Outline, visited: Risers, x: Int, y: Int, side: Int) {
  spec axis = axis_of(side)
  spec (line, position) = (line_of(axis, x, y), position_of(axis, x, y))

  require 0 <= side < 4
  require every at in position - 64..position + 65 {
    if stairs.is_long(outline, axis, line, at)
        and stairs.start_of(outline, axis, line, at)
          <= position
          < stairs.end_of(outline, axis, line, at) {
      visited.has(if side < 2 { (at, y) } else { (x, at) })
    }
  }

  claim gathered(outline, visited, x, y, side) == outline.side_weight(x, y, side)

  long_ramps.long_ramp_is_from_an_end(
    outline,
    axis,
    line,
    outline.end_ahead(axis, line + side % 2, position),
    position,
    side % 2,
  )
  long_ramps.long_ramp_is_from_an_end(
    outline,
    axis,
    line,
    outline.end_behind(axis, line + side % 2, position),
    position,
    side % 2,
  )
}

proof fn row_stair_is_gathered(
  weights: StripWeights,
  before: StripWeights,
  start: StripWeights,
  outline: Outline,
  strip: Int,
  visited: Risers,
  stair: Stair,
  row: Int,
) {
  spec y = tile_height * strip + row

  require before.has_gathered(start, outline, strip, :rows, visited),
    weights.adds(before, stair, :rows, row)
  require stair.is_at(outline, :rows, y, stair.at),
    not visited.has((stair.at, y)),
    turns.is_near(strip),
    0 <= row < tile_height

  claim weights.has_gathered(start, outline, strip, :rows, visited.with_key((stair.at, y)))

  after = visited.with_key((stair.at, y))
  prove every other in 0..tile_height {
    every x in 0..tile_width * weights.words {
      every side in 0..4 {
        weights.weight(x, other, side)
          == if side < 2 {
            gathered(outline, after, x, tile_height * strip + other, side)
          } else {
            start.weight(x, other, side)
          }
      }
    }
  } by {
    if side < 2 {
      visit_adds_ramp(outline, visited, :rows, stair.at, y, x, tile_height * strip + other, side)
      long_ramps.stair_has_ramps(stair, outline, :rows, y, stair.at, x, side)
    }
  }
}

proof fn rows_are_gathered(
  weights: StripWeights,
  start: StripWeights,
  outline: Outline,
  strip: Int,
  visited: Risers,
) {
  require weights.has_gathered(start, outline, strip, :rows, visited),
    start.is_short(outline, strip, :columns)
  require short_ramps.has_visited_all(visited, outline, :rows, strip)
  claim weights.is_whole(outline, strip, :rows) and weights.is_short(outline, strip, :columns)

  prove every row in 0..tile_height {
    every x in 0..tile_width * weights.words {
      every side in 0..2 {
        weights.weight(x, row, side) == outline.side_weight(x, tile_height * strip + row, side)
      }
    }
  } by {
    gathered_is_whole(outline, visited, x, tile_height * strip + row, side)
  }
}

spec fn adds_to_pixel(weights: Weights, before: Weights, pixel: Int, added: u32) -> Bool {
  opaque

  require 0 <= pixel < group_size

  fits = every side in 0..4 { before[4 * pixel + side] + channel(added, side) < 256 }
  not fits or every k in 0..64 {
    weights[k] == before[k] + if k / 4 == pixel { channel(added, k % 4) } else { 0 }
  }
}

proof fn column_is_added(
  weights: StripWeights,
  before: StripWeights,
  stair: Stair,
  x: Int,
  added: Group,
) {
  require before.is_tidy(),
    before.is_light(),
    0 <= x < tile_width * before.words,
    weights.words == before.words,
    weights.tiles.size == before.tiles.size
  require every row in 0..tile_height {
    every side in 0..4 {
      channel(added[row], side) == weight_from(stair, :columns, row, side)
    }
  }

  require every row in 0..tile_height {
    every group in 0..groups_per_word * weights.tiles.size {
      if group == x >> 4 {
        adds_to_pixel(weights.group(group, row), before.group(group, row), x & 15, added[row])
      } else {
        weights.group(group, row) == before.group(group, row)
      }
    }
  }

  require every row in 0..tile_height {
    every group in 0..groups_per_word * weights.tiles.size {
      is_touched(weights.touched, group, row)
        == (is_touched(before.touched, group, row) or (group == x >> 4 and added[row] != 0))
    }
  }

  claim weights.is_tidy() and weights.adds(before, stair, :columns, x)

  prove every row in 0..tile_height {
    every k in 0..64 {
      weights.group(x >> 4, row)[k]
        == before.group(x >> 4, row)[k]
          + if k / 4 == x & 15 { channel(added[row], k % 4) } else { 0 }
    }
  } by {
    prove every side in 0..4 {
      before.group(x >> 4, row)[4 * (x & 15) + side] + channel(added[row], side) < 256
    } by {
      weight_is_in_group(before, x, row, side)
    }
  }

  touching_keeps_tidy(weights, before)
  prove every row in 0..tile_height {
    every u in 0..tile_width * weights.words {
      every side in 0..4 {
        weights.weight(u, row, side)
          == before.weight(u, row, side)
            + if u == x { weight_from(stair, :columns, row, side) } else { 0 }
      }
    }
  }
}

proof fn column_stair_is_gathered(
  weights: StripWeights,
  before: StripWeights,
  start: StripWeights,
  outline: Outline,
  strip: Int,
  visited: Risers,
  stair: Stair,
  x: Int,
) {
  spec y = tile_height * strip + stair.at

  require before.has_gathered(start, outline, strip, :columns, visited),
    weights.adds(before, stair, :columns, x)
  require stair.starts_right(outline, :columns, x, y),
    stair.at >= tile_height or stair.is_at(outline, :columns, x, y)
  require is_int(x), not visited.has((x, y)), turns.is_near(strip), -32 <= stair.at <= 48

  claim weights.has_gathered(start, outline, strip, :columns, visited.with_key((x, y)))

  after = visited.with_key((x, y))
  prove every row in 0..tile_height {
    every u in 0..tile_width * weights.words {
      every side in 0..4 {
        weights.weight(u, row, side)
          == if side >= 2 {
            gathered(outline, after, u, tile_height * strip + row, side)
          } else {
            start.weight(u, row, side)
          }
      }
    }
  } by {
    if side >= 2 {
      visit_adds_ramp(outline, visited, :columns, x, y, u, tile_height * strip + row, side)
      long_ramps.stair_has_ramps(stair, outline, :columns, x, y, tile_height * strip + row, side)
    }
  }
}

proof fn columns_are_gathered(
  weights: StripWeights,
  start: StripWeights,
  outline: Outline,
  strip: Int,
  visited: Risers,
  first: Int,
  end: Int,
) {
  require weights.has_gathered(start, outline, strip, :columns, visited),
    start.is_whole(outline, strip, :rows)
  require has_met_all(visited, outline, strip, first, end)
  require first <= max(strip - lead, 0),
    end >= min(strip + lead + 1, outline.height.ceil_div(tile_height))
  claim weights.is_whole(outline, strip, :rows) and weights.is_whole(outline, strip, :columns)

  prove every row in 0..tile_height {
    every x in 0..tile_width * weights.words {
      every side in 2..4 {
        weights.weight(x, row, side) == outline.side_weight(x, tile_height * strip + row, side)
      }
    }
  } by {
    gathered_is_whole(outline, visited, x, tile_height * strip + row, side)
  }
}
