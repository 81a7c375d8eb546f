// Why each long riser is visited once.
part of short_ramps

// Each is the x and the y of the pixel after a riser.
pub type Risers = SpecSet<(Int, Int)>

pub spec fn is_long_at(outline: Outline, axis: Axis, x: Int, y: Int) -> Bool {
  stairs.is_long(outline, axis, line_of(axis, x, y), position_of(axis, x, y))
}

spec fn Spot.has_long_risers(self, risers: Tile) -> Bool {
  every y in 0..tile_height {
    every x in 0..tile_width {
      has_pixel(risers, x, y) == stairs.is_long(@outline, @axis, @line(x, y), @position(x, y))
    }
  }
}

pub spec fn LongRisers.spot(self) -> Spot { @nearby.spot }

pub spec fn LongRisers.is_for(self, outline: Outline, axis: Axis, strip: Int) -> Bool {
  first = tile_height * (@searched - 8)
  @nearby.spot == Spot { outline, axis, strip, word: 0 }
    and @nearby.is_right(@words)
    and turns.is_near(strip)
    and @words == outline.width.ceil_div(tile_width)
    and @searched < @words + 8
    and @words <= 1 << 48
    and first <= @started <= first + 64
    and has_visited(@visited, @nearby.spot, @started, @columns)
    and (every bit in 0..@started - first { not has_bit(@rows, bit) })
    and every row in @started..first + 64 {
      is_row(row_of(@risers, @rows, row - first), @nearby.spot, row)
    }
}

spec fn row_of(risers: [Tile; 8], rows: u64, bit: Int) -> u64 {
  if has_bit(rows, bit) { risers[bit / 8][bit % 8] } else { 0 }
}

// Gets smaller with each step.
pub spec fn LongRisers.work_left(self) -> Int {
  ((@words + 8 - @searched) << 128) + (Int(@rows) << 64) + @columns
}

// Whether the risers of so many rows have been visited, except for some that are left in the last.
spec fn has_visited(visited: Risers, spot: Spot, rows: Int, left: u64) -> Bool {
  opaque

  (every column in 0..tile_width {
    if has_bit(left, column) {
      is_long_at(
        spot.outline,
        spot.axis,
        tile_width * ((rows - 1) >> 3) + column,
        tile_height * spot.strip + ((rows - 1) & 7),
      )
    }
  })
    and every y in tile_height * spot.strip..tile_height * (spot.strip + 1) {
      every x in 0..spot.outline.width {
        row = tile_height * (x >> 6) + (y & 7)
        visited.has((x, y))
          == (is_long_at(spot.outline, spot.axis, x, y)
            and row < rows
            and not (row == rows - 1 and has_bit(left, x & 63)))
      }
    }
}

// Whether these are the long risers in one of those rows.
spec fn is_row(risers: u64, spot: Spot, row: Int) -> Bool {
  opaque

  every x in tile_width * (row >> 3)..tile_width * ((row >> 3) + 1) {
    is_long_at(spot.outline, spot.axis, x, tile_height * spot.strip + (row & 7))
      == has_bit(risers, x & 63)
  }
}

proof fn chunk_has_rows(spot: Spot, words: Int, first: Int, risers: [Tile; 8], rows: u64) {
  require words == spot.outline.width.ceil_div(tile_width), first >= 0
  require every k in 0..min(words - first, 8) {
    Spot { ..spot, word: first + k }.has_long_risers(risers[k])
  }

  require every bit in 0..64 {
    has_bit(rows, bit) == (first + bit / 8 < words and risers[bit / 8][bit % 8] != 0)
  }

  claim every row in 8 * first..8 * first + 64 {
    is_row(row_of(risers, rows, row - 8 * first), spot, row)
  }
}

proof fn blank_rows_are_passed(visited: Risers, spot: Spot, rows: Int, next: Int) {
  require has_visited(visited, spot, rows, 0),
    rows <= next,
    every row in rows..next { is_row(0, spot, row) }
  claim has_visited(visited, spot, next, 0)
  decreases next - rows

  if rows < next {
    row_is_started(visited, spot, rows, 0)
    blank_rows_are_passed(visited, spot, rows + 1, next)
  }
}

proof fn row_is_started(visited: Risers, spot: Spot, row: Int, risers: u64) {
  require has_visited(visited, spot, row, 0), is_row(risers, spot, row)
  claim has_visited(visited, spot, row + 1, risers)
}

proof fn next_riser_is_new(visited: Risers, spot: Spot, rows: Int, left: u64, x: Int, y: Int) {
  require has_visited(visited, spot, rows, left), left != 0
  require x == tile_width * ((rows - 1) >> 3) + masks.first_set_bit(left),
    y == tile_height * spot.strip + ((rows - 1) & 7)
  claim is_long_at(spot.outline, spot.axis, x, y) and not visited.has((x, y))
  claim has_visited(visited.with_key((x, y)), spot, rows, masks.clear_first_set_bit(left))

  prove has_bit(left, masks.first_set_bit(left))
  prove every k in 0..64 {
    has_bit(masks.clear_first_set_bit(left), k)
      == (has_bit(left, k) and k != masks.first_set_bit(left))
  }
}

pub spec fn has_visited_all(visited: Risers, outline: Outline, axis: Axis, strip: Int) -> Bool {
  every y in tile_height * strip..tile_height * (strip + 1) {
    every x in 0..outline.width { visited.has((x, y)) == is_long_at(outline, axis, x, y) }
  }
}

spec fn runs_from(outline: Outline, axis: Axis, edge: Int, start: Int, length: Int) -> Bool {
  (length <= 0 or outline.is_straight(axis, edge, start))
    and (length <= 1 or outline.is_straight(axis, edge, start + 1))
    and (length <= 2 or outline.is_straight(axis, edge, start + 2))
}
