// Why each long riser is visited once.
part of short_ramps

// Each is the x and the y of the pixel after a riser.
pub type Risers = SpecSet<(Int, Int)>

pub inline fn no_risers() -> ProofOnly<Risers> {
  claim result == Risers()

  proof_only(Risers())
}

pub inline fn note(edit visited: ProofOnly<Risers>, x: Int, y: Int) {
  claim visited == (old visited).with_key((x, y))

  visited = proof_only(visited.with_key((x, y)))
}

inline fn note_in(edit visited: ProofOnly<Risers>, spot: ProofOnly<Spot>, x: Int, row: Int) {
  proved require turns.is_near(spot.strip), 0 <= row < tile_height
  claim visited == (old visited).with_key((x, tile_height * spot.strip + row))

  visited = proof_only(visited.with_key((x, tile_height * spot.strip + row)))
}

pub spec fn is_long_at(outline: Outline, axis: Axis, x: Int, y: Int) -> Bool {
  stairs.is_long(outline, axis, line_of(axis, x, y), position_of(axis, x, y))
}

spec fn Spot.has_long_risers(self, risers: Tile) -> Bool {
  every y in 0..tile_height {
    every x in 0..tile_width {
      has_pixel(risers, x, y) == stairs.is_long(@outline, @axis, @line(x, y), @position(x, y))
    }
  }
}

// Risers are visited a tile at a time, so the rows of a strip's tiles are numbered in that order.
// This says that so many of those rows are done, and so many columns of the next.
spec fn has_visited(visited: Risers, spot: Spot, rows: Int, columns: Int) -> Bool {
  opaque

  every y in tile_height * spot.strip..tile_height * (spot.strip + 1) {
    every x in 0..spot.outline.width {
      row = tile_height * (x >> 6) + (y & 7)
      visited.has((x, y))
        == (is_long_at(spot.outline, spot.axis, x, y)
          and (row < rows or (row == rows and x & 63 < columns)))
    }
  }
}

// Whether these are the long risers in one of those rows.
spec fn is_row(risers: u64, spot: Spot, row: Int) -> Bool {
  opaque

  every x in tile_width * (row >> 3)..tile_width * ((row >> 3) + 1) {
    is_long_at(spot.outline, spot.axis, x, tile_height * spot.strip + (row & 7))
      == has_bit(risers, x & 63)
  }
}

proof fn none_are_visited(visited: Risers, spot: Spot) {
  require visited == Risers()
  claim has_visited(visited, spot, 0, 0)

  unfold has_visited(visited, spot, 0, 0)
}

proof fn chunk_has_rows(spot: Spot, words: Int, first: Int, risers: [Tile; 8], rows: u64) {
  require words == spot.outline.width.ceil_div(tile_width), first >= 0
  require every k in 0..min(words - first, 8) {
    Spot { ..spot, word: first + k }.has_long_risers(risers[k])
  }

  require every bit in 0..64 {
    has_bit(rows, bit) == (first + bit / 8 < words and risers[bit / 8][bit % 8] != 0)
  }

  claim every bit in 0..64 {
    is_row(if has_bit(rows, bit) { risers[bit / 8][bit % 8] } else { 0 }, spot, 8 * first + bit)
  } by {
    (k, y) = (bit / 8, bit % 8)
    word = if has_bit(rows, bit) { risers[k][y] } else { 0 }
    prove every x in tile_width * (first + k)..tile_width * (first + k + 1) {
      is_long_at(spot.outline, spot.axis, x, tile_height * spot.strip + y) == has_bit(word, x & 63)
    } by {
      if first + k < words {
        tile = Spot { ..spot, word: first + k }
        prove has_pixel(risers[k], x & 63, y)
          == stairs.is_long(spot.outline, spot.axis, tile.line(x & 63, y), tile.position(x & 63, y))
      }
    }

    unfold is_row(word, spot, 8 * first + bit)
  }
}

proof fn blank_rows_are_passed(
  visited: Risers,
  spot: Spot,
  first: Int,
  rows: u64,
  done: Int,
  next: Int,
) {
  require has_visited(visited, spot, first + done, 0), 0 <= done <= next <= 64
  require every bit in done..next { not has_bit(rows, bit) and is_row(0, spot, first + bit) }
  claim has_visited(visited, spot, first + next, 0)
  decreases next - done

  if done < next {
    prove not has_bit(rows, done)
    row_is_finished(visited, spot, first + done, 0, 0)
    blank_rows_are_passed(visited, spot, first, rows, done + 1, next)
  }
}

proof fn next_riser_is_new(
  visited: Risers,
  spot: Spot,
  row: Int,
  risers: u64,
  done: Int,
  next: Int,
  x: Int,
  y: Int,
) {
  require has_visited(visited, spot, row, done),
    is_row(risers, spot, row),
    0 <= done <= next,
    has_bit(risers, next)
  require every column in done..next { not has_bit(risers, column) }
  require x == tile_width * (row >> 3) + next, y == tile_height * spot.strip + (row & 7)
  claim is_long_at(spot.outline, spot.axis, x, y) and not visited.has((x, y))
  claim has_visited(visited.with_key((x, y)), spot, row, next + 1)

  unfold is_row(risers, spot, row)
  unfold has_visited(visited, spot, row, done)
  unfold has_visited(visited.with_key((x, y)), spot, row, next + 1)
}

proof fn row_is_finished(visited: Risers, spot: Spot, row: Int, risers: u64, done: Int) {
  require has_visited(visited, spot, row, done), is_row(risers, spot, row)
  require every column in done..64 { not has_bit(risers, column) }
  claim has_visited(visited, spot, row + 1, 0)

  unfold is_row(risers, spot, row)
  unfold has_visited(visited, spot, row, done)
  unfold has_visited(visited, spot, row + 1, 0)
}

proof fn all_are_visited(visited: Risers, spot: Spot, rows: Int) {
  require has_visited(visited, spot, rows, 0),
    rows >= tile_height * spot.outline.width.ceil_div(tile_width)
  claim has_visited_all(visited, spot.outline, spot.axis, spot.strip)

  unfold has_visited(visited, spot, rows, 0)
}

pub spec fn has_visited_all(visited: Risers, outline: Outline, axis: Axis, strip: Int) -> Bool {
  every y in tile_height * strip..tile_height * (strip + 1) {
    every x in 0..outline.width { visited.has((x, y)) == is_long_at(outline, axis, x, y) }
  }
}

spec fn runs_from(outline: Outline, axis: Axis, edge: Int, start: Int, length: Int) -> Bool {
  (length <= 0 or outline.is_straight(axis, edge, start))
    and (length <= 1 or outline.is_straight(axis, edge, start + 1))
    and (length <= 2 or outline.is_straight(axis, edge, start + 2))
}

proof fn runs_are_treads(outline: Outline, axis: Axis, before: Int, after: Int, at: Int) {
  claim stairs.are_long(
    outline.tread_before(axis, before, at),
    outline.tread_after(axis, after, at),
  )
    == (runs_from(outline, axis, before, at - 3, 3)
      and runs_from(outline, axis, after, at + 1, 3)
      and (runs_from(outline, axis, before, at - 6, 3)
        or runs_from(outline, axis, after, at + 4, 3)))
}
