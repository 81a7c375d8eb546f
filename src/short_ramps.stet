// Finds the ramps of short treads, for a whole tile at once. Nearly all treads are short, and so
// they're never measured one by one.
//
// Short ramps have so few weights that a code of four bits can name each. Every bit of the code has
// a tile of its own, and is worked out by bit operations.
part proofs/short_ramps, proofs/long_risers

import masks
import ./areas
import ./bitmap
import ./direction { Direction }
import ./layers { Layer }
import ./model { Outline }
import ./stairs
import ./tile {
  Axis, Patch, Tile, blank, both, each_row, either, has_pixel, is_blank, line_of, position_of,
  rows_in, tile_height, tile_width,
}
import ./turns { Edges }

pub const max_short = 6
const max_short_ramp = max_short / 2

pub type Codes = [Tile; 4]

// The code of each pixel of a ramp, by its tread. Those of one distance differ in few bits from one
// tread to the next, since each difference costs an operation.
const code_of: [[u8; max_short_ramp]; max_short + 2] = [
  [0, 0, 0],
  [1, 0, 0],
  [5, 0, 0],
  [4, 2, 0],
  [6, 9, 0],
  [14, 13, 3],
  [12, 5, 7],
  [0, 0, 0],  // Any longer tread
]

// Ramps from both ends of an odd tread meet at its middle pixel. Their tips have the codes 1 to 3,
// and the last bit doubles the weight of those.
const doubling_bit = 3

pub const weight_of: [u8; 16] = tabulate()

fn tabulate() -> [u8; 16] {
  var weights = [u8(0); 16]
  for tread in 1..=max_short {
    for distance in 0..areas.ramp_size(tread) {
      weights[code_of[tread][distance]] = areas.weight(tread, distance)
    }
  }

  for tip in 1..=3 { weights[tip + (1 << doubling_bit)] = 2 * weights[tip] }
  weights
}

// The edges of one axis, in a tile and around it.
pub data Nearby { straight: Patch, falling: Patch, rising: Patch, spot: ProofOnly<Spot> }

internal inline fn Nearby.new(edges: Edges, axis: Axis, strip: Int, words: Size) -> Nearby {
  proved require has_neighbors(edges, axis, strip),
    words == edges.outline.width.ceil_div(tile_width)
  claim result.spot == Spot { outline: edges.outline, axis, strip, word: 0 }
    and result.is_right(words)

  nearby = Nearby {
    straight: edges.straight.around(strip, words),
    falling: edges.falling.around(strip, words),
    rising: edges.rising.around(strip, words),
    spot: proof_only(Spot { outline: edges.outline, axis, strip, word: 0 }),
  }

  proof {
    bitmap.patch_has_layer(
      edges.straight,
      edges.layer(axis, :straight),
      nearby.straight,
      strip,
      top_for(axis),
      2 * tile_height,
    )
    bitmap.patch_has_layer(
      edges.falling,
      edges.layer(axis, :risers(:falling)),
      nearby.falling,
      strip,
      top_for(axis),
      2 * tile_height,
    )
    bitmap.patch_has_layer(
      edges.rising,
      edges.layer(axis, :risers(:rising)),
      nearby.rising,
      strip,
      top_for(axis),
      2 * tile_height,
    )
  }

  nearby
}

internal inline fn Nearby.at(self, word: Int) -> Nearby {
  proved require @spot.word == 0,
    @is_right(@straight.own.size - 2),
    0 <= word < @straight.own.size - 2
  claim result.spot == Spot { ..@spot, word } and result.is_right(1)

  Nearby {
    straight: @straight.at(word),
    falling: @falling.at(word),
    rising: @rising.at(word),
    spot: proof_only(Spot { ..@spot, word }),
  }
}

// Returns the pixels that have a straight corner on one edge of their line, some positions along.
inline fn Nearby.straight_at(self, axis: Axis, edge: Int, offset: Int) -> Tile {
  proved require @is_one_tile(axis), 0 <= edge <= 1, -tile_height <= offset <= tile_height
  claim every y in 0..tile_height {
    every x in 0..tile_width {
      has_pixel(result, x, y)
        == @spot.outline.is_straight(axis, @spot.line(x, y) + edge, @spot.position(x, y) + offset)
    }
  }

  @straight.look(axis, edge, offset)
}

// Returns the pixels that have a riser that goes in one direction, some positions along.
inline fn Nearby.risers_at(self, axis: Axis, direction: Direction, offset: Int) -> Tile {
  proved require @is_one_tile(axis), -tile_height <= offset <= tile_height
  claim every y in 0..tile_height {
    every x in 0..tile_width {
      has_pixel(result, x, y)
        == @spot.outline.steps(axis, direction, @spot.line(x, y), @spot.position(x, y) + offset)
    }
  }

  proof {
    unfold @spot.layer(:risers(:falling))
      .is_in_patch(@falling, @spot.strip, @spot.word, top_for(axis), 2 * tile_height)
    unfold @spot.layer(:risers(:rising))
      .is_in_patch(@rising, @spot.strip, @spot.word, top_for(axis), 2 * tile_height)
  }

  match direction {
    :falling => @falling.look(axis, 0, offset)
    :rising => @rising.look(axis, 0, offset)
  }
}

// Returns a tile that's blank only if no riser is close enough for a short ramp to reach the tile.
internal inline fn Nearby.risers_in_reach(self, axis: Axis) -> Tile {
  proved require @is_one_tile(axis)
  claim if result == blank { @spot.has_no_short_ramps() }

  (first, last) = (1 - max_short_ramp, max_short_ramp)
  found = either(
    either(@risers_at(axis, :falling, first), @risers_at(axis, :falling, last)),
    either(@risers_at(axis, :rising, first), @risers_at(axis, :rising, last)),
  )

  proof no_risers_no_ramps(@spot, found)
  found
}

// Returns how much each pixel takes from the line before its own if `edge` is 0, or from the line
// after if it's 1.
internal inline fn Nearby.codes(self, axis: Axis, edge: Int) -> Codes {
  proved require @is_one_tile(axis), 0 <= edge <= 1
  claim every y in 0..tile_height {
    every x in 0..tile_width {
      weight_of[code_at(result, x, y)] == @spot.short_weight(x, y, edge)
    }
  }

  ahead = @codes_toward(axis, edge, is_forward: true)
  behind = @codes_toward(axis, edge, is_forward: false)
  codes = combine(ahead, behind)
  prove every y in 0..tile_height {
    every x in 0..tile_width {
      weight_of[code_at(codes, x, y)] == @spot.short_weight(x, y, edge)
    }
  } by {
    codes_name_weight(@spot.outline, axis, @spot.line(x, y), @spot.position(x, y), edge)
  }

  codes
}

inline fn combine(ahead: Codes, behind: Codes) -> Codes {
  claim every y in 0..tile_height {
    every x in 0..tile_width {
      code_at(result, x, y) == combined(code_at(ahead, x, y), code_at(behind, x, y))
    }
  }

  meeting = either(both(ahead[0], behind[0]), both(ahead[1], behind[1]))
  codes = [
    either(ahead[0], behind[0]),
    either(ahead[1], behind[1]),
    either(ahead[2], behind[2]),
    either(either(ahead[3], behind[3]), meeting),
  ]
  prove every y in 0..tile_height {
    every x in 0..tile_width {
      code_at(codes, x, y) == combined(code_at(ahead, x, y), code_at(behind, x, y))
    }
  } by {
    prove every bit in 0..3 {
      has_pixel(codes[bit], x, y) == (has_pixel(ahead[bit], x, y) or has_pixel(behind[bit], x, y))
    }

    prove has_pixel(codes[3], x, y)
      == (has_pixel(ahead[3], x, y)
        or has_pixel(behind[3], x, y)
        or (has_pixel(ahead[0], x, y) and has_pixel(behind[0], x, y))
        or (has_pixel(ahead[1], x, y) and has_pixel(behind[1], x, y)))
    code_has_bits(ahead, x, y)
    code_has_bits(behind, x, y)
    code_has_bits(codes, x, y)
    has_combined_bits(code_at(codes, x, y), code_at(ahead, x, y), code_at(behind, x, y))
  }

  codes
}

// Returns the codes of the ramps whose risers are in one direction from their pixels.
inline fn Nearby.codes_toward(self, axis: Axis, edge: Int, is_forward: Bool) -> Codes {
  proved require @is_one_tile(axis), 0 <= edge <= 1
  claim every y in 0..tile_height {
    every x in 0..tile_width {
      code_at(result, x, y) == code_toward(
        @spot.outline,
        axis,
        @spot.line(x, y),
        @spot.position(x, y),
        edge,
        is_forward,
        max_short_ramp,
      )
    }
  }

  var codes = [blank; 4]
  for distance in 0..max_short_ramp {
    invariant every y in 0..tile_height {
      every x in 0..tile_width {
        code_at(codes, x, y) == code_toward(
          @spot.outline,
          axis,
          @spot.line(x, y),
          @spot.position(x, y),
          edge,
          is_forward,
          distance,
        )
      }
    }

    @add_codes(edit codes, axis, edge, is_forward, distance)
  }

  codes
}

// Adds the codes of the pixels that are so far from a riser, by exclusive or.
inline fn Nearby.add_codes(
  self,
  edit codes: Codes,
  axis: Axis,
  edge: Int,
  is_forward: Bool,
  distance: Int,
) {
  proved require @is_one_tile(axis), 0 <= edge <= 1, 0 <= distance < max_short_ramp
  claim every y in 0..tile_height {
    every x in 0..tile_width {
      code_at(codes, x, y)
        == code_at(old codes, x, y)
          ^ code_of[@spot.tread(x, y, edge, is_forward, distance)][distance]
    }
  }

  direction: Direction = if is_forward == (edge == 0) { :falling } else { :rising }

  // These are the pixels whose tread counts as at least `tread`.
  var pixels = @risers_at(axis, direction, corner(distance + 1, is_forward))
  for tread in 1..max_short + 2 {
    invariant every y in 0..tile_height {
      every x in 0..tile_width {
        has_pixel(pixels, x, y)
          == (@spot.tread(x, y, edge, is_forward, distance) >= max(tread - 1, 1))
      }
    }

    invariant every y in 0..tile_height {
      every x in 0..tile_width {
        code_at(codes, x, y)
          == code_at(old codes, x, y)
            ^ code_of[min(@spot.tread(x, y, edge, is_forward, distance), tread - 1)][distance]
      }
    }

    if tread > 1 {
      pixels = @reaching(pixels, axis, edge, is_forward, distance, tread)
    }

    flip(edit codes, pixels, code_of[tread][distance] ^ code_of[tread - 1][distance])
    prove every y in 0..tile_height {
      every x in 0..tile_width {
        code_at(codes, x, y)
          == code_at(old codes, x, y)
            ^ code_of[min(@spot.tread(x, y, edge, is_forward, distance), tread)][distance]
      }
    } by {
      change_replaces(
        code_at(old codes, x, y),
        code_of[tread - 1][distance],
        code_of[tread][distance],
      )
    }
  }
}

// Takes the pixels whose tread counts as at least one less than `tread`, and keeps those where it
// counts as that much.
inline fn Nearby.reaching(
  self,
  pixels: Tile,
  axis: Axis,
  edge: Int,
  is_forward: Bool,
  distance: Int,
  tread: Int,
) -> Tile {
  proved require @is_one_tile(axis),
    0 <= edge <= 1,
    0 <= distance < max_short_ramp,
    2 <= tread <= max_short + 1
  proved require every y in 0..tile_height {
    every x in 0..tile_width {
      has_pixel(pixels, x, y) == (@spot.tread(x, y, edge, is_forward, distance) >= tread - 1)
    }
  }

  claim every y in 0..tile_height {
    every x in 0..tile_width {
      has_pixel(result, x, y) == (@spot.tread(x, y, edge, is_forward, distance) >= tread)
    }
  } by {
    tread_grows(
      @spot.outline,
      axis,
      @spot.line(x, y),
      @spot.position(x, y),
      edge,
      is_forward,
      distance,
      tread,
    )
  }

  kept = both(pixels, @straight_at(axis, edge, corner(distance + 2 - tread, is_forward)))
  if tread % 2 == 0 { return kept }

  // A tread counts as no more than twice its partner.
  both(kept, @straight_at(axis, 1 - edge, corner(distance + 1 + tread / 2, is_forward)))
}

// Flips some bits of these pixels' codes.
inline fn flip(edit codes: Codes, pixels: Tile, change: u8) {
  proved require change < 16
  claim every y in 0..tile_height {
    every x in 0..tile_width {
      code_at(codes, x, y)
        == if has_pixel(pixels, x, y) {
          code_at(old codes, x, y) ^ change
        } else {
          code_at(old codes, x, y)
        }
    }
  }

  for bit in 0..4 {
    invariant every k in 0..4 {
      every y in 0..tile_height {
        codes[k][y]
          == if k < bit and has_bit(change, k) {
            (old codes)[k][y] ^ pixels[y]
          } else {
            (old codes)[k][y]
          }
      }
    }

    if (change >> bit) & 1 == 1 { codes[bit] = each_row(y => codes[bit][y] ^ pixels[y]) }
  }
}

// Returns the position of a corner that's so many steps from the far side of a pixel.
inline fn corner(steps: Int, is_forward: Bool) -> Int {
  if is_forward { steps } else { 1 - steps }
}

// Goes through the risers in a strip that have a tread which counts as long. The codes leave that
// tread out.
//
// They're rare, so a branch for each tile would often be mispredicted. So they're found for 8 tiles
// at a time, and the rows of a strip's tiles are numbered from the first tile's top row on.
pub type LongRisers {
  nearby: Nearby,
  words: Size,
  searched: Size = 0,              // The number of tiles, rounded up to 8
  risers: [Tile; 8] = [blank; 8],  // Those of the last 8 tiles
  rows: u64 = 0,                   // A bit for each of their rows that's still to come, and has any
  started: Int = 0,                // The number of rows up to the current one
  columns: u64 = 0,                // The risers that are left in the current row
  pub readonly visited: ProofOnly<Risers> = proof_only(Risers()),
}

internal inline fn LongRisers.new(edges: Edges, axis: Axis, strip: Int) -> LongRisers {
  proved require has_neighbors(edges, axis, strip)
  claim result.is_for(edges.outline, axis, strip) and identical(result.visited, Risers())

  words = edges.straight.words()
  found = LongRisers { nearby: Nearby(edges, axis, strip, words), words }
  found
}

// Returns the next riser's x and its row in the strip.
internal inline fn LongRisers.next(edit self, axis: Axis) -> (Int, Int)? {
  spec spot = (old self).spot()
  proved require @is_for(spot.outline, axis, spot.strip)
  claim @is_for(spot.outline, axis, spot.strip)
  claim if result is some((x, row)) {
    y = tile_height * spot.strip + row
    0 <= row < tile_height
      and is_long_at(spot.outline, axis, x, y)
      and not (old @visited).has((x, y))
      and identical(@visited, (old @visited).with_key((x, y)))
      and 0 <= @work_left() < (old self).work_left()
  } else {
    identical(@visited, old @visited) and has_visited_all(@visited, spot.outline, axis, spot.strip)
  }

  while @columns == 0 {
    invariant @work_left() <= (old self).work_left()
    decreases @work_left()

    if @rows != 0 {
      @start_row()
    } else if @searched < @words {
      @search(axis)
    } else {
      proof blank_rows_are_passed(@visited, spot, @started, tile_height * @searched)
      return none
    }
  }

  (word, row) = ((@started - 1) >> 3, (@started - 1) & 7)
  x = tile_width * word + masks.first_set_bit(@columns)
  proof next_riser_is_new(@visited, spot, @started, @columns, x, tile_height * spot.strip + row)
  @visited = proof_only(@visited.with_key((x, tile_height * spot.strip + row)))
  @columns = masks.clear_first_set_bit(@columns)
  (x, row)
}

inline fn LongRisers.start_row(edit self) {
  spec spot = (old self).spot()
  proved require @is_for(spot.outline, spot.axis, spot.strip), @columns == 0, @rows != 0
  claim @is_for(spot.outline, spot.axis, spot.strip) and identical(@visited, old @visited)
  claim @work_left() < (old self).work_left()

  bit = masks.first_set_bit(@rows)
  row = tile_height * (@searched - 8) + bit
  proof blank_rows_are_passed(@visited, spot, @started, row)
  @columns = @risers[bit / tile_height][bit % tile_height]
  proof row_is_started(@visited, spot, row, @columns)
  @started = row + 1
  @rows = masks.clear_first_set_bit(@rows)
}

inline fn LongRisers.search(edit self, axis: Axis) {
  spec spot = (old self).spot()
  proved require @is_for(spot.outline, axis, spot.strip),
    @columns == 0,
    @rows == 0,
    @searched < @words
  claim @is_for(spot.outline, axis, spot.strip) and identical(@visited, old @visited)
  claim @work_left() < (old self).work_left()

  proof blank_rows_are_passed(@visited, spot, @started, tile_height * @searched)
  @started = tile_height * @searched
  @rows = @nearby.long_risers_from(axis, @searched, @words, edit @risers)
  proof chunk_has_rows(spot, @words, @searched, @risers, @rows)
  @searched += 8
}

// Finds the long risers of up to 8 tiles, and returns a bit for each of their rows that has any.
inline fn Nearby.long_risers_from(
  self,
  axis: Axis,
  first: Size,
  words: Size,
  edit risers: [Tile; 8],
) -> u64 {
  proved require @is_right(words), @spot.axis == axis, @spot.word == 0, first < words
  claim every k in 0..min(words - first, 8) {
    Spot { ..@spot, word: first + k }.has_long_risers(risers[k])
  }

  claim every bit in 0..64 {
    has_bit(result, bit) == (first + bit / 8 < words and risers[bit / 8][bit % 8] != 0)
  }

  var rows: u64 = 0
  for k in 0..min(words - first, 8) {
    invariant every bit in 0..64 {
      has_bit(rows, bit) == (bit / 8 < k and risers[bit / 8][bit % 8] != 0)
    }

    found = @at(first + k).long_risers(axis)
    risers[k] = found
    rows |= u64(rows_in(found)) << (tile_height * k)
  }

  rows
}

inline fn Nearby.long_risers(self, axis: Axis) -> Tile {
  proved require @is_one_tile(axis)
  claim @spot.has_long_risers(result)

  (falling, rising) = (@risers_at(axis, :falling, 0), @risers_at(axis, :rising, 0))
  found = if is_blank(either(falling, rising)) {
    blank
  } else {
    either(
      both(falling, @has_long_tread(axis, :falling)),
      both(rising, @has_long_tread(axis, :rising)),
    )
  }

  prove every y in 0..tile_height {
    every x in 0..tile_width {
      has_pixel(found, x, y)
        == stairs.is_long(@spot.outline, axis, @spot.line(x, y), @spot.position(x, y))
    }
  } by {
    prove has_pixel(falling, x, y)
      == @spot.outline.steps(axis, :falling, @spot.line(x, y), @spot.position(x, y))
  }

  found
}

inline fn Nearby.has_long_tread(self, axis: Axis, direction: Direction) -> Tile {
  proved require @is_one_tile(axis)
  claim every y in 0..tile_height {
    every x in 0..tile_width {
      has_pixel(result, x, y) == stairs.are_long(
        @spot.outline.tread_before(
          axis,
          @spot.line(x, y) + direction.edge_before(),
          @spot.position(x, y),
        ),
        @spot.outline.tread_after(
          axis,
          @spot.line(x, y) + direction.edge_after(),
          @spot.position(x, y),
        ),
      )
    }
  }

  (before, after) = (direction.edge_before(), direction.edge_after())
  both(
    both(@runs(axis, before, -max_short_ramp), @runs(axis, after, 1)),
    either(@runs(axis, before, -max_short), @runs(axis, after, 1 + max_short_ramp)),
  )
}

// Returns where an edge runs straight for half of the longest short tread, from a position on.
inline fn Nearby.runs(self, axis: Axis, edge: Int, start: Int) -> Tile {
  proved require @is_one_tile(axis), 0 <= edge <= 1, -max_short <= start <= 1 + max_short_ramp
  claim every y in 0..tile_height {
    every x in 0..tile_width {
      has_pixel(result, x, y) == runs_from(
        @spot.outline,
        axis,
        @spot.line(x, y) + edge,
        @spot.position(x, y) + start,
        max_short_ramp,
      )
    }
  }

  var found = [u64.max_value(); 8]
  for k in 0..max_short_ramp {
    invariant every y in 0..tile_height {
      every x in 0..tile_width {
        has_pixel(found, x, y) == runs_from(
          @spot.outline,
          axis,
          @spot.line(x, y) + edge,
          @spot.position(x, y) + start,
          k,
        )
      }
    }

    found = both(found, @straight_at(axis, edge, start + k))
  }

  found
}
