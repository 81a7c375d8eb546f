// Finds the ramps of short treads, for a whole tile at once. Nearly all treads are short, and so
// they're never measured one by one.
//
// Short ramps have so few weights that a code of four bits can name each. Every bit of the code has
// a tile of its own, and is worked out by bit operations.
import ./areas
import ./tile {
  Axis, Patch, Tile, blank, both, each_position, each_row, either, is_blank, rows_in, tile_height,
  tile_width,
}
import ./turns { Edges }

pub const max_short = 6
const max_short_ramp = max_short / 2

pub type Codes = [Tile; 4]

// The code of each pixel of a ramp, by its tread. Those of one distance differ in few bits from one
// tread to the next, since each difference costs an operation.
const code_of: [[u8; max_short_ramp]; max_short + 2] = [
  [0, 0, 0],
  [1, 0, 0],
  [5, 0, 0],
  [4, 2, 0],
  [6, 9, 0],
  [14, 13, 3],
  [12, 5, 7],
  [0, 0, 0],  // Any longer tread
]

// Ramps from both ends of an odd tread meet at its middle pixel. Their tips have the codes 1 to 3,
// and this bit doubles the weight of those.
const doubling_bit = 3

pub const weight_of: [u8; 16] = tabulate()

fn tabulate() -> [u8; 16] {
  var weights = [u8(0); 16]
  for tread in 1..=max_short {
    for distance in 0..areas.ramp_size(tread) {
      weights[code_of[tread][distance]] = areas.weight(tread, distance)
    }
  }

  for tip in 1..=3 { weights[tip + (1 << doubling_bit)] = 2 * weights[tip] }
  weights
}

// The edges of one axis, in a tile and around it.
pub data Nearby { straight: Patch, falling: Patch, rising: Patch }

pub inline fn Nearby.new(edges: Edges, strip: Int, words: Size) -> Nearby {
  Nearby {
    straight: edges.straight.around(strip, words),
    falling: edges.falling.around(strip, words),
    rising: edges.rising.around(strip, words),
  }
}

pub inline fn Nearby.at(self, word: Int) -> Nearby {
  Nearby { straight: @straight.at(word), falling: @falling.at(word), rising: @rising.at(word) }
}

// Returns a tile that's blank only if no riser is close enough for a short ramp to reach the tile.
pub inline fn Nearby.risers_in_reach(self, axis: Axis) -> Tile {
  (first, last) = (1 - max_short_ramp, max_short_ramp)
  either(
    either(@falling.look(axis, 0, first), @falling.look(axis, 0, last)),
    either(@rising.look(axis, 0, first), @rising.look(axis, 0, last)),
  )
}

// Returns how much each pixel takes from the line before its own if `edge` is 0, or from the line
// after if it's 1.
pub inline fn Nearby.codes(self, axis: Axis, edge: Int) -> Codes {
  ahead = @codes_toward(axis, edge, is_forward: true)
  behind = @codes_toward(axis, edge, is_forward: false)
  var codes = [blank; 4]
  for bit in 0..4 { codes[bit] = either(ahead[bit], behind[bit]) }
  meeting = either(both(ahead[0], behind[0]), both(ahead[1], behind[1]))
  codes[doubling_bit] = either(codes[doubling_bit], meeting)
  codes
}

// Returns the codes of the ramps whose risers are in one direction from their pixels.
inline fn Nearby.codes_toward(self, axis: Axis, edge: Int, is_forward: Bool) -> Codes {
  risers = if is_forward == (edge == 0) { @falling } else { @rising }
  var codes = [blank; 4]
  for distance in 0..max_short_ramp {
    // These are the pixels that are so far from a riser, and whose tread counts as at least
    // `tread`.
    var pixels = risers.look(axis, 0, corner(distance + 1, is_forward))
    for tread in 1..=max_short + 1 {
      if tread > 1 {
        pixels = both(pixels, @straight.look(axis, edge, corner(distance + 2 - tread, is_forward)))
      }

      // A tread counts as no more than twice its partner.
      if tread > 1 and tread % 2 == 1 {
        beyond = corner(distance + 1 + tread / 2, is_forward)
        pixels = both(pixels, @straight.look(axis, 1 - edge, beyond))
      }

      change = code_of[tread][distance] ^ code_of[tread - 1][distance]
      for bit in 0..4 {
        if (change >> bit) & 1 == 1 { codes[bit] = each_row(y => codes[bit][y] ^ pixels[y]) }
      }
    }
  }

  codes
}

// Returns the position of a corner that's so many steps from the far side of a pixel.
inline fn corner(steps: Int, is_forward: Bool) -> Int {
  if is_forward { steps } else { 1 - steps }
}

// Calls `visit` with the x and the row of each riser in a strip that has a tread which counts as
// long. The codes leave that tread out.
pub inline fn each_long_riser(edges: Edges, axis: Axis, strip: Int, visit: fn(Int, Int)) {
  words = edges.straight.words()
  nearby = Nearby(edges, strip, words)

  // They're rare, so a branch for each tile would often be mispredicted.
  var risers = [blank; 8]
  for first in 0..words by 8 {
    var rows: u64 = 0
    for k in 0..min(words - first, 8) {
      found = nearby.at(first + k).long_risers(axis)
      risers[k] = found
      rows |= u64(rows_in(found)) << (tile_height * k)
    }

    each_position(rows, bit => {
      (k, row) = (bit / tile_height, bit % tile_height)
      each_position(risers[k][row], column => visit(tile_width * (first + k) + column, row))
    })
  }
}

inline fn Nearby.long_risers(self, axis: Axis) -> Tile {
  if is_blank(either(@falling.center(), @rising.center())) { return blank }
  either(
    both(@falling.center(), @has_long_tread(axis, before: 0, after: 1)),
    both(@rising.center(), @has_long_tread(axis, before: 1, after: 0)),
  )
}

inline fn Nearby.has_long_tread(self, axis: Axis, before: Int, after: Int) -> Tile {
  both(
    both(@runs(axis, before, -max_short_ramp), @runs(axis, after, 1)),
    either(@runs(axis, before, -max_short), @runs(axis, after, 1 + max_short_ramp)),
  )
}

// Returns where an edge runs straight for half of the longest short tread, from a position on.
inline fn Nearby.runs(self, axis: Axis, edge: Int, start: Int) -> Tile {
  var found = [u64.max_value(); 8]
  for k in 0..max_short_ramp { found = both(found, @straight.look(axis, edge, start + k)) }
  found
}
