// A bit for each pixel of an area that's 64 wide and 8 high. That's one vector, so a bit operation
// on a tile answers a question about 512 pixels.
import masks
import ./color { group_size }

pub const tile_width = 64
pub const tile_height = 8

pub const groups_per_word = tile_width / group_size
pub const groups_per_tile = tile_height * groups_per_word

// Bit x of word y is the pixel at (x, y).
pub type Tile = [u64; tile_height]

pub const blank: Tile = [0; tile_height]

pub spec fn has_pixel(tile: Tile, x: Int, y: Int) -> Bool {
  0 <= y < tile_height and has_bit(tile[y], x)
}

// A frame can be read as lines that are its rows, or as lines that are its columns.
pub type Axis = rows | columns

pub spec fn line_of(axis: Axis, x: Int, y: Int) -> Int {
  if axis is :rows { y } else { x }
}

pub spec fn position_of(axis: Axis, x: Int, y: Int) -> Int {
  if axis is :rows { x } else { y }
}

pub inline fn each_row(word_at: fn(Int) -> u64) -> Tile {
  claim every y in 0..tile_height { result[y] == word_at(y) }

  var tile = blank
  for y in 0..tile_height { tile[y] = word_at(y) }
  tile
}

pub inline fn both(a: Tile, b: Tile) -> Tile {
  claim every y in 0..tile_height { result[y] == a[y] & b[y] }

  each_row(y => a[y] & b[y])
}

pub inline fn either(a: Tile, b: Tile) -> Tile {
  claim every y in 0..tile_height { result[y] == a[y] | b[y] }

  each_row(y => a[y] | b[y])
}

pub inline fn is_blank(tile: Tile) -> Bool {
  claim result == every y in 0..tile_height { tile[y] == 0 }

  rows_in(tile) == 0
}

// Returns a bit for each row that isn't blank.
pub inline fn rows_in(tile: Tile) -> u8 {
  claim every y in 0..tile_height { has_bit(result, y) == (tile[y] != 0) }

  var rows: u8 = 0
  for y in 0..tile_height {
    rows |= if tile[y] != 0 { u8(1) << y } else { 0 }
  }

  rows
}

pub inline fn bytes_of(tile: Tile) -> [u8; 64] {
  claim every k in 0..64 { result[k] == u8.wrap(tile[k / 8] >> (8 * (k % 8))) }

  var bytes = [u8(0); 64]
  for y in 0..tile_height { bytes.store_le64(8 * y, tile[y]) }
  bytes
}

// The pixels that a tile has in one group, which is a quarter of one of its rows.
pub spec fn group_in(pixels: Tile, y: Int, quarter: Int) -> u16 {
  require 0 <= y < tile_height, 0 <= quarter < groups_per_word

  u16.wrap(pixels[y] >> (group_size * quarter))
}

pub inline fn group_bytes(pixels: Tile) -> [u8; 64] {
  claim every k in 0..32 { result.load_le16(2 * k) == group_in(pixels, k / 4, k % 4) }

  bytes_of(pixels)
}

// Returns a bit for each of a tile's groups that isn't blank, row by row.
pub inline fn groups_in(pixels: Tile) -> u32 {
  claim every k in 0..groups_per_tile {
    has_bit(result, k) == (group_in(pixels, k / 4, k % 4) != 0)
  }

  bytes = group_bytes(pixels)
  masks.bitmask_x32(k => bytes.load_le16(2 * k) != 0)
}

// Returns the bits of a word from `first` up to `end`, which may be outside it.
pub inline fn bits_between(first: Int, end: Int) -> u64 {
  require first < 64, end > 0
  claim every k in 0..64 { has_bit(result, k) == (first <= k < end) }

  (u64.max_value() <<% max(first, 0)) & (u64.max_value() >> max(64 - end, 0))
}

// Calls `visit` with the position of each bit that's set. For proofs, `done` is the number of bits
// that have been dealt with, counting from the lowest.
internal inline fn each_position(bits: u64, edit done: ProofOnly<Int>, visit: fn(Int)) {
  proved require done == 0

  var rest = bits
  while rest != 0 {
    invariant 0 <= done <= 64
    invariant every k in 0..64 { has_bit(rest, k) == (k >= done and has_bit(bits, k)) }
    decreases rest

    position = masks.first_set_bit(rest)
    visit(position)
    done = proof_only(position + 1)
    rest = masks.clear_first_set_bit(rest)
  }
}

pub inline fn nothing_done() -> ProofOnly<Int> {
  claim result == 0

  proof_only(0)
}

pub inline fn done_up_to(position: Int) -> ProofOnly<Int> {
  claim result == position

  proof_only(position)
}

// A tile and the eight around it, which are the first three of three strips.
pub data Patch { above: [Tile], own: [Tile], below: [Tile] }

// Whether it has so many tiles, and one more at each end.
pub spec fn Patch.spans(self, words: Int) -> Bool {
  @above.size == words + 2 and @own.size == words + 2 and @below.size == words + 2
}

// x and y count from the top left of the middle tile.
pub spec fn Patch.has(self, x: Int, y: Int) -> Bool {
  opaque

  strip = if y < 0 { @above } else if y < tile_height { @own } else { @below }
  0 <= (x >> 6) + 1 < strip.size and has_pixel(strip[(x >> 6) + 1], x & 63, y & 7)
}

// The same, some lines on and some positions along.
pub spec fn Patch.sees(self, axis: Axis, x: Int, y: Int, lines: Int, positions: Int) -> Bool {
  if axis is :rows { @has(x + positions, y + lines) } else { @has(x + lines, y + positions) }
}

// Returns the patch that's so many tiles to the right.
internal inline fn Patch.at(self, word: Int) -> Patch {
  proved require 0 <= word < @own.size - 2, @spans(@own.size - 2)
  claim result.spans(1)
  claim every y in -tile_height..2 * tile_height {
    every x in -tile_width..2 * tile_width { result.has(x, y) == @has(tile_width * word + x, y) }
  }

  Patch { above: @above[word..word + 3], own: @own[word..word + 3], below: @below[word..word + 3] }
}

internal inline fn Patch.center(self) -> Tile {
  proved require @spans(1)
  claim every y in 0..tile_height {
    every x in 0..tile_width { has_pixel(result, x, y) == @has(x, y) }
  }

  @own[1]
}

// Returns a tile in which each pixel has the bit that's some lines on from it, and some positions
// along that line. Either may be negative.
internal inline fn Patch.look(self, axis: Axis, lines: Int, positions: Int) -> Tile {
  proved require @spans(1),
    -tile_height <= lines <= tile_height,
    -tile_height <= positions <= tile_height
  claim every y in 0..tile_height {
    every x in 0..tile_width {
      has_pixel(result, x, y) == @sees(axis, x, y, lines, positions)
    }
  }

  if axis is :rows { @offset_by(positions, lines) } else { @offset_by(lines, positions) }
}

internal inline fn Patch.offset_by(self, dx: Int, dy: Int) -> Tile {
  require -tile_width < dx < tile_width, -tile_height <= dy <= tile_height
  proved require @spans(1)
  claim every y in 0..tile_height {
    every x in 0..tile_width { has_pixel(result, x, y) == @has(x + dx, y + dy) }
  }

  own = @shift_strip(0, dx)
  if dy > 0 {
    join_rows(own, @shift_strip(1, dx), dy)
  } else if dy < 0 {
    join_rows(@shift_strip(-1, dx), own, tile_height + dy)
  } else {
    own
  }
}

inline fn Patch.shift_strip(self, which: Int, dx: Int) -> Tile {
  proved require @spans(1), -1 <= which <= 1, -tile_width < dx < tile_width
  claim every y in 0..tile_height {
    every x in 0..tile_width {
      has_pixel(result, x, y) == @has(x + dx, y + tile_height * which)
    }
  }

  strip = if which < 0 { @above } else if which > 0 { @below } else { @own }
  if dx > 0 {
    join_words(strip[1], strip[2], dx)
  } else if dx < 0 {
    join_words(strip[0], strip[1], tile_width + dx)
  } else {
    strip[1]
  }
}

inline fn join_words(left: Tile, right: Tile, offset: Int) -> Tile {
  proved require 0 < offset < tile_width
  claim every y in 0..tile_height {
    every x in 0..tile_width {
      has_pixel(result, x, y)
        == if x + offset < tile_width {
          has_pixel(left, x + offset, y)
        } else {
          has_pixel(right, x + offset - tile_width, y)
        }
    }
  }

  each_row(y => (left[y] >> offset) | (right[y] <<% (tile_width - offset)))
}

inline fn join_rows(upper: Tile, lower: Tile, offset: Int) -> Tile {
  proved require 0 <= offset <= tile_height
  claim every y in 0..tile_height {
    result[y]
      == if y + offset < tile_height { upper[y + offset] } else { lower[y + offset - tile_height] }
  }

  each_row(y => if y + offset < tile_height {
    upper[y + offset]
  } else {
    lower[y + offset - tile_height]
  })
}
