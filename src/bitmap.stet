// A packed bitmap, with one bit for each pixel of a few strips of a frame. It's a ring, in which
// each new strip takes the place of an old one. A tile's place in its strip is called its word.
//
// There's a blank tile at each end of a strip, so code that looks at a bit's surroundings needs no
// cases for the sides.
part proofs/bitmap

import ./layers { Layer }
import ./tile { Axis, Patch, Tile, blank, each_row, has_pixel, rows_in, tile_height, tile_width }

// The number of tiles from one strip to the next. Any width gives one in this range.
type Pitch = Int where 1 <= it <= 1 << 51

// Only the bits of a strip's number that are in `wrap` choose its place.
pub type Bitmap { tiles: List<Tile>, pitch: Pitch, wrap: u8 }
  claim Int(@wrap) & (Int(@wrap) + 1) == 0
  claim @tiles.size >= (@wrap + 1) * @pitch + 1
  claim every place in 0..@wrap + 2 { @tiles[place * @pitch] == blank }

// Makes a blank bitmap that holds any run of so many strips.
pub fn Bitmap.new(width: Size, strips: Size) -> Bitmap {
  require 1 <= strips <= 256
  claim result.can_hold(width, strips)

  size = 1 << (strips - 1).bit_width()

  // Neighboring strips share the blank tile between them.
  pitch = width.ceil_div(tile_width) + 1
  Bitmap { tiles: List.filled(size * pitch + 1, blank), pitch, wrap: u8(size - 1) }
}

// Changes its width, to no more than it was made with. Its strips then have to be written again.
internal fn Bitmap.set_width(edit self, width: Size) {
  proved require @can_hold(width, 1)
  claim never panics
  claim terminates
  claim @is_resized(old self, width)

  pitch = width.ceil_div(tile_width) + 1
  edit tiles = @tiles[..(Int(@wrap) + 1) * pitch + 1]
  for place in 0..Int(@wrap) + 2 { tiles[place * pitch] = blank }

  @pitch = pitch
}

pub inline fn Bitmap.words(self) -> Size { @pitch - 1 }

inline fn Bitmap.start_of(self, strip: Int) -> Int {
  claim result == @place_of(strip) * @pitch + 1
  claim 1 <= result <= @tiles.size - @pitch

  Int(u8.wrap(strip) & @wrap) * @pitch + 1
}

pub inline fn Bitmap.strip(self, strip: Int) -> edit [Tile] {
  @tiles[@start_of(strip)..][..@words()]
}

pub inline fn Bitmap.clear(edit self, strip: Int) {
  claim @keeps_all_but(old self, strip) and @is_blank(strip)

  @strip(strip).fill(blank)
}

inline fn Bitmap.tile(self, strip: Int, word: Int) -> edit Tile { @tiles[@start_of(strip) + word] }

// Returns a strip and the two next to it, with the blank tiles at their ends. A loop passes the
// same number of words to each bitmap that it reads, and then needs no checks of its indexes.
internal inline fn Bitmap.around(self, strip: Int, words: Size) -> Patch {
  proved require words == @words()
  claim result.spans(words)
  claim every y in -tile_height..2 * tile_height {
    every x in -tile_width..tile_width * (words + 1) {
      result.has(x, y) == @bit(x, tile_height * strip + y)
    }
  } by {
    tile_has_bits(self, x, tile_height * strip + y)
  }

  Patch {
    above: @tiles[@start_of(strip - 1) - 1..][..words + 2],
    own: @tiles[@start_of(strip) - 1..][..words + 2],
    below: @tiles[@start_of(strip + 1) - 1..][..words + 2],
  }
}

inline fn Bitmap.word(self, y: Int, word: Int) -> edit u64 { @tile(y >> 3, word)[y & 7] }

internal inline fn Bitmap.has(self, y: Int, x: Int) -> Bool {
  proved require -tile_width <= x < tile_width * (@words() + 1)
  claim result == @bit(x, y)

  proof tile_has_bits(self, x, y)
  (@word(y, x >> 6) >> (x & 63)) & 1 == 1
}

// Returns the 16 bits of a line that begin at a position, which may be from -64 up to the line's
// length.
internal inline fn Bitmap.window(self, axis: Axis, line: Int, position: Int) -> u16 {
  proved require if axis is :rows {
    -tile_width <= position <= tile_width * @words()
  } else {
    0 <= line <= tile_width * @words()
  }

  claim every k in 0..16 { has_bit(result, k) == @bit_at(axis, line, position + k) }

  if axis is :rows { @row_window(line, position) } else { @column_window(line, position) }
}

inline fn Bitmap.row_window(self, y: Int, x: Int) -> u16 {
  proved require -tile_width <= x <= tile_width * @words()
  claim every k in 0..16 { has_bit(result, k) == @bit(x + k, y) } by {
    tile_has_bits(self, x + k, y)
  }

  join_bits(@word(y, x >> 6), @word(y, (x + 15) >> 6), x & 63)
}

inline fn join_bits(low: u64, high: u64, offset: Int) -> u16 {
  proved require 0 <= offset < 64
  claim every k in 0..16 {
    has_bit(result, k) == (has_bit(low, offset + k) or has_bit(high, offset + k - 64))
  }

  u16.wrap((low >> offset) | ((high <<% 1) <<% (63 - offset)))
}

inline fn Bitmap.column_window(self, x: Int, y: Int) -> u16 {
  proved require 0 <= x <= tile_width * @words()
  claim every k in 0..16 { has_bit(result, k) == @bit(x, y + k) }

  var bits: u32 = 0
  for k in 0..3 {
    invariant every row in 0..32 {
      has_bit(bits, row) == (row < tile_height * k and @bit(x, tile_height * (y >> 3) + row))
    }

    bits |= u32(@column_in((y >> 3) + k, x)) << (tile_height * k)
  }

  u16.wrap(bits >> (y & 7))
}

// Returns a bit for each row of a strip.
inline fn Bitmap.column_in(self, strip: Int, x: Int) -> u8 {
  proved require 0 <= x <= tile_width * @words()
  claim every row in 0..tile_height {
    has_bit(result, row) == @bit(x, tile_height * strip + row)
  } by {
    tile_has_bits(self, x, tile_height * strip + row)
  }

  column_of(@tile(strip, x >> 6), x & 63)
}

inline fn column_of(tile: Tile, x: Int) -> u8 {
  proved require 0 <= x < tile_width
  claim every y in 0..tile_height { has_bit(result, y) == has_pixel(tile, x, y) }

  rows_in(each_row(y => tile[y] & (u64(1) << x)))
}

// The claims on bitmaps are written in terms of these definitions.

pub spec fn Bitmap.has_width(self, width: Int) -> Bool { @words() == width.ceil_div(tile_width) }

// Whether it has the memory for so many strips of this width, whatever width it's set to now.
pub spec fn Bitmap.can_hold(self, width: Int, strips: Int) -> Bool {
  width.ceil_div(tile_width) < (@tiles.size - 1) / (@wrap + 1) and @wrap + 1 >= strips
}

pub spec fn Bitmap.is_resized(self, before: Bitmap, width: Int) -> Bool {
  @has_width(width) and @wrap == before.wrap and @tiles.size == before.tiles.size
}

// Whether it has the right tiles in the strips from `first` up to `end`.
pub spec fn Bitmap.holds(self, layer: Layer, first: Int, end: Int) -> Bool {
  every strip in first..end { layer.is_in_strip(@tiles_of(strip), strip) }
}

// Whether it's as it was before, apart from one strip's place in the ring.
pub spec fn Bitmap.keeps_all_but(self, before: Bitmap, strip: Int) -> Bool {
  @pitch == before.pitch
    and @wrap == before.wrap
    and @tiles.size == before.tiles.size
    and every other in strip - @wrap..strip + @wrap + 1 {
      other == strip or @tiles_of(other) == before.tiles_of(other)
    }
}

pub spec fn Bitmap.is_blank(self, strip: Int) -> Bool {
  every word in 0..@words() { @tiles_of(strip)[word] == blank }
}

pub spec fn Bitmap.tiles_of(self, strip: Int) -> [Tile] {
  opaque

  claim result.size == @words()

  @tiles[@place_of(strip) * @pitch + 1..(@place_of(strip) + 1) * @pitch]
}

pub spec fn Bitmap.bit(self, x: Int, y: Int) -> Bool {
  opaque

  claim if result { 0 <= x < tile_width * @words() }

  0 <= x >> 6 < @words() and has_pixel(@tiles_of(y >> 3)[x >> 6], x & 63, y & 7)
}

pub spec fn Bitmap.bit_at(self, axis: Axis, line: Int, position: Int) -> Bool {
  if axis is :rows { @bit(position, line) } else { @bit(line, position) }
}

spec fn Bitmap.place_of(self, strip: Int) -> Int {
  claim 0 <= result <= @wrap

  Int(u8.wrap(strip) & @wrap)
}
