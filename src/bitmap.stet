// A packed bitmap, with one bit for each pixel. It's stored as strips of tiles, from the top down.
// A tile's place in its strip is called its word.
//
// There's a blank tile at each end of a strip, so code that looks at a bit's surroundings needs no
// cases for the sides.
import ./tile { Axis, Patch, Tile, blank, tile_height, tile_width }

// The pitch is the number of tiles from one strip to the next. Only the bits of a strip's number
// that are in `wrap` choose its place.
pub type Bitmap { tiles: List<Tile>, pitch: Size, wrap: Int }

// Makes a blank bitmap of a whole frame, with a spare strip above it and another below.
pub fn Bitmap.new(width: Size, height: Size) -> Bitmap {
  with_room(width, height.ceil_div(tile_height) + 2, wrap: -1)
}

// Makes a bitmap that holds any run of so many strips, each in the place of an earlier one.
pub fn Bitmap.ring(width: Size, strips: Size) -> Bitmap {
  var size = 1
  while size < strips { size *= 2 }
  with_room(width, size, wrap: size - 1)
}

fn with_room(width: Size, strips: Size, wrap: Int) -> Bitmap {
  // Neighboring strips share the blank tile between them.
  pitch = width.ceil_div(tile_width) + 1
  Bitmap { tiles: List.filled(strips * pitch + 1, blank), pitch, wrap }
}

pub fn Bitmap.clear(edit self) { @tiles.fill(blank) }

pub inline fn Bitmap.words(self) -> Size { @pitch - 1 }

inline fn Bitmap.start_of(self, strip: Int) -> Int { ((strip + 1) & @wrap) * @pitch + 1 }

pub inline fn Bitmap.strip(self, strip: Int) -> edit [Tile] {
  @tiles[@start_of(strip)..][..@words()]
}

pub inline fn Bitmap.tile(self, strip: Int, word: Int) -> edit Tile {
  @tiles[@start_of(strip) + word]
}

// Returns a strip and the two next to it, with the blank tiles at their ends. A loop passes the
// same number of words to each bitmap that it reads, and then needs no checks of its indexes.
pub inline fn Bitmap.around(self, strip: Int, words: Size) -> Patch {
  Patch {
    above: @tiles[@start_of(strip - 1) - 1..][..words + 2],
    own: @tiles[@start_of(strip) - 1..][..words + 2],
    below: @tiles[@start_of(strip + 1) - 1..][..words + 2],
  }
}

pub inline fn Bitmap.word(self, y: Int, word: Int) -> edit u64 { @tile(y >> 3, word)[y & 7] }

pub inline fn Bitmap.has(self, y: Int, x: Int) -> Bool { (@word(y, x >> 6) >> (x & 63)) & 1 == 1 }

// Sets a row's bits from `start` up to `end`.
pub fn Bitmap.set_range(edit self, y: Int, start: Size, end: Int) {
  var at = start
  while at < end {
    count = min(64 - at % 64, end - at)
    @word(y, at / 64) |= (u64.max_value() >> (64 - count)) << (at % 64)
    at += count
  }
}

// Returns the 64 bits of a line that begin at a position, which may be as low as -64.
pub inline fn Bitmap.window(self, axis: Axis, line: Int, position: Int) -> u64 {
  if axis is :rows {
    word = position >> 6
    return join(@word(line, word), @word(line, word + 1), position & 63)
  }

  strip = position >> 3
  var bits: u64 = 0
  for k in 0..8 { bits |= @column_bits(strip + k, line) << (8 * k) }
  join(bits, @column_bits(strip + 8, line), position & 7)
}

inline fn Bitmap.column_bits(self, strip: Int, x: Int) -> u64 {
  (rows, bit) = (@tile(strip, x >> 6), u64(1) << (x & 63))
  var bits: u8 = 0
  for y in 0..tile_height {
    bits |= if rows[y] & bit != 0 { u8(1) << y } else { 0 }
  }

  bits
}

// Returns 64 bits of a pair of words, from an offset in the low one.
inline fn join(low: u64, high: u64, offset: Int) -> u64 {
  require 0 <= offset < 64

  (low >> offset) | ((high <<% 1) <<% (63 - offset))
}
