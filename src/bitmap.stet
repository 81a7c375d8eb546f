// A packed bitmap, with one bit for each pixel of a few strips of a frame. It's a ring, in which
// each new strip takes the place of an old one. A tile's place in its strip is called its word.
//
// There's a blank tile at each end of a strip, so code that looks at a bit's surroundings needs no
// cases for the sides.
import ./tile { Axis, Patch, Tile, blank, each_row, rows_in, tile_height, tile_width }

// The number of tiles from one strip to the next. Any width gives one in this range.
type Pitch = Int where 1 <= it <= 1 << 51

// Only the bits of a strip's number that are in `wrap` choose its place.
pub type Bitmap { tiles: List<Tile>, pitch: Pitch, wrap: u8 }

// Makes a blank bitmap that holds any run of so many strips.
pub fn Bitmap.new(width: Size, strips: Size) -> Bitmap {
  require 1 <= strips <= 256

  size = 1 << (strips - 1).bit_width()

  // Neighboring strips share the blank tile between them.
  pitch = width.ceil_div(tile_width) + 1
  Bitmap { tiles: List.filled(size * pitch + 1, blank), pitch, wrap: u8(size - 1) }
}

pub inline fn Bitmap.words(self) -> Size { @pitch - 1 }

inline fn Bitmap.start_of(self, strip: Int) -> Int { Int(u8.wrap(strip) & @wrap) * @pitch + 1 }

pub inline fn Bitmap.strip(self, strip: Int) -> edit [Tile] {
  @tiles[@start_of(strip)..][..@words()]
}

pub inline fn Bitmap.tile(self, strip: Int, word: Int) -> edit Tile {
  @tiles[@start_of(strip) + word]
}

// Returns a strip and the two next to it, with the blank tiles at their ends. A loop passes the
// same number of words to each bitmap that it reads, and then needs no checks of its indexes.
pub inline fn Bitmap.around(self, strip: Int, words: Size) -> Patch {
  Patch {
    above: @tiles[@start_of(strip - 1) - 1..][..words + 2],
    own: @tiles[@start_of(strip) - 1..][..words + 2],
    below: @tiles[@start_of(strip + 1) - 1..][..words + 2],
  }
}

pub inline fn Bitmap.word(self, y: Int, word: Int) -> edit u64 { @tile(y >> 3, word)[y & 7] }

pub inline fn Bitmap.has(self, y: Int, x: Int) -> Bool { (@word(y, x >> 6) >> (x & 63)) & 1 == 1 }

// Returns the 16 bits of a line that begin at a position, which may be from -64 up to the line's
// length.
pub inline fn Bitmap.window(self, axis: Axis, line: Int, position: Int) -> u16 {
  if axis is :rows {
    (low, high) = (@word(line, position >> 6), @word(line, (position + 15) >> 6))
    return u16.wrap((low >> (position & 63)) | ((high <<% 1) <<% (63 - (position & 63))))
  }

  column = u64(1) << (line & 63)
  var bits: u32 = 0
  for k in 0..3 {
    rows = @tile((position >> 3) + k, line >> 6)
    bits |= u32(rows_in(each_row(y => rows[y] & column))) << (tile_height * k)
  }

  u16.wrap(bits >> (position & 7))
}
