// A packed bitmap, with one bit for each pixel. It's stored as strips of tiles, from the top down.
// A tile's place in its strip is called its word.
//
// There's a blank tile at each end of a strip, so code that looks at a bit's surroundings needs no
// cases for the sides.
import ./tile { Axis, Patch, Tile, blank, each_row, rows_in, tile_height, tile_width }

// The pitch is the number of tiles from one strip to the next. Only the bits of a strip's number
// that are in `wrap` choose its place.
pub type Bitmap { tiles: List<Tile>, pitch: Size, wrap: Int }

// Makes a blank bitmap of a whole frame, with a spare strip above it and another below.
pub fn Bitmap.new(width: Size, height: Size) -> Bitmap {
  with_room(width, height.ceil_div(tile_height) + 2, wrap: -1)
}

// Makes a bitmap that holds any run of so many strips, each in the place of an earlier one.
pub fn Bitmap.ring(width: Size, strips: Size) -> Bitmap {
  var size = 1
  while size < strips { size *= 2 }
  with_room(width, size, wrap: size - 1)
}

fn with_room(width: Size, strips: Size, wrap: Int) -> Bitmap {
  // Neighboring strips share the blank tile between them.
  pitch = width.ceil_div(tile_width) + 1
  Bitmap { tiles: List.filled(strips * pitch + 1, blank), pitch, wrap }
}

pub fn Bitmap.clear(edit self) { @tiles.fill(blank) }

pub inline fn Bitmap.words(self) -> Size { @pitch - 1 }

inline fn Bitmap.start_of(self, strip: Int) -> Int { ((strip + 1) & @wrap) * @pitch + 1 }

pub inline fn Bitmap.strip(self, strip: Int) -> edit [Tile] {
  @tiles[@start_of(strip)..][..@words()]
}

pub inline fn Bitmap.tile(self, strip: Int, word: Int) -> edit Tile {
  @tiles[@start_of(strip) + word]
}

// Returns a strip and the two next to it, with the blank tiles at their ends. A loop passes the
// same number of words to each bitmap that it reads, and then needs no checks of its indexes.
pub inline fn Bitmap.around(self, strip: Int, words: Size) -> Patch {
  Patch {
    above: @tiles[@start_of(strip - 1) - 1..][..words + 2],
    own: @tiles[@start_of(strip) - 1..][..words + 2],
    below: @tiles[@start_of(strip + 1) - 1..][..words + 2],
  }
}

pub inline fn Bitmap.word(self, y: Int, word: Int) -> edit u64 { @tile(y >> 3, word)[y & 7] }

pub inline fn Bitmap.has(self, y: Int, x: Int) -> Bool { (@word(y, x >> 6) >> (x & 63)) & 1 == 1 }

// Sets a row's bits from `start` up to `end`.
pub fn Bitmap.set_range(edit self, y: Int, start: Size, end: Int) {
  var at = start
  while at < end {
    count = min(64 - at % 64, end - at)
    @word(y, at / 64) |= (u64.max_value() >> (64 - count)) << (at % 64)
    at += count
  }
}

// Returns the 16 bits of a line that begin at a position, which may be as low as -64.
pub inline fn Bitmap.window(self, axis: Axis, line: Int, position: Int) -> u16 {
  if axis is :rows {
    (low, high) = (@word(line, position >> 6), @word(line, (position >> 6) + 1))
    return u16.wrap((low >> (position & 63)) | ((high <<% 1) <<% (63 - (position & 63))))
  }

  column = u64(1) << (line & 63)
  var bits: u32 = 0
  for k in 0..3 {
    rows = @tile((position >> 3) + k, line >> 6)
    bits |= u32(rows_in(each_row(y => rows[y] & column))) << (tile_height * k)
  }

  u16.wrap(bits >> (position & 7))
}
