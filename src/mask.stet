// The areas of a frame that are to be left as they were drawn.
import ./tile { Patch, Tile, blank, tile_height, tile_width }

// Has a bit for each pixel of a frame, which is set if the pixel is protected. The tiles are in
// strips, with a border of blank ones all around. Neighboring strips share the one between them.
pub type Mask { tiles: List<Tile>, columns: Size, rows: Size }

// Makes a mask that protects nothing yet.
pub fn Mask.new(width: Size, height: Size) -> Mask {
  size = (height.ceil_div(tile_height) + 2) * pitch_for(width) + 1
  Mask { tiles: List.filled(size, blank), columns: width, rows: height }
}

inline fn pitch_for(width: Size) -> Size { width.ceil_div(tile_width) + 1 }

inline fn Mask.index(self, strip: Int, word: Int) -> Int {
  (strip + 1) * pitch_for(@columns) + word + 1
}

inline fn Mask.word(self, y: Int, word: Int) -> edit u64 { @tiles[@index(y >> 3, word)][y & 7] }

pub fn Mask.width(self) -> Size { @columns }

pub fn Mask.height(self) -> Size { @rows }

pub fn Mask.is_protected(self, x: Int, y: Int) -> Bool {
  0 <= x < @columns and 0 <= y < @rows and (@word(y, x >> 6) >> (x & 63)) & 1 == 1
}

// Protects one pixel, if it's in the frame.
pub fn Mask.protect(edit self, x: Int, y: Int) {
  if 0 <= x < @columns and 0 <= y < @rows { @word(y, x >> 6) |= u64(1) << (x & 63) }
}

// Protects the part of a rectangle that's in the frame.
pub fn Mask.protect_rectangle(edit self, x: Int, y: Int, width: Size, height: Size) {
  if x >= @columns or y >= @rows { return }

  var at = max(x, 0)
  (right, bottom) = (min(x + width, @columns), min(y + height, @rows))
  while at < right {
    count = min(64 - at % 64, right - at)
    bits = (u64.max_value() >> (64 - count)) << (at % 64)
    for row in max(y, 0)..bottom { @word(row, at / 64) |= bits }
    at += count
  }
}

pub fn Mask.clear(edit self) { @tiles.fill(blank) }

// Returns the protected pixels in a strip and around it.
pub inline fn surroundings(mask: Mask, strip: Int, words: Size) -> Patch {
  Patch {
    above: mask.tiles[mask.index(strip - 1, -1)..][..words + 2],
    own: mask.tiles[mask.index(strip, -1)..][..words + 2],
    below: mask.tiles[mask.index(strip + 1, -1)..][..words + 2],
  }
}
