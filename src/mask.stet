// The areas of a frame that are to be left as they were drawn.
import masks
import ./tile { Patch, Tile, bits_between, blank, tile_height, tile_width }

// Has a bit for each pixel of a frame, which is set if the pixel is protected. The tiles are in
// strips, with a border of blank ones all around. Neighboring strips share the one between them.
pub type Mask { tiles: List<Tile>, columns: Size, rows: Size }
  claim if @columns > 0 and @rows > 0 {
    @tiles.size == (@rows.ceil_div(tile_height) + 2) * pitch_for(@columns) + 1
  }
  claim every pub method { @columns == old @columns and @rows == old @rows }

// Makes a mask that protects nothing yet.
pub fn Mask.new(width: Size, height: Size) -> Mask {
  claim result.width() == width and result.height() == height
  claim every u: Int {
    every v: Int { not result.is_protected(u, v) }
  }

  if width == 0 or height == 0 { return Mask { tiles: [], columns: width, rows: height } }
  size = (height.ceil_div(tile_height) + 2) * pitch_for(width) + 1
  Mask { tiles: List.filled(size, blank), columns: width, rows: height }
}

inline fn pitch_for(width: Size) -> Size { width.ceil_div(tile_width) + 1 }

inline fn Mask.index(self, strip: Int, word: Int) -> Int {
  (strip + 1) * pitch_for(@columns) + word + 1
}

inline fn Mask.word(self, y: Int, word: Int) -> edit u64 { @tiles[@index(y >> 3, word)][y & 7] }

pub fn Mask.width(self) -> Size { @columns }

pub fn Mask.height(self) -> Size { @rows }

pub fn Mask.is_protected(self, x: Int, y: Int) -> Bool {
  claim never panics
  claim if result { 0 <= x < @width() and 0 <= y < @height() }

  0 <= x < @columns and 0 <= y < @rows and (@word(y, x >> 6) >> (x & 63)) & 1 == 1
}

// Returns the first protected pixel of row y from the column `left` on, or else the width.
internal fn Mask.next_protected(self, left: Size, y: Size) -> Size {
  proved require left <= @width(), y < @height()
  claim never panics
  claim terminates
  claim left <= result <= @width() and (result == @width() or @is_protected(result, y))
  claim every x in left..result { not @is_protected(x, y) }

  for word in left / tile_width..@columns.ceil_div(tile_width) {
    bits = @word(y, word) & bits_between(left - tile_width * word, tile_width)
    if bits != 0 {
      return min(tile_width * word + masks.first_set_bit(bits), @columns)
    }
  }

  @columns
}

// Protects one pixel, if it's in the frame.
pub fn Mask.protect(edit self, x: Int, y: Int) {
  claim never panics
  claim every u in 0..@columns {
    every v in 0..@rows {
      @is_protected(u, v) == ((old self).is_protected(u, v) or (u == x and v == y))
    }
  }

  if 0 <= x < @columns and 0 <= y < @rows { @word(y, x >> 6) |= u64(1) << (x & 63) }
}

// Protects the part of a rectangle that's in the frame.
pub fn Mask.protect_rectangle(edit self, x: Int, y: Int, width: Size, height: Size) {
  claim never allocates
  claim never panics
  claim terminates
  claim every u in 0..@columns {
    every v in 0..@rows {
      @is_protected(u, v)
        == ((old self).is_protected(u, v) or (x <= u < x + width and y <= v < y + height))
    }
  }

  @set_rectangle(x, y, width, height, true)
}

// Stops protecting the part of a rectangle that's in the frame.
pub fn Mask.unprotect_rectangle(edit self, x: Int, y: Int, width: Size, height: Size) {
  claim never allocates
  claim never panics
  claim terminates
  claim every u in 0..@columns {
    every v in 0..@rows {
      @is_protected(u, v)
        == ((old self).is_protected(u, v) and not (x <= u < x + width and y <= v < y + height))
    }
  }

  @set_rectangle(x, y, width, height, false)
}

inline fn Mask.set_rectangle(edit self, x: Int, y: Int, width: Size, height: Size, value: Bool) {
  claim @columns == old @columns and @rows == old @rows
  claim every u in 0..@columns {
    every v in 0..@rows {
      @is_protected(u, v)
        == if x <= u < x + width and y <= v < y + height {
          value
        } else {
          (old self).is_protected(u, v)
        }
    }
  }

  if max(x, 0) >= @columns or max(y, 0) >= @rows { return }

  var at = max(x, 0)
  (right, bottom) = (min(x + width, @columns), min(y + height, @rows))
  while at < right {
    invariant max(x, 0) <= at <= max(right, max(x, 0))

    decreases right - at

    count = min(64 - at % 64, right - at)
    bits = (u64.max_value() >> (64 - count)) << (at % 64)
    for row in max(y, 0)..bottom {
      invariant every u in 0..@columns {
        every v in 0..@rows {
          @is_protected(u, v)
            == if (x <= u < at and y <= v < bottom) or (at <= u < at + count and y <= v < row) {
              value
            } else {
              (old self).is_protected(u, v)
            }
        }
      }

      @set_bits(row, at / 64, bits, value)
    }

    at += count
  }
}

// Protects or unprotects the pixels of one word of a row whose bits are set.
inline fn Mask.set_bits(edit self, y: Int, word: Int, bits: u64, value: Bool) {
  proved require 0 <= y < @rows and 0 <= tile_width * word < @columns
  claim every u in 0..@columns {
    every v in 0..@rows {
      @is_protected(u, v)
        == if v == y and has_bit(bits, u - tile_width * word) {
          value
        } else {
          (old self).is_protected(u, v)
        }
    }
  }

  if value { @word(y, word) |= bits } else { @word(y, word) &= ~bits }
}

pub fn Mask.clear(edit self) {
  claim never panics
  claim every u: Int {
    every v: Int { not @is_protected(u, v) }
  }

  @tiles.fill(blank)
}

// Returns the protected pixels in so many of a strip's tiles, from `first` on, and around them.
internal inline fn surroundings(mask: Mask, strip: Int, first: Size, words: Size) -> Patch {
  proved require 0 < words <= mask.width().ceil_div(tile_width) - first,
    0 <= tile_height * strip < mask.height()
  claim result.spans(words)
  claim every y in -1..tile_height + 1 {
    every x in 0..min(tile_width * words, mask.width() - tile_width * first) {
      if 0 <= tile_height * strip + y < mask.height() {
        result.has(x, y) == mask.is_protected(tile_width * first + x, tile_height * strip + y)
      }
    }
  }

  Patch {
    above: mask.tiles[mask.index(strip - 1, first - 1)..][..words + 2],
    own: mask.tiles[mask.index(strip, first - 1)..][..words + 2],
    below: mask.tiles[mask.index(strip + 1, first - 1)..][..words + 2],
  }
}
