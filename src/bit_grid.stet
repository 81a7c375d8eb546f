// A bit for each point of a grid, such as a mask's pixels or a record's cells. Unlike a Bitmap, it
// keeps all of its rows.
import masks
import ./tile { Patch, Tile, bits_between, blank, tile_height, tile_width }

// The tiles are in strips, with a border of blank ones all around. Neighboring strips share the one
// between them.
pub type BitGrid { tiles: List<Tile>, columns: Size, rows: Size }
  claim if @columns > 0 and @rows > 0 {
    @tiles.size == (@rows.ceil_div(tile_height) + 2) * pitch_for(@columns) + 1
  }
  claim every pub method { @columns == old @columns and @rows == old @rows }

// Makes a grid with no bit set.
pub fn BitGrid.new(width: Size, height: Size) -> BitGrid {
  claim result.width() == width and result.height() == height
  claim every u: Int {
    every v: Int { not result.has(u, v) }
  }

  if width == 0 or height == 0 { return BitGrid { tiles: [], columns: width, rows: height } }
  size = (height.ceil_div(tile_height) + 2) * pitch_for(width) + 1
  BitGrid { tiles: List.filled(size, blank), columns: width, rows: height }
}

inline fn pitch_for(width: Size) -> Size { width.ceil_div(tile_width) + 1 }

inline fn BitGrid.index(self, strip: Int, word: Int) -> Int {
  (strip + 1) * pitch_for(@columns) + word + 1
}

inline fn BitGrid.word(self, y: Int, word: Int) -> edit u64 { @tiles[@index(y >> 3, word)][y & 7] }

pub fn BitGrid.width(self) -> Size { @columns }

pub fn BitGrid.height(self) -> Size { @rows }

pub fn BitGrid.has(self, x: Int, y: Int) -> Bool {
  claim never panics
  claim if result { 0 <= x < @width() and 0 <= y < @height() }

  0 <= x < @columns and 0 <= y < @rows and (@word(y, x >> 6) >> (x & 63)) & 1 == 1
}

// Returns the first bit that's set in row y from the column `left` on, or else the width.
internal fn BitGrid.next_set(self, left: Size, y: Size) -> Size {
  proved require left <= @width(), y < @height()
  claim never panics
  claim terminates
  claim left <= result <= @width() and (result == @width() or @has(result, y))
  claim every x in left..result { not @has(x, y) }

  for word in left / tile_width..@columns.ceil_div(tile_width) {
    bits = @word(y, word) & bits_between(left - tile_width * word, tile_width)
    if bits != 0 {
      return min(tile_width * word + masks.first_set_bit(bits), @columns)
    }
  }

  @columns
}

// Sets one bit, if it's in the grid.
pub fn BitGrid.set(edit self, x: Int, y: Int) {
  claim never panics
  claim every u in 0..@columns {
    every v in 0..@rows { @has(u, v) == ((old self).has(u, v) or (u == x and v == y)) }
  }

  if 0 <= x < @columns and 0 <= y < @rows { @word(y, x >> 6) |= u64(1) << (x & 63) }
}

// Sets the bits of a rectangle that are in the grid.
pub inline fn BitGrid.set_rectangle(edit self, x: Int, y: Int, width: Size, height: Size) {
  @fill_rectangle(x, y, width, height, value: true)
}

pub inline fn BitGrid.clear_rectangle(edit self, x: Int, y: Int, width: Size, height: Size) {
  @fill_rectangle(x, y, width, height, value: false)
}

inline fn BitGrid.fill_rectangle(
  edit self,
  x: Int,
  y: Int,
  width: Size,
  height: Size,
  value: Bool,
) {
  claim @columns == old @columns and @rows == old @rows
  claim every u in 0..@columns {
    every v in 0..@rows {
      @has(u, v)
        == if x <= u < x + width and y <= v < y + height { value } else { (old self).has(u, v) }
    }
  }

  if max(x, 0) >= @columns or max(y, 0) >= @rows { return }

  var at = max(x, 0)
  (right, bottom) = (min(x + width, @columns), min(y + height, @rows))
  while at < right {
    invariant max(x, 0) <= at <= max(right, max(x, 0))

    decreases right - at

    count = min(64 - at % 64, right - at)
    bits = (u64.max_value() >> (64 - count)) << (at % 64)
    for row in max(y, 0)..bottom {
      invariant every u in 0..@columns {
        every v in 0..@rows {
          @has(u, v)
            == if (x <= u < at and y <= v < bottom) or (at <= u < at + count and y <= v < row) {
              value
            } else {
              (old self).has(u, v)
            }
        }
      }

      @fill_bits(row, at / 64, bits, value)
    }

    at += count
  }
}

// Sets or clears some bits of one word of a row.
inline fn BitGrid.fill_bits(edit self, y: Int, word: Int, bits: u64, value: Bool) {
  proved require 0 <= y < @rows and 0 <= tile_width * word < @columns
  claim every u in 0..@columns {
    every v in 0..@rows {
      @has(u, v)
        == if v == y and has_bit(bits, u - tile_width * word) {
          value
        } else {
          (old self).has(u, v)
        }
    }
  }

  if value { @word(y, word) |= bits } else { @word(y, word) &= ~bits }
}

pub fn BitGrid.clear(edit self) {
  claim never panics
  claim every u: Int {
    every v: Int { not @has(u, v) }
  }

  @tiles.fill(blank)
}

// Returns the bits in so many of a strip's tiles, from `first` on, and around them.
internal inline fn BitGrid.surroundings(self, strip: Int, first: Size, words: Size) -> Patch {
  proved require 0 < words <= @width().ceil_div(tile_width) - first,
    0 <= tile_height * strip < @height()
  claim result.spans(words)
  claim every y in -1..tile_height + 1 {
    every x in 0..min(tile_width * words, @width() - tile_width * first) {
      if 0 <= tile_height * strip + y < @height() {
        result.has(x, y) == @has(tile_width * first + x, tile_height * strip + y)
      }
    }
  }

  Patch {
    above: @tiles[@index(strip - 1, first - 1)..][..words + 2],
    own: @tiles[@index(strip, first - 1)..][..words + 2],
    below: @tiles[@index(strip + 1, first - 1)..][..words + 2],
  }
}
