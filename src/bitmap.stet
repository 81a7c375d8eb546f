// A packed bitmap, with one bit for each pixel. It's stored as strips of tiles, from the top down.
//
// It has a border of blank tiles, so code that looks at a bit's surroundings needs no cases for the
// edges.
import ./tile { Patch, Tile, blank, tile_height, tile_width }

// The pitch is the number of tiles from one strip to the next.
pub type Bitmap {
  tiles: List<Tile>,
  pitch: Size,
  pub readonly length: Size,
  pub readonly lines: Size,
}

// Makes a blank bitmap, with `length` bits in each line.
pub fn Bitmap.new(length: Size, lines: Size) -> Bitmap {
  pitch = pitch_for(length)
  Bitmap { tiles: List.filled(size_for(pitch, lines), blank), pitch, length, lines }
}

// Neighboring strips share the blank tile between them.
fn pitch_for(length: Size) -> Size { length.ceil_div(tile_width) + 1 }

fn size_for(pitch: Size, lines: Size) -> Size { (lines.ceil_div(tile_height) + 2) * pitch + 1 }

// Clears every bit, and gives the bitmap a shape that's no larger than the one it was made with.
pub fn Bitmap.reset(edit self, length: Size, lines: Size) {
  (@pitch, @length, @lines) = (pitch_for(length), length, lines)
  @tiles[..size_for(@pitch, lines)].fill(blank)
}

pub inline fn Bitmap.words_per_line(self) -> Int { @pitch - 1 }

inline fn Bitmap.index(self, strip: Int, word: Int) -> Int { (strip + 1) * @pitch + word + 1 }

pub inline fn Bitmap.tile(self, strip: Int, word: Int) -> edit Tile { @tiles[@index(strip, word)] }

pub inline fn Bitmap.patch(self, strip: Int, word: Int) -> Patch {
  Patch {
    above: @tiles[@index(strip - 1, word - 1)..][..3],
    own: @tiles[@index(strip, word - 1)..][..3],
    below: @tiles[@index(strip + 1, word - 1)..][..3],
  }
}

pub inline fn Bitmap.word(self, y: Int, word: Int) -> edit u64 { @tile(y >> 3, word)[y & 7] }

pub inline fn Bitmap.set_word(edit self, y: Int, word: Int, bits: u64) { @word(y, word) = bits }

pub inline fn Bitmap.has(self, y: Int, x: Int) -> Bool { (@word(y, x >> 6) >> (x & 63)) & 1 == 1 }

// Sets a row's bits from `start` up to `end`.
pub fn Bitmap.set_range(edit self, y: Int, start: Size, end: Int) {
  var at = start
  while at < end {
    count = min(64 - at % 64, end - at)
    @word(y, at / 64) |= (u64.max_value() >> (64 - count)) << (at % 64)
    at += count
  }
}

// Returns the 64 bits that begin at a position, which may be as low as -64.
pub inline fn Bitmap.window(self, y: Int, x: Int) -> u64 {
  join(@word(y, x >> 6), @word(y, (x >> 6) + 1), x & 63)
}

// Returns 64 bits of a pair of words, from an offset in the low one.
inline fn join(low: u64, high: u64, offset: Int) -> u64 {
  require 0 <= offset < 64

  (low >> offset) | ((high <<% 1) <<% (63 - offset))
}

// Becomes a copy of `other` with its lines and positions exchanged, so that its columns can be
// scanned a word at a time.
pub simd fn Bitmap.transpose_from(edit self, other: Bitmap) {
  @reset(other.lines, other.length)
  var block = [u64(0); 64]
  for strip in 0..@words_per_line() {
    height = min(64, other.lines - 64 * strip)
    block.fill(0)
    for word in 0..other.words_per_line() {
      var seen: u64 = 0
      for k in 0..height {
        block[k] = other.word(64 * strip + k, word)
        seen |= block[k]
      }

      if seen == 0 { continue }
      transpose(edit block)
      for k in 0..min(64, @lines - 64 * word) { @set_word(64 * word + k, strip, block[k]) }
      block.fill(0)
    }
  }
}

// Transposes 64 by 64 bits, by exchanging two of its quarters, then two of each quarter's, and so
// on.
inline fn transpose(edit block: [u64; 64]) {
  exchange<32>(edit block, 0x0000_0000_ffff_ffff)
  exchange<16>(edit block, 0x0000_ffff_0000_ffff)
  exchange<8>(edit block, 0x00ff_00ff_00ff_00ff)
  exchange<4>(edit block, 0x0f0f_0f0f_0f0f_0f0f)
  exchange<2>(edit block, 0x3333_3333_3333_3333)
  exchange<1>(edit block, 0x5555_5555_5555_5555)
}

inline fn exchange<side>(edit block: [u64; 64], low_halves: u64) {
  for square in 0..32 / side {
    for k in 0..side {
      upper = 2 * side * square + k
      changes = ((block[upper] >> side) ^ block[upper + side]) & low_halves
      block[upper] ^= changes <<% side
      block[upper + side] ^= changes
    }
  }
}
