// A packed bitmap, with one bit for each pixel. It's made of lines, which may be a frame's rows or
// its columns. Bit k of a line's word w is the one at position 64 * w + k.

// There are this many blank lines before the first line and after the last, and a blank word at
// each end of every line. So code that looks at a bit's surroundings needs no cases for the edges.
const margin = 3

// The pitch is the number of words from one line to the next.
pub type Bitmap {
  words: List<u64>,
  pitch: Size,
  pub readonly length: Size,
  pub readonly lines: Size,
}

// Makes a blank bitmap, with `length` bits in each line.
pub fn Bitmap.new(length: Size, lines: Size) -> Bitmap {
  pitch = pitch_for(length)
  Bitmap { words: List.filled(size_for(pitch, lines), u64(0)), pitch, length, lines }
}

// Neighboring lines share the blank word between them.
fn pitch_for(length: Size) -> Size { length.ceil_div(64) + 1 }

fn size_for(pitch: Size, lines: Size) -> Size { (lines + 2 * margin) * pitch + 1 }

// Clears every bit, and gives the bitmap a shape that's no larger than the one it was made with.
pub fn Bitmap.reset(edit self, length: Size, lines: Size) {
  (@pitch, @length, @lines) = (pitch_for(length), length, lines)
  @words[..size_for(@pitch, lines)].fill(0)
}

pub inline fn Bitmap.words_per_line(self) -> Int { @pitch - 1 }

inline fn Bitmap.index(self, line: Int, word: Int) -> Int { (line + margin) * @pitch + word + 1 }

pub inline fn Bitmap.word(self, line: Int, word: Int) -> u64 { @words[@index(line, word)] }

pub inline fn Bitmap.set_word(edit self, line: Int, word: Int, bits: u64) {
  @words[@index(line, word)] = bits
}

pub inline fn Bitmap.has(self, line: Int, position: Int) -> Bool {
  (@word(line, position >> 6) >> (position & 63)) & 1 == 1
}

// Sets a line's bits from `start` up to `end`.
pub fn Bitmap.set_range(edit self, line: Int, start: Size, end: Int) {
  var at = start
  while at < end {
    count = min(64 - at % 64, end - at)
    @words[@index(line, at / 64)] |= (u64.max_value() >> (64 - count)) << (at % 64)
    at += count
  }
}

// Returns the 64 bits that begin at a position, which may be as low as -64.
pub inline fn Bitmap.window(self, line: Int, position: Int) -> u64 {
  at = @index(line, position >> 6)
  join(@words[at], @words[at + 1], position & 63)
}

// Returns 64 bits of a pair of words, from an offset in the low one.
inline fn join(low: u64, high: u64, offset: Int) -> u64 {
  require 0 <= offset < 64

  (low >> offset) | ((high <<% 1) <<% (63 - offset))
}

// Becomes a copy of `other` with its lines and positions exchanged, so that its columns can be
// scanned a word at a time.
pub simd fn Bitmap.transpose_from(edit self, other: Bitmap) {
  @reset(other.lines, other.length)
  var block = [u64(0); 64]
  for strip in 0..@words_per_line() {
    height = min(64, other.lines - 64 * strip)
    block.fill(0)
    for word in 0..other.words_per_line() {
      var seen: u64 = 0
      for k in 0..height {
        block[k] = other.word(64 * strip + k, word)
        seen |= block[k]
      }

      if seen == 0 { continue }
      transpose(edit block)
      for k in 0..min(64, @lines - 64 * word) { @set_word(64 * word + k, strip, block[k]) }
      block.fill(0)
    }
  }
}

// Transposes 64 by 64 bits, by exchanging two of its quarters, then two of each quarter's, and so
// on.
inline fn transpose(edit block: [u64; 64]) {
  exchange<32>(edit block, 0x0000_0000_ffff_ffff)
  exchange<16>(edit block, 0x0000_ffff_0000_ffff)
  exchange<8>(edit block, 0x00ff_00ff_00ff_00ff)
  exchange<4>(edit block, 0x0f0f_0f0f_0f0f_0f0f)
  exchange<2>(edit block, 0x3333_3333_3333_3333)
  exchange<1>(edit block, 0x5555_5555_5555_5555)
}

inline fn exchange<side>(edit block: [u64; 64], low_halves: u64) {
  for square in 0..32 / side {
    for k in 0..side {
      upper = 2 * side * square + k
      changes = ((block[upper] >> side) ^ block[upper + side]) & low_halves
      block[upper] ^= changes <<% side
      block[upper + side] ^= changes
    }
  }
}
