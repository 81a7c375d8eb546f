// Finds color breaks, which are the borders between neighboring pixels that look different.
import masks
import ./bitmap { Bitmap }
import ./layout { Layout }

// A frame's breaks, with the frame read as lines of pixels. The lines are its rows, or its columns
// once it has been transposed. The comments describe rows.
pub data Breaks {
  along: Bitmap,   // A bit is set if its pixel differs from the one above it.
  across: Bitmap,  // A bit is set if its pixel differs from the one on its left.
}

pub fn Breaks.new(length: Size, lines: Size) -> Breaks {
  Breaks { along: Bitmap(length, lines), across: Bitmap(length, lines) }
}

// Records the breaks in a frame's rows. Two pixels differ if a channel does by more than the
// threshold. The frame's own border isn't a break.
pub simd fn Breaks.scan(edit self, pixels: [u32], layout: Layout, threshold: u8) {
  require layout.fits(pixels)

  @along.reset(layout.width, layout.height)
  @across.reset(layout.width, layout.height)
  if layout.width == 0 { return }

  for y in 0..layout.height {
    row = layout.row(pixels, y)
    above = layout.row(pixels, max(y - 1, 0))
    var carry: u64 = 0
    for word in 0..@along.words_per_line() {
      @along.set_word(y, word, compare(row, above, 64 * word, threshold))
      on_right = compare(row[..row.size - 1], row[1..], 64 * word, threshold)
      @across.set_word(y, word, (on_right <<% 1) | carry)
      carry = on_right >> 63
    }
  }
}

// Becomes the breaks of the same frame, read by columns.
pub fn Breaks.transpose_from(edit self, other: Breaks) {
  @along.transpose_from(other.across)
  @across.transpose_from(other.along)
}

// Compares up to 64 pairs of pixels from `at` on, and sets a bit for each pair that differs.
inline fn compare(a: [u32], b: [u32], at: Size, threshold: u8) -> u64 {
  require a.size == b.size

  if at >= a.size { return 0 }
  if a.size < 64 {
    var bits: u64 = 0
    for k in at..a.size { bits |= u64(differ(a[k], b[k], threshold)) << (k - at) }
    return bits
  }

  // The last block of a row overlaps the one before it.
  start = min(at, a.size - 64)
  compare_block(a[start..start + 64], b[start..start + 64], threshold) >> (at - start)
}

fn differ(a: u32, b: u32, threshold: u8) -> Bool {
  x = a.le_bytes()
  y = b.le_bytes()
  for k in 0..4 {
    if excess(x[k], y[k], threshold) != 0 { return true }
  }

  false
}

// Each channel gets a vector lane of its own, which is three times as fast as a lane for each
// pixel.
inline fn compare_block(a: [u32], b: [u32], threshold: u8) -> u64 {
  require a.size == 64, b.size == 64

  var bits: u64 = 0
  for group in 0..4 {
    var x = [u8(0); 64], y = [u8(0); 64], over = [u8(0); 64]
    for k in 0..16 { x.store_le32(4 * k, a[16 * group + k]) }
    for k in 0..16 { y.store_le32(4 * k, b[16 * group + k]) }
    for k in 0..64 { over[k] = excess(x[k], y[k], threshold) }
    bits |= u64(masks.bitmask_x16(k => over.load_le32(4 * k) != 0)) << (16 * group)
  }

  bits
}

inline fn excess(a: u8, b: u8, threshold: u8) -> u8 {
  (max(a, b) - min(a, b)).saturating_sub(threshold)
}
