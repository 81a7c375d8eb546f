// Finds color breaks, which are the borders between neighboring pixels that look different.
import masks
import ./bitmap { Bitmap }
import ./color { Group, bytes_of, group_at, group_size }
import ./layout { Layout, copy_available }
import ./tile { blank, tile_height, tile_width }

// Two pixels differ if a channel does by more than the threshold. The frame's own border isn't a
// break.
pub data Breaks {
  threshold: u8,
  top: Bitmap,   // A bit is set if its pixel differs from the one above it.
  left: Bitmap,  // A bit is set if its pixel differs from the one on its left.
}

// Makes room for so many strips at a time.
pub fn Breaks.new(width: Size, strips: Size, threshold: u8) -> Breaks {
  Breaks { threshold, top: Bitmap(width, strips), left: Bitmap(width, strips) }
}

pub fn Breaks.clear(edit self, strip: Int) {
  @top.strip(strip).fill(blank)
  @left.strip(strip).fill(blank)
}

// Records the breaks in a strip of a frame.
pub fn Breaks.scan(edit self, pixels: [u32], layout: Layout, strip: Size) {
  if tile_height * (strip + 1) > layout.height { @clear(strip) }
  if layout.width > 0 { @scan_words(pixels, layout, strip, 0, @top.words()) }
}

// Records the breaks in a strip's tiles from `first` up to `end`, for the rows that the frame has.
pub simd fn Breaks.scan_words(
  edit self,
  pixels: [u32],
  layout: Layout,
  strip: Size,
  first: Size,
  end: Size,
) {
  require first < end

  (threshold, words) = (@threshold, end - first)
  edit tops = @top.strip(strip)[first..][..words]
  edit lefts = @left.strip(strip)[first..][..words]
  last_columns = u64.max_value() >> max(tile_width * end - layout.width, 0)
  for row in 0..min(layout.height - tile_height * strip, tile_height) {
    y = tile_height * strip + row
    start = Size(layout.start_of(y) + tile_width * first)
    above = Size(layout.start_of(max(y - 1, 0)) + tile_width * first)

    // Whole words are compared, even where they run past the row, and those bits are then dropped.
    // Only the words from `low` up to `high` can be read without leaving the buffer.
    low = Int(start == 0)
    high = max(min(words, (pixels.size - start) / tile_width), low)
    if low < high {
      own = pixels[start + tile_width * low - 1..][..tile_width * (high - low) + 1]
      over = pixels[above + tile_width * low..][..tile_width * (high - low)]
      for k in 0..high - low {
        x = tile_width * k
        (tops[low + k][row], lefts[low + k][row]) =
          scan_word(own[x..x + tile_width + 1], over[x..x + tile_width], threshold)
      }
    }

    if low == 1 {
      (tops[0][row], lefts[0][row]) = scan_copy(pixels, 0, 0, threshold)
    }

    if high < words {
      x = tile_width * high
      (tops[high][row], lefts[high][row]) = scan_copy(pixels, start + x, above + x, threshold)
    }

    if first == 0 { lefts[0][row] &= ~u64(1) }
    tops[words - 1][row] &= last_columns
    lefts[words - 1][row] &= last_columns
  }
}

// Returns the breaks above 64 pixels, and those on their left. `own` starts a pixel early.
inline fn scan_word(own: [u32], above: [u32], threshold: u8) -> (u64, u64) {
  require own.size == tile_width + 1, above.size == tile_width

  var tops: u64 = 0, lefts: u64 = 0
  for part in 0..4 {
    x = group_size * part
    group = group_at(own, x + 1)
    tops |= u64(compare(group, group_at(above, x), threshold)) << x
    lefts |= u64(compare(group, group_at(own, x), threshold)) << x
  }

  (tops, lefts)
}

simd fn scan_copy(pixels: [u32], start: Int, above: Int, threshold: u8) -> (u64, u64) {
  var own = [u32(0); tile_width + 1], over = [u32(0); tile_width]
  copy_available(pixels, start - 1, edit own)
  copy_available(pixels, above, edit over)
  scan_word(own, over, threshold)
}

// Sets a bit for each pair of pixels that differ. A pixel is like another if clamping its channels
// to within the threshold of the other's changes nothing.
inline fn compare(own: Group, other: Group, threshold: u8) -> u16 {
  (a, b) = (bytes_of(own), bytes_of(other))
  var clamped = [u8(0); 64]
  for k in 0..64 {
    clamped[k] = max(min(b[k], a[k].saturating_add(threshold)), a[k].saturating_sub(threshold))
  }

  masks.bitmask_x16(x => clamped.load_le32(4 * x) != b.load_le32(4 * x))
}
