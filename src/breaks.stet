// Finds color breaks, which are the borders between neighboring pixels that look different.
import masks
import ./bitmap { Bitmap }
import ./color { Group, bytes_of, group_at, group_size }
import ./layout { Layout, copy_available }
import ./tile { blank, tile_height, tile_width }

pub data Breaks {
  top: Bitmap,   // A bit is set if its pixel differs from the one above it.
  left: Bitmap,  // A bit is set if its pixel differs from the one on its left.
}

// Makes room for so many strips at a time.
pub fn Breaks.new(width: Size, strips: Size) -> Breaks {
  Breaks { top: Bitmap.ring(width, strips), left: Bitmap.ring(width, strips) }
}

pub fn Breaks.clear(edit self, strip: Int) {
  @top.strip(strip).fill(blank)
  @left.strip(strip).fill(blank)
}

// Records the breaks in a strip of a frame. Two pixels differ if a channel does by more than the
// threshold. The frame's own border isn't a break.
pub simd fn Breaks.scan(edit self, pixels: [u32], layout: Layout, threshold: u8, strip: Size) {
  require layout.fits(pixels), tile_height * strip < layout.height

  rows = min(layout.height - tile_height * strip, tile_height)
  if rows < tile_height { @clear(strip) }
  words = @top.words()
  if words == 0 { return }

  edit tops = @top.strip(strip)[..words]
  edit lefts = @left.strip(strip)[..words]
  last_columns = u64.max_value() >> (tile_width * words - layout.width)
  for row in 0..rows {
    y = tile_height * strip + row
    (start, above) = (Size(layout.start_of(y)), Size(layout.start_of(max(y - 1, 0))))

    // Whole words are compared, even where they run past the row. Those bits are then dropped.
    first = Int(start == 0)
    end = max(min(words, (pixels.size - start) / tile_width), first)
    if first < end {
      own = pixels[start + tile_width * first - 1..][..tile_width * (end - first) + 1]
      over = pixels[above + tile_width * first..][..tile_width * (end - first)]
      for k in 0..end - first {
        at = tile_width * k
        (tops[first + k][row], lefts[first + k][row]) =
          scan_word(own[at..at + tile_width + 1], over[at..at + tile_width], threshold)
      }
    }

    if first == 1 {
      (tops[0][row], lefts[0][row]) = scan_copy(pixels, 0, 0, threshold)
    }

    if end < words {
      x = tile_width * end
      (tops[end][row], lefts[end][row]) = scan_copy(pixels, start + x, above + x, threshold)
    }

    lefts[0][row] &= ~u64(1)
    tops[words - 1][row] &= last_columns
    lefts[words - 1][row] &= last_columns
  }
}

// Returns the breaks above 64 pixels, and those on their left. `own` starts a pixel early.
inline fn scan_word(own: [u32], above: [u32], threshold: u8) -> (u64, u64) {
  require own.size == tile_width + 1, above.size == tile_width

  var tops: u64 = 0, lefts: u64 = 0
  for part in 0..4 {
    x = group_size * part
    group = group_at(own, x + 1)
    tops |= u64(compare(group, group_at(above, x), threshold)) << x
    lefts |= u64(compare(group, group_at(own, x), threshold)) << x
  }

  (tops, lefts)
}

simd fn scan_copy(pixels: [u32], start: Int, above: Int, threshold: u8) -> (u64, u64) {
  var own = [u32(0); tile_width + 1], over = [u32(0); tile_width]
  copy_available(pixels, start - 1, edit own)
  copy_available(pixels, above, edit over)
  scan_word(own, over, threshold)
}

// Sets a bit for each pair of pixels that differ. A pixel is like another if clamping its channels
// to within the threshold of the other's changes nothing.
inline fn compare(own: Group, other: Group, threshold: u8) -> u16 {
  (a, b) = (bytes_of(own), bytes_of(other))
  var clamped = [u8(0); 64]
  for k in 0..64 {
    clamped[k] = max(min(b[k], a[k].saturating_add(threshold)), a[k].saturating_sub(threshold))
  }

  masks.bitmask_x16(x => clamped.load_le32(4 * x) != b.load_le32(4 * x))
}
