// Finds color breaks, which are the borders between neighboring pixels that look different.
part proofs/breaks

import masks
import ./bitmap { Bitmap }
import ./color { Group, bytes_of, group_at, group_size }
import ./layers { Layer }
import ./layout { Layout, copy_available }
import ./model { Picture, differ }
import ./scene { Scene }
import ./tile { Axis, Tile, blank, has_pixel, tile_height, tile_width }

// Two pixels differ if a channel does by more than the threshold. The frame's own border isn't a
// break.
pub data Breaks {
  threshold: u8,
  top: Bitmap,   // A bit is set if its pixel differs from the one above it.
  left: Bitmap,  // A bit is set if its pixel differs from the one on its left.
  scene: ProofOnly<Scene> = proof_only(Scene {}),
}

// Makes room for so many strips at a time.
internal fn Breaks.new(width: Size, strips: Size, threshold: u8) -> Breaks {
  proved require 1 <= strips <= 256
  claim result.can_hold(width, strips) and result.threshold == threshold

  Breaks { threshold, top: Bitmap(width, strips), left: Bitmap(width, strips) }
}

internal fn Breaks.set_width(edit self, width: Size) {
  proved require @can_hold(width, 1)
  claim never panics
  claim terminates
  claim @top.is_resized(old @top, width) and @left.is_resized(old @left, width)

  @top.set_width(width)
  @left.set_width(width)
}

pub fn Breaks.clear(edit self, strip: Int) {
  claim never panics
  claim terminates
  claim @keeps_all_but(old self, strip)
  claim @top.is_blank(strip) and @left.is_blank(strip)

  @top.clear(strip)
  @left.clear(strip)
}

// Records the breaks in one of the band's strips.
internal fn Breaks.scan(edit self, pixels: [u32], layout: Layout, strip: Size) {
  proved require @can_scan(pixels, layout, strip), @scene.first <= strip < @scene.end
  claim never panics
  claim terminates
  claim @keeps_all_but(old self, strip) and @holds(strip, strip + 1)

  if tile_height * (strip + 1) > layout.height { @clear(strip) }
  if @top.words() > 0 { @scan_words(pixels, layout, strip, 0, @top.words()) }
  prove every word in 0..@top.words() { @scene.is_scanned(strip, word) } by {
    scene.near_tile_is_scanned(@scene, strip, word)
  }

  proof holds_strip(self, strip)
}

// Records the breaks in a strip's tiles from `first` up to `end`, for the rows that the frame has.
internal simd fn Breaks.scan_words(
  edit self,
  pixels: [u32],
  layout: Layout,
  strip: Size,
  first: Size,
  end: Size,
) {
  require first < end
  proved require @can_scan(pixels, layout, strip), end <= @top.words()
  proved require tile_height * (strip + 1) <= layout.height
    or every word in first..end { @is_blank(strip, word) }
  claim never panics
  claim terminates
  claim @keeps_all_but(old self, strip)
  claim every word in 0..@top.words() {
    if first <= word < end {
      @has_scanned(strip, word)
    } else {
      @top.tiles_of(strip)[word] == (old @top).tiles_of(strip)[word]
        and @left.tiles_of(strip)[word] == (old @left).tiles_of(strip)[word]
    }
  }

  prove @top.strip(strip) == @top.tiles_of(strip) and @left.strip(strip) == @left.tiles_of(strip)
  scan_rows(
    pixels,
    layout,
    @threshold,
    strip,
    first,
    end,
    edit @top.strip(strip),
    edit @left.strip(strip),
    proof_only(@scene.picture),
  )
  proof {
    bitmap.strip_was_written(@top, old @top, strip)
    bitmap.strip_was_written(@left, old @left, strip)
  }
}

inline fn scan_rows(
  pixels: [u32],
  layout: Layout,
  threshold: u8,
  strip: Size,
  first: Size,
  end: Size,
  edit all_tops: [Tile],
  edit all_lefts: [Tile],
  picture: ProofOnly<Picture>,
) {
  proved require first < end <= all_tops.size,
    all_tops.size == all_lefts.size,
    all_tops.size == layout.width.ceil_div(tile_width)
  proved require layout.shows(pixels, picture, tile_height * strip - 1),
    tile_height * strip < layout.height
  proved require tile_height * (strip + 1) <= layout.height
    or every word in first..end { all_tops[word] == blank and all_lefts[word] == blank }
  claim never panics
  claim all_tops.size == old all_tops.size and all_lefts.size == old all_lefts.size
  claim every word in 0..all_tops.size {
    if first <= word < end {
      is_scanned(all_tops[word], all_lefts[word], picture, threshold, strip, word)
    } else {
      all_tops[word] == (old all_tops)[word] and all_lefts[word] == (old all_lefts)[word]
    }
  }

  edit tops = all_tops[first..end]
  edit lefts = all_lefts[first..end]
  for row in 0..min(layout.height - tile_height * strip, tile_height) {
    scan_row(
      pixels,
      layout,
      threshold,
      tile_height * strip + row,
      row,
      first,
      edit tops,
      edit lefts,
      picture,
    )
  }
}

// Records the breaks of row y in the same row of each tile. Those start at the word `first`.
inline fn scan_row(
  pixels: [u32],
  layout: Layout,
  threshold: u8,
  y: Size,
  row: Int,
  first: Size,
  edit tops: [Tile],
  edit lefts: [Tile],
  picture: ProofOnly<Picture>,
) {
  proved require 0 < tops.size == lefts.size, first + tops.size <= layout.width.ceil_div(tile_width)
  proved require layout.shows(pixels, picture, y - 1), y < layout.height, 0 <= row < tile_height
  claim never panics
  claim every k in 0..tops.size {
    is_word((tops[k][row], lefts[k][row]), picture, threshold, tile_width * (first + k), y)
  }

  claim keeps_other_rows(tops, old tops, row) and keeps_other_rows(lefts, old lefts, row)

  start = Size(layout.start_of(y) + tile_width * first)
  above = Size(layout.start_of(max(y - 1, 0)) + tile_width * first)
  compare_rows(pixels, start, above, threshold, row, edit tops, edit lefts)
  spec (raw_tops, raw_lefts) = (tops, lefts)

  // Whole words were compared, even where they run past the row, so those bits are dropped.
  words = tops.size
  last_columns = u64.max_value() >> max(tile_width * (first + words) - layout.width, 0)
  if first == 0 { lefts[0][row] &= ~u64(1) }
  tops[words - 1][row] &= last_columns
  lefts[words - 1][row] &= last_columns
  prove every k in 0..words {
    is_word((tops[k][row], lefts[k][row]), picture, threshold, tile_width * (first + k), y)
  } by {
    x = tile_width * (first + k)

    trimmed_word_is_right(
      pixels,
      layout,
      picture,
      threshold,
      x,
      y,
      (raw_tops[k][row], raw_lefts[k][row]),
      (tops[k][row], lefts[k][row]),
    )
  }
}

// Compares a word of pixels for each tile, from `start` on, with those from `above` on.
inline fn compare_rows(
  pixels: [u32],
  start: Size,
  above: Size,
  threshold: u8,
  row: Int,
  edit tops: [Tile],
  edit lefts: [Tile],
) {
  proved require 0 < tops.size == lefts.size, 0 <= row < tile_height
  proved require above <= start, start + tile_width * (tops.size - 1) < pixels.size
  claim never panics
  claim every k in 0..tops.size {
    compares(
      (tops[k][row], lefts[k][row]),
      pixels,
      start + tile_width * k,
      above + tile_width * k,
      threshold,
    )
  }

  claim keeps_other_rows(tops, old tops, row) and keeps_other_rows(lefts, old lefts, row)

  // Only the words from `low` up to `high` can be read without leaving the buffer.
  words = tops.size
  low = Int(start == 0)
  high = max(min(words, (pixels.size - start) / tile_width), low)
  if low < high {
    own = pixels[start + tile_width * low - 1..][..tile_width * (high - low) + 1]
    over = pixels[above + tile_width * low..][..tile_width * (high - low)]
    for k in 0..high - low {
      invariant every done in low..low + k {
        compares(
          (tops[done][row], lefts[done][row]),
          pixels,
          start + tile_width * done,
          above + tile_width * done,
          threshold,
        )
      }

      x = tile_width * k
      found = scan_word(own[x..x + tile_width + 1], over[x..x + tile_width], threshold)
      (tops[low + k][row], lefts[low + k][row]) = found
    }
  }

  if low == 1 {
    (tops[0][row], lefts[0][row]) = scan_copy(pixels, 0, 0, threshold)
  }

  if high < words {
    x = tile_width * high
    (tops[high][row], lefts[high][row]) = scan_copy(pixels, start + x, above + x, threshold)
  }
}

// Returns the breaks above 64 pixels, and those on their left. `own` starts a pixel early.
inline fn scan_word(own: [u32], above: [u32], threshold: u8) -> (u64, u64) {
  require own.size == tile_width + 1, above.size == tile_width
  claim every k in 0..64 {
    has_bit(result.0, k) == differ(own[k + 1], above[k], threshold)
  }

  claim every k in 0..64 {
    has_bit(result.1, k) == differ(own[k + 1], own[k], threshold)
  }

  var tops: u64 = 0, lefts: u64 = 0
  for quarter in 0..4 {
    invariant every k in 0..64 {
      has_bit(tops, k) == (k < group_size * quarter and differ(own[k + 1], above[k], threshold))
    }

    invariant every k in 0..64 {
      has_bit(lefts, k) == (k < group_size * quarter and differ(own[k + 1], own[k], threshold))
    }

    x = group_size * quarter
    group = group_at(own, x + 1)
    tops |= u64(compare(group, group_at(above, x), threshold)) << x
    lefts |= u64(compare(group, group_at(own, x), threshold)) << x
  }

  (tops, lefts)
}

simd fn scan_copy(pixels: [u32], start: Int, above: Int, threshold: u8) -> (u64, u64) {
  proved require 0 <= above <= start <= pixels.size
  claim never panics
  claim compares(result, pixels, start, above, threshold)

  var own = [u32(0); tile_width + 1], over = [u32(0); tile_width]
  copy_available(pixels, start - 1, edit own)
  copy_available(pixels, above, edit over)
  scan_word(own, over, threshold)
}

// Sets a bit for each pair of pixels that differ. A pixel is like another if clamping its channels
// to within the threshold of the other's changes nothing.
pub inline fn compare(own: Group, other: Group, threshold: u8) -> u16 {
  claim every x in 0..group_size { has_bit(result, x) == differ(own[x], other[x], threshold) }

  b = bytes_of(other)
  clamped = clamp_near(b, bytes_of(own), threshold)

  masks.bitmask_x16(x => clamped.load_le32(4 * x) != b.load_le32(4 * x))
}

inline fn clamp_near(bytes: [u8; 64], to: [u8; 64], threshold: u8) -> [u8; 64] {
  claim every k in 0..64 {
    (result[k] != bytes[k]) == ((Int(to[k]) - Int(bytes[k])).abs() > threshold)
  }

  var clamped = [u8(0); 64]
  for k in 0..64 {
    clamped[k] =
      max(min(bytes[k], to[k].saturating_add(threshold)), to[k].saturating_sub(threshold))
  }

  clamped
}
