// Finds color breaks, which are the borders between neighboring pixels that look different.
import masks
import ./bitmap { Bitmap }
import ./color { Group, bytes_of, group_at, group_size }
import ./layout { Layout, copy_available }
import ./tile { Tile, blank, tile_height, tile_width }

pub data Breaks {
  top: Bitmap,   // A bit is set if its pixel differs from the one above it.
  left: Bitmap,  // A bit is set if its pixel differs from the one on its left.
}

// Makes room for so many strips at a time.
pub fn Breaks.new(width: Size, strips: Size) -> Breaks {
  Breaks { top: Bitmap.ring(width, strips), left: Bitmap.ring(width, strips) }
}

pub fn Breaks.clear(edit self, strip: Int) {
  @top.strip(strip).fill(blank)
  @left.strip(strip).fill(blank)
}

// Records the breaks in a strip of a frame. Two pixels differ if a channel does by more than the
// threshold. The frame's own border isn't a break.
pub simd fn Breaks.scan(edit self, pixels: [u32], layout: Layout, threshold: u8, strip: Size) {
  require layout.fits(pixels), tile_height * strip < layout.height

  y = tile_height * strip
  rows = min(layout.height - y, tile_height)
  if rows < tile_height { @clear(strip) }
  edit tops = @top.strip(strip)
  edit lefts = @left.strip(strip)
  for word in 0..tops.size {
    x = tile_width * word
    area = Area {
      above: layout.start_of(max(y - 1, 0)) + x,
      start: layout.start_of(y) + x,
      stride: layout.stride,
      rows,
      columns: u64.max_value() >> max(x + tile_width - layout.width, 0),
      is_first: word == 0,
    }

    if area.start > 0 and area.start + (rows - 1) * area.stride + tile_width <= pixels.size {
      scan_tile(pixels, area, threshold, edit tops[word], edit lefts[word])
    } else {
      scan_copy(pixels, area, threshold, edit tops[word], edit lefts[word])
    }
  }
}

// Where a tile's pixels are in a buffer.
type Area {
  above: Int,  // The start of the row above the tile
  start: Int,
  stride: Size,
  rows: Size,
  columns: u64,    // Has a bit for each one that's in the frame
  is_first: Bool,  // Whether the tile is at the frame's left border
}

// Reads the tile's whole width and one pixel before it, even where that's outside the frame.
inline fn scan_tile(pixels: [u32], area: Area, threshold: u8, edit top: Tile, edit left: Tile) {
  var above = [[u32(0); group_size]; 4]
  first = pixels[area.above..][..tile_width]
  for part in 0..4 { above[part] = group_at(first, group_size * part) }

  for y in 0..area.rows {
    row = pixels[area.start + y * area.stride - 1..][..tile_width + 1]
    var tops: u64 = 0, lefts: u64 = 0
    for part in 0..4 {
      x = group_size * part
      own = group_at(row, x + 1)
      tops |= u64(compare(own, above[part], threshold)) << x
      lefts |= u64(compare(own, group_at(row, x), threshold)) << x
      above[part] = own
    }

    top[y] = tops & area.columns
    left[y] = lefts & area.columns & ~u64(area.is_first)
  }
}

simd fn scan_copy(pixels: [u32], area: Area, threshold: u8, edit top: Tile, edit left: Tile) {
  stride = tile_width + 1
  var copied = [u32(0); (tile_height + 1) * (tile_width + 1)]
  copy_available(pixels, area.above, edit copied[..tile_width])
  for y in 0..area.rows {
    copy_available(
      pixels,
      area.start + y * area.stride - 1,
      edit copied[(y + 1) * stride..][..stride],
    )
  }

  scan_tile(
    copied,
    Area { ..area, above: 0, start: stride + 1, stride },
    threshold,
    edit top,
    edit left,
  )
}

// Sets a bit for each pair of pixels that differ. A pixel is like another if clamping its channels
// to within the threshold of the other's changes nothing.
inline fn compare(own: Group, other: Group, threshold: u8) -> u16 {
  (a, b) = (bytes_of(own), bytes_of(other))
  var clamped = [u8(0); 64]
  for k in 0..64 {
    clamped[k] = max(min(b[k], a[k].saturating_add(threshold)), a[k].saturating_sub(threshold))
  }

  masks.bitmask_x16(x => clamped.load_le32(4 * x) != b.load_le32(4 * x))
}
