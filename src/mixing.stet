// Mixes the groups of a row that have weights.
import ./color { Group, Neighbors, Weights, group_at, group_size }
import ./layout { Layout, copy_available }
import ./prefetcher { Prefetcher }
import ./tile { tile_height }
import ./weights { StripWeights }

// Calls `store` with the position and the new colors of each group that may change in row y, which
// is in the strip that the weights are for. The last group may run past the row.
pub inline fn mix_row(
  pixels: [u32],
  layout: Layout,
  strip: StripWeights,
  y: Size,
  edit ahead: Prefetcher,
  store: fn(Size, Group),
) {
  // There's no break at the frame's border, so a neighbor that's missing has no weight, and any
  // color can stand in for it.
  start = layout.start_of(y)
  above = layout.start_of(max(y - 1, 0))
  below = layout.start_of(min(y + 1, layout.height - 1))

  // A group is read with a pixel to spare on each side, even where that's outside the row. Only
  // this many can be without leaving the buffer.
  groups = layout.width.ceil_div(group_size)
  direct = if start == 0 { 0 } else { min((pixels.size - below - 1) / group_size, groups) }
  if direct > 0 {
    size = group_size * direct
    rows = Rows {
      above: pixels[above..][..size],
      own: pixels[start - 1..][..size + 2],
      below: pixels[below..][..size],
    }

    var prefetcher = copy ahead
    strip.visit_row(y % tile_height, 0, direct, (x, weights) => {
      prefetcher.fetch(pixels, 1)
      store(x, rows.mix(x, weights))
    })

    ahead = prefetcher
  }

  if direct == groups { return }
  strip.visit_row(y % tile_height, direct, groups, (x, weights) => {
    var over = [u32(0); group_size], own = [u32(0); group_size + 2], under = [u32(0); group_size]
    copy_available(pixels, above + x, edit over)
    copy_available(pixels, start + x - 1, edit own)
    copy_available(pixels, below + x, edit under)
    store(x, Rows { above: over, own, below: under }.mix(0, weights))
  })
}

// The row that's mixed starts one pixel early.
type Rows { above: [u32], own: [u32], below: [u32] }

inline fn Rows.mix(self, x: Size, weights: Weights) -> Group {
  neighbors = Neighbors {
    above: group_at(@above, x),
    below: group_at(@below, x),
    left: group_at(@own, x),
    right: group_at(@own, x + 2),
  }

  color.mix(group_at(@own, x + 1), neighbors, weights)
}

// Writes row y's new colors to another buffer.
pub simd fn write_row(
  pixels: [u32],
  layout: Layout,
  strip: StripWeights,
  y: Size,
  edit ahead: Prefetcher,
  edit output: [u32],
) {
  edit row = output[..layout.width]
  row.copy_from(layout.row(pixels, y))
  mix_row(pixels, layout, strip, y, edit ahead, (x, group) => put(edit row, x, group))
}

// Leaves out any part of the group that's past the row's end.
pub inline fn put(edit row: [u32], start: Size, group: Group) {
  if start <= row.size - group_size {
    for x in 0..group_size { row[start + x] = group[x] }
  } else {
    // Slicing a copy lets the group itself stay in a register.
    var part = [u32(0); group_size]
    for x in 0..group_size { part[x] = group[x] }
    row[start..].copy_from(part[..row.size - start])
  }
}
