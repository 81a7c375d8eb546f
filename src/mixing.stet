// Mixes the groups of a row that have weights.
import hint
import ./color { Group, Neighbors, Weights, group_at, group_size }
import ./layout { Layout, copy_available }
import ./prefetcher { Prefetcher }
import ./tile { tile_height }
import ./weights { StripWeights }

// Calls `store` with the position and the new colors of each group that may change in row y, which
// is in the strip that the weights are for. The last group may run past the row.
pub inline fn mix_row(
  pixels: [u32],
  layout: Layout,
  strip: StripWeights,
  y: Size,
  edit ahead: Prefetcher,
  store: fn(Size, Group),
) {
  if layout.width == 0 { return }

  // There's no break at the frame's border, so a neighbor that's missing has no weight, and any
  // color can stand in for it.
  start = layout.start_of(y)
  above = layout.start_of(max(y - 1, 0))
  below = layout.start_of(min(y + 1, layout.height - 1))

  // Groups are read past the row's ends, and only this much of it can be without leaving the
  // buffer.
  size = Size(if start == 0 { 0 } else { pixels.size - below - 1 })
  rows = Rows {
    above: pixels[above..][..size],
    own: pixels[max(start - 1, 0)..][..size + 2 * Int(start > 0)],
    below: pixels[below..][..size],
  }

  var prefetcher = copy ahead
  strip.visit_row(y % tile_height, (x, weights) => {
    prefetcher.fetch(pixels, 1)
    if x + group_size + 2 <= rows.own.size {
      store(x, rows.mix(x, weights))
    } else {
      hint.cold_path()
      var copied = [u32(0); 3 * group_size + 2]
      copy_available(pixels, above + x, edit copied[..16])
      copy_available(pixels, start + x - 1, edit copied[16..34])
      copy_available(pixels, below + x, edit copied[34..])
      store(
        x,
        Rows { above: copied[..16], own: copied[16..34], below: copied[34..] }.mix(0, weights),
      )
    }
  })

  ahead = prefetcher
}

// The row that's mixed starts one pixel early.
type Rows { above: [u32], own: [u32], below: [u32] }

inline fn Rows.mix(self, x: Size, weights: Weights) -> Group {
  neighbors = Neighbors {
    above: group_at(@above, x),
    below: group_at(@below, x),
    left: group_at(@own, x),
    right: group_at(@own, x + 2),
  }

  color.mix(group_at(@own, x + 1), neighbors, weights)
}

// Writes row y's new colors to another buffer.
pub simd fn write_row(
  pixels: [u32],
  layout: Layout,
  strip: StripWeights,
  y: Size,
  edit ahead: Prefetcher,
  edit output: [u32],
) {
  edit row = output[..layout.width]
  row.copy_from(layout.row(pixels, y))
  mix_row(pixels, layout, strip, y, edit ahead, (x, group) => put(edit row, x, group))
}

// Leaves out any part of the group that's past the row's end.
pub inline fn put(edit row: [u32], start: Size, group: Group) {
  if start <= row.size - group_size {
    for x in 0..group_size { row[start + x] = group[x] }
  } else {
    hint.cold_path()
    var part = [u32(0); group_size]
    for x in 0..group_size { part[x] = group[x] }
    row[start..].copy_from(part[..row.size - start])
  }
}
