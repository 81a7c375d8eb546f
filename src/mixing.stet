// Mixes the groups of a row that have weights.
import hint
import ./color { Group, Neighbors, Weights, group_at, group_size }
import ./layout { Layout, copy_available }
import ./prefetcher { Prefetcher }
import ./tile { tile_height }
import ./weights { StripWeights }

// Calls `store` with the position and the new colors of each group that may change in row y, which
// is in the strip that the weights are for. The last group may run past the row.
pub inline fn mix_row(
  pixels: [u32],
  layout: Layout,
  strip: StripWeights,
  y: Size,
  edit ahead: Prefetcher,
  store: fn(Size, Group),
) {
  // There's no break at the frame's border, so a neighbor that's missing has no weight, and any
  // color can stand in for it.
  start = Size(layout.start_of(y))
  above = Size(layout.start_of(max(y - 1, 0)))
  below = Size(layout.start_of(min(y + 1, layout.height - 1)))
  if not (above <= start <= below) { panic("rows are in order") }

  var prefetcher = copy ahead
  strip.visit_row(y % tile_height, (x, weights) => {
    prefetcher.fetch(pixels, 1)
    if start + x > 0 and below + x + group_size < pixels.size {
      store(x, mix_at(pixels, above + x, start + x, below + x, weights))
    } else {
      hint.cold_path()
      var copied = [u32(0); 3 * group_size + 2]
      copy_available(pixels, above + x, edit copied[..16])
      copy_available(pixels, start + x - 1, edit copied[16..34])
      copy_available(pixels, below + x, edit copied[34..])
      store(x, mix_at(copied, 0, 17, 34, weights))
    }
  })

  ahead = prefetcher
}

inline fn mix_at(pixels: [u32], above: Int, own: Int, below: Int, weights: Weights) -> Group {
  neighbors = Neighbors {
    above: group_at(pixels, above),
    below: group_at(pixels, below),
    left: group_at(pixels, own - 1),
    right: group_at(pixels, own + 1),
  }

  color.mix(group_at(pixels, own), neighbors, weights)
}

// Writes row y's new colors to another buffer.
pub simd fn write_row(
  pixels: [u32],
  layout: Layout,
  strip: StripWeights,
  y: Size,
  edit ahead: Prefetcher,
  edit output: [u32],
) {
  edit row = output[..layout.width]
  row.copy_from(layout.row(pixels, y))
  mix_row(pixels, layout, strip, y, edit ahead, (x, group) => put(edit row, x, group))
}

// Leaves out any part of the group that's past the row's end.
pub inline fn put(edit row: [u32], start: Size, group: Group) {
  if start <= row.size - group_size {
    for x in 0..group_size { row[start + x] = group[x] }
  } else {
    hint.cold_path()
    var part = [u32(0); group_size]
    for x in 0..group_size { part[x] = group[x] }
    row[start..].copy_from(part[..row.size - start])
  }
}
