// Mixes the groups of a row that have weights. Its pixels and its layout are the crop's, and its
// columns count from the crop's left (blender.stet).
part proofs/mixing

import ./color { Group, Neighbors, Weights, channel, group_at, group_size }
import ./job { Job }
import ./layout { Layout, copy_available }
import ./mask { Mask }
import ./model { Picture }
import ./prefetcher { Prefetcher }
import ./rectangle { Rectangle }
import ./tile { done_up_to, tile_height }
import ./weights { StripWeights }

// Calls `store` with the position and the new colors of each group that may change in row y, from
// the column `left` up to `right`. The row is in the strip that the weights are for. The groups at
// the ends may run past those columns. For proofs, `done` is the group after the last that was
// stored.
internal inline fn mix_row(
  pixels: [u32],
  layout: Layout,
  strip: StripWeights,
  y: Size,
  left: Size,
  right: Size,
  edit ahead: Prefetcher,
  goal: ProofOnly<Goal>,
  edit done: ProofOnly<Int>,
  store: fn(Size, Group),
) {
  proved require can_mix(pixels, layout, strip, y, goal), done == left / group_size
  proved require left == goal.left, right == goal.right

  proof rows_are_in_buffer(pixels, layout, goal)

  // There's no break at the frame's border, so a neighbor that's missing has no weight, and any
  // color can stand in for it.
  start = layout.start_of(y)
  above = layout.start_of(max(y - 1, 0))
  below = layout.start_of(min(y + 1, layout.height - 1))

  // A group is read with a pixel to spare on each side, even where that's outside the row. Only
  // those up to `direct` can be without leaving the buffer.
  (first, groups) = (left / group_size, right.ceil_div(group_size))
  direct = if start == 0 { 0 } else { min((pixels.size - below - 1) / group_size, groups) }
  if direct > first {
    size = group_size * direct
    rows = Rows {
      above: pixels[above..][..size],
      own: pixels[start - 1..][..size + 2],
      below: pixels[below..][..size],
    }

    var prefetcher = copy ahead
    strip.visit_row(y % tile_height, first, direct, edit done, (x, weights) => {
      prefetcher.fetch(pixels, 1)
      group = rows.mix(x, weights)
      proof group_is_next(pixels, layout, strip, goal, done, x, rows, x, group)
      store(x, group)
    })

    ahead = prefetcher
  }

  if direct < groups {
    strip.visit_row(y % tile_height, max(direct, first), groups, edit done, (x, weights) => {
      var over = [u32(0); group_size], own = [u32(0); group_size + 2], under = [u32(0); group_size]
      copy_available(pixels, above + x, edit over)
      copy_available(pixels, start + x - 1, edit own)
      copy_available(pixels, below + x, edit under)
      rows = Rows { above: over, own, below: under }
      group = rows.mix(0, weights)
      proof group_is_next(pixels, layout, strip, goal, done, x, rows, 0, group)
      store(x, group)
    })
  }

  proof untouched_pixels_stay(pixels, layout, strip, goal, done, groups)
}

// The row that's mixed starts one pixel early.
type Rows { above: [u32], own: [u32], below: [u32] }

inline fn Rows.mix(self, x: Size, weights: Weights) -> Group {
  claim every k in 0..group_size { is_mixed(result[k], self, x + k, weights, k) }

  neighbors = Neighbors {
    above: group_at(@above, x),
    below: group_at(@below, x),
    left: group_at(@own, x),
    right: group_at(@own, x + 2),
  }

  color.mix(group_at(@own, x + 1), neighbors, weights)
}

// Writes row y's new colors from the column `left` up to `right` to the start of another buffer.
internal simd fn write_row(
  pixels: [u32],
  layout: Layout,
  strip: StripWeights,
  y: Size,
  left: Size,
  right: Size,
  edit ahead: Prefetcher,
  edit output: [u32],
  goal: ProofOnly<Goal>,
) {
  proved require can_mix(pixels, layout, strip, y, goal), right - left <= output.size
  proved require left == goal.left, right == goal.right
  claim never panics
  claim terminates
  claim goal.is_written_over(output, old output, 0)

  proof unfold layout.shows_row(pixels, goal.crop(layout), y)
  edit row = output[..right - left]
  row.copy_from(layout.row(pixels, y)[left..right])
  var done = done_up_to(left / group_size)
  mix_row(pixels, layout, strip, y, left, right, edit ahead, goal, edit done, (x, group) => {
    invariant goal.is_written(row, group_size * done)

    spec before = row
    put(edit row, x - left, group)
    proof group_is_written(goal, row, before, group_size * done, x, group)
  })

  proof row_is_written(goal, row, group_size * done)
}

// Leaves out any part of the group that's outside the row.
pub inline fn put(edit row: [u32], start: Int, group: Group) {
  claim is_put(row, old row, start, group)

  if 0 <= start <= row.size - group_size {
    for x in 0..group_size { row[start + x] = group[x] }
  } else {
    // Slicing a copy lets the group itself stay in a register.
    var part = [u32(0); group_size]
    for x in 0..group_size { part[x] = group[x] }
    (first, end) = (max(start, 0), min(start + group_size, row.size))
    row[first..end].copy_from(part[first - start..end - start])
  }
}
