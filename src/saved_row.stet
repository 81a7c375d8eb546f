// A row's new colors, which are kept aside until they can be written. Much of a row doesn't change,
// so it holds only the groups of pixels that do.
import hint
import ./color { Group, Neighbors, Weights, group_at, group_size }
import ./layout { Layout, copy_available }
import ./tile { tile_height }
import ./weights { StripWeights }

// groups[i] goes at the position starts[i].
pub type SavedRow { groups: List<Group>, starts: List<Size>, count: Size }

pub fn SavedRow.new(width: Size) -> SavedRow {
  size = width.ceil_div(group_size)
  SavedRow { groups: List.filled(size, [0; group_size]), starts: List.filled(size, 0), count: 0 }
}

// Becomes the new colors of row y, which is in the strip that the weights are for.
pub simd fn SavedRow.mix(edit self, pixels: [u32], layout: Layout, strip: StripWeights, y: Size) {
  // There's no break at the frame's border, so a neighbor that's missing has no weight, and any
  // color can stand in for it.
  start = Size(layout.start_of(y))
  above = Size(layout.start_of(max(y - 1, 0)))
  below = Size(layout.start_of(min(y + 1, layout.height - 1)))
  if not (above <= start <= below) { panic("rows are in order") }

  edit groups = @groups[..]
  edit starts = @starts[..groups.size]
  var count: Size = 0
  strip.visit_row(y % tile_height, (x, weights) => {
    if start + x > 0 and below + x + group_size < pixels.size {
      groups[count] = mix_at(pixels, above + x, start + x, below + x, weights)
    } else {
      hint.cold_path()
      var copied = [u32(0); 3 * group_size + 2]
      copy_available(pixels, above + x, edit copied[..16])
      copy_available(pixels, start + x - 1, edit copied[16..34])
      copy_available(pixels, below + x, edit copied[34..])
      groups[count] = mix_at(copied, 0, 17, 34, weights)
    }

    starts[count] = x
    count += 1
  })

  @count = count
}

inline fn mix_at(pixels: [u32], above: Int, own: Int, below: Int, weights: Weights) -> Group {
  neighbors = Neighbors {
    above: group_at(pixels, above),
    below: group_at(pixels, below),
    left: group_at(pixels, own - 1),
    right: group_at(pixels, own + 1),
  }

  color.mix(group_at(pixels, own), neighbors, weights)
}

pub simd fn SavedRow.write_to(self, edit row: [u32]) {
  starts = @starts[..@count]
  for i, group in @groups[..starts.size] {
    start = starts[i]
    if start <= row.size - group_size {
      for x in 0..group_size { row[start + x] = group[x] }
    } else {
      row[start..].copy_from(group[..row.size - start])
    }
  }
}
