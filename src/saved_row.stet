// A row's new colors, which are kept aside until they can be written. Much of a row doesn't change,
// so it holds only the groups of pixels that do.
import ./color { Group, group_size }
import ./layout { Layout }
import ./mixing
import ./prefetcher { Prefetcher }
import ./weights { StripWeights }

// groups[i] goes at the position starts[i].
pub type SavedRow { groups: List<Group>, starts: List<Size>, count: Size }

pub fn SavedRow.new(width: Size) -> SavedRow {
  size = width.ceil_div(group_size)
  SavedRow { groups: List.filled(size, [0; group_size]), starts: List.filled(size, 0), count: 0 }
}

// Becomes the new colors of row y, which is in the strip that the weights are for.
pub simd fn SavedRow.mix(
  edit self,
  pixels: [u32],
  layout: Layout,
  strip: StripWeights,
  y: Size,
  edit ahead: Prefetcher,
) {
  edit groups = @groups[..]
  edit starts = @starts[..groups.size]
  var count: Size = 0
  mixing.mix_row(pixels, layout, strip, y, edit ahead, (x, group) => {
    (starts[count], groups[count]) = (x, group)
    count += 1
  })

  @count = count
}

pub simd fn SavedRow.write_to(self, edit row: [u32]) {
  starts = @starts[..@count]
  for i, group in @groups[..starts.size] { mixing.put(edit row, starts[i], group) }
}
