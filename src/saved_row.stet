// A row's new colors, which are kept aside until they can be written. Much of a row doesn't change,
// so it holds only the groups of pixels that do.
import ./color { Group, group_size }

// groups[i] goes at the position starts[i].
pub type SavedRow { groups: List<Group>, starts: List<Size>, count: Size }

pub fn SavedRow.new(width: Size) -> SavedRow {
  size = width.ceil_div(group_size)
  SavedRow { groups: List.filled(size, [0; group_size]), starts: List.filled(size, 0), count: 0 }
}

pub inline fn SavedRow.clear(edit self) { @count = 0 }

pub inline fn SavedRow.add(edit self, start: Size, group: Group) {
  @groups[@count] = group
  @starts[@count] = start
  @count += 1
}

pub simd fn SavedRow.write_to(self, edit row: [u32]) {
  for i, group in @groups[..@count] {
    start = @starts[i]
    if start <= row.size - group_size {
      for x in 0..group_size { row[start + x] = group[x] }
    } else {
      row[start..].copy_from(group[..row.size - start])
    }
  }
}
