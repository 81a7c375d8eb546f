// Brings a row of an output buffer up to date, and finds which part of it changed.
part proofs/changes

import masks
import ./color { group_at, group_size }
import ./layout as layouts { Layout }
import ./model { Picture }
import ./rectangle { Rectangle }

// Puts new colors in row y from the column x on. Returns the smallest rectangle that holds every
// pixel that changed.
internal inline fn update_row(
  fresh: [u32],
  edit output: [u32],
  layout: Layout,
  x: Size,
  y: Size,
) -> Rectangle {
  proved require layout.fits(output), x + fresh.size <= layout.width, y < layout.height
  claim is_copied(fresh, output, old output, y * layout.stride + x)
  claim bounds_changes(result, layout.picture_in(old output), layout.picture_in(output))
  claim result.is_within(Rectangle(x, y, fresh.size, 1))

  (first, end) = copy_changes(fresh, edit output[layout.start_of(y) + x..][..fresh.size])
  changed = Rectangle(x + first, y, end - first, 1)
  proof row_is_bounded(layout, output, old output, changed)
  changed
}

// Makes `shown` the same as `fresh`. Returns the first position that changed and the one after the
// last, which are equal if none did.
simd fn copy_changes(fresh: [u32], edit shown: [u32]) -> (Size, Size) {
  require fresh.size == shown.size
  claim never panics
  claim terminates
  claim shown == fresh and result.0 <= result.1 <= fresh.size
  claim every i in 0..fresh.size { result.0 <= i < result.1 or fresh[i] == (old shown)[i] }
  claim if result.0 < result.1 {
    fresh[result.0] != (old shown)[result.0] and fresh[result.1 - 1] != (old shown)[result.1 - 1]
  }

  first = same_at_start(fresh, shown)
  end = first + end_of_changes(fresh[first..], shown[first..])
  shown[first..end].copy_from(fresh[first..end])
  (first, end)
}

// Returns the first position where two rows differ, or else their size.
inline fn same_at_start(a: [u32], b: [u32]) -> Size {
  require a.size == b.size
  claim result == a.size or (result < a.size and a[result] != b[result])
  claim every i in 0..result { a[i] == b[i] }

  var first: Size = 0
  while first + group_size <= a.size and is_same_group(a, b, first) { first += group_size }
  while first < a.size and a[first] == b[first] { first += 1 }
  first
}

// Returns the position after the last where two rows differ, or else 0.
inline fn end_of_changes(a: [u32], b: [u32]) -> Size {
  require a.size == b.size
  claim result == 0 or (result <= a.size and a[result - 1] != b[result - 1])
  claim every i in result..a.size { a[i] == b[i] }

  var end: Size = a.size
  while end >= group_size and is_same_group(a, b, end - group_size) { end -= group_size }
  while end > 0 and a[end - 1] == b[end - 1] { end -= 1 }
  end
}

inline fn is_same_group(a: [u32], b: [u32], start: Size) -> Bool {
  require start + group_size <= a.size, a.size == b.size
  claim if result {
    every i in start..start + group_size { a[i] == b[i] }
  }

  (own, other) = (group_at(a, start), group_at(b, start))
  masks.bitmask_x16(x => own[x] != other[x]) == 0
}

// The claims on what changed are written in terms of these definitions.

pub spec fn is_changed(before: Picture, after: Picture, x: Int, y: Int) -> Bool {
  before.contains(x, y) and before.at(x, y) != after.at(x, y)
}

// Whether a rectangle has a changed pixel in its first and last row and column.
pub spec fn is_tight(area: Rectangle, before: Picture, after: Picture) -> Bool {
  opaque

  (right, bottom) = (area.x + area.width, area.y + area.height)
  (any x in area.x..right { is_changed(before, after, x, area.y) })
    and (any x in area.x..right { is_changed(before, after, x, bottom - 1) })
    and (any y in area.y..bottom { is_changed(before, after, area.x, y) })
    and (any y in area.y..bottom { is_changed(before, after, right - 1, y) })
}

// Whether a rectangle is the smallest that holds every changed pixel.
pub spec fn bounds_changes(area: Rectangle, before: Picture, after: Picture) -> Bool {
  (area.is_empty() or is_tight(area, before, after)) and every y in 0..before.height {
    every x in 0..before.width { area.contains(x, y) or not is_changed(before, after, x, y) }
  }
}

// Whether a buffer has some pixels from `start` on, and is otherwise as it was before.
pub spec fn is_copied(pixels: [u32], buffer: [u32], before: [u32], start: Int) -> Bool {
  buffer.size == before.size and every i in 0..buffer.size {
    buffer[i] == if start <= i < start + pixels.size { pixels[i - start] } else { before[i] }
  }
}
