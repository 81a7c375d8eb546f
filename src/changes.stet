// Brings a row of an output buffer up to date, and finds which part of it changed.
import masks
import ./color { group_at, group_size }

// Makes `shown` the same as `fresh`. Returns the first position that changed and the one after the
// last, or none if they were the same already.
internal simd fn copy_changes(fresh: [u32], edit shown: [u32]) -> (Int, Int)? {
  require fresh.size == shown.size

  var first = 0, end = fresh.size
  while first + group_size <= end and is_same_group(fresh, shown, first) { first += group_size }
  while first < end and fresh[first] == shown[first] { first += 1 }
  if first == end { return none }

  while first + group_size <= end and is_same_group(fresh, shown, end - group_size) {
    end -= group_size
  }

  while fresh[end - 1] == shown[end - 1] { end -= 1 }
  shown[first..end].copy_from(fresh[first..end])
  (first, end)
}

inline fn is_same_group(a: [u32], b: [u32], start: Size) -> Bool {
  (own, other) = (group_at(a, start), group_at(b, start))
  masks.bitmask_x16(x => own[x] != other[x]) == 0
}
