// A row's new colors, which are kept aside until they can be written. Much of a row doesn't change,
// so it holds only the groups of pixels that do.
import ./color { Group, group_size }
import ./layout { Layout }
import ./mixing { Goal }
import ./prefetcher { Prefetcher }
import ./tile { nothing_done }
import ./weights { StripWeights }

// groups[i] goes at the position starts[i].
pub type SavedRow { groups: List<Group>, starts: List<Size>, count: Size }
  claim @count <= @groups.size and @starts.size == @groups.size

pub fn SavedRow.new(width: Size) -> SavedRow {
  claim result.has_width(width)

  size = width.ceil_div(group_size)
  SavedRow { groups: List.filled(size, [0; group_size]), starts: List.filled(size, 0), count: 0 }
}

// Becomes the new colors of row y, which is in the strip that the weights are for.
internal simd fn SavedRow.mix(
  edit self,
  pixels: [u32],
  layout: Layout,
  strip: StripWeights,
  y: Size,
  edit ahead: Prefetcher,
  goal: ProofOnly<Goal>,
) {
  proved require mixing.can_mix(pixels, layout, strip, y, goal),
    @has_width(layout.width),
    goal.is_whole_row()
  claim never panics
  claim terminates
  claim @has_width(layout.width) and @holds(goal)

  edit groups = @groups[..]
  edit starts = @starts[..groups.size]
  var count: Size = 0, done = nothing_done()
  mixing.mix_row(
    pixels,
    layout,
    strip,
    y,
    0,
    layout.width,
    edit ahead,
    goal,
    edit done,
    (x, group) => {
      invariant count <= done
        and count <= groups.size
        and end_of(starts, count) == group_size * done
      invariant are_in_order(groups, starts, count, goal)

      (starts[count], groups[count]) = (x, group)
      count += 1
    },
  )

  @count = count
}

simd fn SavedRow.write_to(self, edit row: [u32], goal: ProofOnly<Goal>) {
  proved require @holds(goal), goal.is_written(row, 0)
  claim never panics
  claim terminates
  claim goal.is_written(row, row.size)

  starts = @starts[..@count]
  for i, group in @groups[..starts.size] {
    spec before = row
    mixing.put(edit row, starts[i], group)
    proof mixing.group_is_written(goal, row, before, end_of(@starts, i), starts[i], group)
  }
}

// Writes it over row y of a frame.
internal inline fn SavedRow.write_at(
  self,
  edit frame: [u32],
  layout: Layout,
  y: Size,
  goal: ProofOnly<Goal>,
) {
  proved require @holds(goal),
    goal.y == y,
    layout.width == goal.picture.width,
    layout.shows_row(frame, goal.picture, y)
  claim goal.is_written_over(frame, old frame, y * layout.stride)

  @write_to(edit frame[layout.start_of(y)..][..layout.width], goal)
}

pub spec fn SavedRow.has_width(self, width: Int) -> Bool {
  @groups.size == width.ceil_div(group_size)
}

// Whether it has all of a row's pixels that change.
pub spec fn SavedRow.holds(self, goal: Goal) -> Bool {
  goal.is_whole_row()
    and are_in_order(@groups, @starts, @count, goal)
    and goal.keeps(end_of(@starts, @count), goal.picture.width)
}

spec fn are_in_order(groups: [Group], starts: [Size], count: Int, goal: Goal) -> Bool {
  count <= min(groups.size, starts.size)
    and every i in 0..count { goal.is_next(end_of(starts, i), starts[i], groups[i]) }
}

// Where the first few groups end.
spec fn end_of(starts: [Size], count: Int) -> Int {
  if 0 < count <= starts.size { starts[count - 1] + group_size } else { 0 }
}
