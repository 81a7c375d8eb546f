// Why the changes of each row add up to those of a window.
part of changes

proof fn row_is_bounded(layout: Layout, output: [u32], before: [u32], area: Rectangle) {
  spec start = area.y * layout.stride + area.x
  spec end = start + area.width

  require area.is_inside(layout.width, layout.height), area.height == 1
  require output.size == before.size,
    (layout.height - 1) * layout.stride + layout.width <= output.size
  require every i in 0..output.size { start <= i < end or output[i] == before[i] }
  require 0 <= start <= end <= output.size
  require start == end or (output[start] != before[start] and output[end - 1] != before[end - 1])

  claim bounds_changes(area, layout.picture_in(before), layout.picture_in(output))

  (a, b) = (layout.picture_in(before), layout.picture_in(output))
  prove every y in 0..layout.height {
    every x in 0..layout.width { area.contains(x, y) or not is_changed(a, b, x, y) }
  }

  if start < end { layouts.pixel_has_place(layout, output, area.x, area.y) }
}

// A picture went from a to b within one rectangle, and then to c within another that's apart from
// it.
pub spec fn are_steps(
  first: Rectangle,
  second: Rectangle,
  a: Picture,
  b: Picture,
  c: Picture,
) -> Bool {
  a.width == b.width
    and a.height == b.height
    and bounds_changes(first, a, b)
    and bounds_changes(second, b, c)
    and not first.overlaps(second)
}

pub proof fn changes_add_up(
  first: Rectangle,
  second: Rectangle,
  both: Rectangle,
  a: Picture,
  b: Picture,
  c: Picture,
) {
  require are_steps(first, second, a, b, c), both.is_join_of(first, second)
  claim bounds_changes(both, a, c)

  if not first.is_empty() { stays_tight(first, a, b, a, c) }
  if not second.is_empty() { stays_tight(second, b, c, a, c) }
}

// Only the pixels in a rectangle decide whether it's tight.
pub proof fn stays_tight(area: Rectangle, a: Picture, b: Picture, c: Picture, d: Picture) {
  require is_tight(area, a, b)
  require every y in area.y..area.y + area.height {
    every x in area.x..area.x + area.width { is_changed(a, b, x, y) == is_changed(c, d, x, y) }
  }

  claim is_tight(area, c, d)
}
