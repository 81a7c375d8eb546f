// Why a measured stair is the model's.
part of stairs

// The direction of a riser, if there is one.
pub spec fn direction_of(outline: Outline, axis: Axis, line: Int, at: Int) -> Direction {
  if outline.steps(axis, :falling, line, at) { :falling } else { :rising }
}

// The treads on the two sides of a riser, before they're cut to fit each other.
pub spec fn length_before(outline: Outline, axis: Axis, line: Int, at: Int) -> Int {
  outline.tread_before(axis, line + direction_of(outline, axis, line, at).edge_before(), at)
}

pub spec fn length_after(outline: Outline, axis: Axis, line: Int, at: Int) -> Int {
  outline.tread_after(axis, line + direction_of(outline, axis, line, at).edge_after(), at)
}

// Whether either of a riser's treads counts as long, once they're cut.
pub spec fn are_long(before: Int, after: Int) -> Bool {
  min(before, 2 * after) > max_short or min(after, 2 * before) > max_short
}

pub spec fn is_long(outline: Outline, axis: Axis, line: Int, at: Int) -> Bool {
  opaque

  claim if result {
    outline.is_riser(axis, line, at)
      and 0 <= line < position_of(axis, outline.height, outline.width)
      and 0 < at < position_of(axis, outline.width, outline.height)
  } by {
    model.riser_ends_treads(outline, axis, line, at)
  }

  outline.is_riser(axis, line, at)
    and are_long(length_before(outline, axis, line, at), length_after(outline, axis, line, at))
}

// The riser's ramps are in the pixels from here up to `end_of`.
pub spec fn start_of(outline: Outline, axis: Axis, line: Int, at: Int) -> Int {
  at
    - (min(length_before(outline, axis, line, at), 2 * length_after(outline, axis, line, at)) + 1)
      / 2
}

pub spec fn end_of(outline: Outline, axis: Axis, line: Int, at: Int) -> Int {
  at
    + (min(length_after(outline, axis, line, at), 2 * length_before(outline, axis, line, at)) + 1)
      / 2
}

pub spec fn Stair.is_at(self, outline: Outline, axis: Axis, line: Int, at: Int) -> Bool {
  @starts_right(outline, axis, line, at)
    and @after
      == min(length_after(outline, axis, line, at), 2 * length_before(outline, axis, line, at))
}

pub spec fn Stair.starts_right(self, outline: Outline, axis: Axis, line: Int, at: Int) -> Bool {
  outline.is_riser(axis, line, at)
    and @direction == direction_of(outline, axis, line, at)
    and @before
      == min(length_before(outline, axis, line, at), 2 * length_after(outline, axis, line, at))
}

pub proof fn treads_are_in_frame(outline: Outline, axis: Axis, line: Int, at: Int) {
  require outline.is_riser(axis, line, at)
  claim length_before(outline, axis, line, at) <= at
  claim at + length_after(outline, axis, line, at)
    <= position_of(axis, outline.width, outline.height)
}

// Whether there's a riser, and its edges are known for so far before it and after it. A tread never
// gets as far as a strip that has no breaks in it or next to it, so those needn't be known.
pub spec fn can_measure(
  edges: Edges,
  axis: Axis,
  line: Int,
  at: Int,
  before: Int,
  after: Int,
) -> Bool {
  edges.has_width(edges.outline.width)
    and edges.outline.is_riser(axis, line, at)
    and edges.outline.height <= 1 << 56
    and if axis is :rows {
      edges.holds(:rows, line >> 3, ((line + 1) >> 3) + 1)
    } else {
      knows(edges, (at + 1 - before) >> 3, ((at + after - 1) >> 3) + 1)
    }
}

pub spec fn knows(edges: Edges, first: Int, end: Int) -> Bool {
  every strip in first..end { knows_strip(edges, strip) }
}

pub spec fn knows_strip(edges: Edges, strip: Int) -> Bool {
  opaque

  edges.holds(:columns, strip, strip + 1)
    or (layers.is_empty(edges.outline, strip - 1)
      and layers.is_empty(edges.outline, strip)
      and layers.is_empty(edges.outline, strip + 1))
}

spec fn is_inside(bitmap: Bitmap, axis: Axis, edge: Int, at: Int) -> Bool {
  0 <= edge <= 1 << 57
    and 0 <= at <= 1 << 57
    and if axis is :rows {
      at < tile_width * bitmap.words()
    } else {
      edge <= tile_width * bitmap.words()
    }
}

spec fn is_run_before(straight: Bitmap, axis: Axis, edge: Int, at: Int, length: Int) -> Bool {
  1 <= length <= max_tread
    and (length == max_tread or not straight.bit_at(axis, edge, at - length))
    and every position in at - length + 1..at { straight.bit_at(axis, edge, position) }
}

spec fn is_run_after(straight: Bitmap, axis: Axis, edge: Int, at: Int, length: Int) -> Bool {
  1 <= length <= max_tread
    and (length == max_tread or not straight.bit_at(axis, edge, at + length))
    and every position in at + 1..at + length { straight.bit_at(axis, edge, position) }
}

proof fn riser_is_held(edges: Edges, axis: Axis, line: Int, at: Int) {
  require can_measure(edges, axis, line, at, 1, 1)
  claim 0 <= line < position_of(axis, edges.outline.height, edges.outline.width)
  claim 0 < at < position_of(axis, edges.outline.width, edges.outline.height)
  claim edges.falling.bit_at(axis, line, at) == edges.outline.steps(axis, :falling, line, at)

  model.riser_ends_treads(edges.outline, axis, line, at)
  if axis is :rows {
    bitmap.has_layer_bit(edges.falling, edges.layer(axis, :risers(:falling)), at, line)
  } else {
    bitmap.has_layer_bit(edges.falling, edges.layer(axis, :risers(:falling)), line, at)
  }
}

// Takes a corner that's next to the riser, or to a straight corner of the same edge.
proof fn corner_is_held(edges: Edges, axis: Axis, line: Int, edge: Int, beside: Int, at: Int) {
  require line <= edge <= line + 1, beside - 1 <= at <= beside + 1
  require edges.outline.is_riser(axis, line, beside)
    or edges.outline.is_straight(axis, edge, beside)
  require if axis is :rows {
    edges.holds(:rows, line >> 3, ((line + 1) >> 3) + 1)
  } else {
    knows_strip(edges, at >> 3)
  }

  claim edges.straight.bit_at(axis, edge, at) == edges.outline.is_straight(axis, edge, at)

  if axis is :rows {
    bitmap.has_layer_bit(edges.straight, edges.layer(axis, :straight), at, edge)
  } else {
    bitmap.has_layer_bit(edges.straight, edges.layer(axis, :straight), edge, at)
  }
}

proof fn run_before_is_tread(edges: Edges, axis: Axis, line: Int, edge: Int, at: Int, length: Int) {
  require can_measure(edges, axis, line, at, max_tread, 1),
    line <= edge <= line + 1,
    is_run_before(edges.straight, axis, edge, at, length)
  claim length == edges.outline.tread_before(axis, edge, at)

  shorter = min(length, edges.outline.tread_before(axis, edge, at))
  if shorter < max_tread {
    corner_is_held(edges, axis, line, edge, at - shorter + 1, at - shorter)
  }
}

proof fn run_after_is_tread(
  edges: Edges,
  axis: Axis,
  line: Int,
  edge: Int,
  at: Int,
  length: Int,
  limit: Int,
) {
  require can_measure(edges, axis, line, at, 1, limit),
    line <= edge <= line + 1,
    is_run_after(edges.straight, axis, edge, at, length)
  claim min(length, limit) == min(edges.outline.tread_after(axis, edge, at), limit)

  shorter = min(length, edges.outline.tread_after(axis, edge, at))
  if shorter < min(limit, max_tread) {
    corner_is_held(edges, axis, line, edge, at + shorter - 1, at + shorter)
  }
}
