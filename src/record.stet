// Remembers which parts of one output buffer are out of date, and which the last refresh changed.
//
// The frame is divided into square cells, so any number of marks fits in the same memory. A cell is
// *stale* if a mark could affect any of its pixels.
part proofs/record

import ./bit_grid { BitGrid }
import ./changes { bounds_changes, is_changed, is_tight }
import ./model { Picture }
import ./rectangle { Rectangle, between }

// A mark affects 64 pixels around it, and a cell adds up to 31. A refresh may reach 160 in all.
const cell_size = 32

// `stale` has a bit for each cell. It's ignored while the record is unused, since everything is
// stale then. The list is the first `count` of `listed`.
pub type Record {
  pub readonly width: Size,
  pub readonly height: Size,
  is_unused: Bool,
  last_threshold: u8,
  stale: BitGrid,
  listed: List<Rectangle>,
  count: Size,
}
  claim @stale.width() == @width.ceil_div(cell_size)
    and @stale.height() == @height.ceil_div(cell_size)
  claim @count <= @listed.size == @stale.width() * @stale.height()

// Makes a record that has the whole frame marked, and lists nothing yet.
pub fn Record.new(width: Size, height: Size) -> Record {
  claim result.width == width and result.height == height
  claim result.is_unused() and result.changes().is_empty()

  (columns, rows) = (width.ceil_div(cell_size), height.ceil_div(cell_size))
  Record {
    width,
    height,
    is_unused: true,
    last_threshold: 0,
    stale: BitGrid(columns, rows),
    listed: List.filled(columns * rows, Rectangle(0, 0, 0, 0)),
    count: 0,
  }
}

// Notes that a rectangle's pixels or their protection have changed. Its parts that are outside the
// frame are ignored.
pub fn Record.mark(edit self, redrawn: Rectangle) {
  claim never allocates
  claim never panics
  claim terminates
  claim @has_same_size(old self) and @is_unused() == (old self).is_unused()
  claim @changes() == (old self).changes() and @last_threshold() == (old self).last_threshold()
  claim every y in 0..@height {
    every x in 0..@width {
      if (old self).is_stale(x, y) or redrawn.is_near(x, y, 64, @width, @height) {
        @is_stale(x, y)
      } else {
        not @is_stale(x, y) or redrawn.is_near(x, y, 160, @width, @height)
      }
    }
  }

  window = redrawn.affected_window(@width, @height)
  if window.is_empty() { return }

  (left, top) = (window.x / cell_size, window.y / cell_size)
  (right, bottom) = (window.right().ceil_div(cell_size), window.bottom().ceil_div(cell_size))
  @stale.set_rectangle(left, top, right - left, bottom - top)
}

// Returns the rectangles to send to the display, which hold every pixel that the last refresh
// changed. They don't overlap.
pub fn Record.changes(self) -> [Rectangle] {
  claim never allocates
  claim never panics

  @listed[..@count]
}

// Notes the threshold that a refresh is about to use. A different one could change any pixel, so
// that marks the whole frame.
internal fn Record.use_threshold(edit self, threshold: u8) {
  claim never panics
  claim terminates
  claim @has_same_size(old self) and @is_unused() == (old self).is_unused()
  claim @last_threshold() == threshold and @marks_what_is_due(old self, threshold)

  if threshold == @last_threshold { return }

  @last_threshold = threshold
  @mark(Rectangle(0, 0, @width, @height))
}

// Empties the list, and returns whether this is the first refresh. That one has to write the whole
// frame, so it's listed and its marks are cleared.
internal fn Record.start_refresh(edit self) -> Bool {
  claim never panics
  claim result == (old self).is_unused() and @has_same_size(old self)
  claim if result {
    @is_up_to_date() and @lists_whole_frame()
  } else {
    @changes().is_empty() and @has_same_marks(old self)
  }

  @count = 0
  if not @is_unused { return false }

  @is_unused = false
  @stale.clear()
  if @width > 0 and @height > 0 { @list(Rectangle(0, 0, @width, @height)) }
  true
}

internal inline fn Record.columns(self) -> Size { @stale.width() }

internal inline fn Record.rows(self) -> Size { @stale.height() }

// Adds a rectangle to the list, if it has any pixels.
internal fn Record.list(edit self, area: Rectangle) {
  proved require @changes().size < @columns() * @rows()
  claim never panics
  claim @has_same_marks(old self)
  claim @changes()
    == if area.is_empty() { (old self).changes() } else { (old self).changes() + [area] }

  if area.is_empty() { return }

  @listed[@count] = area
  @count += 1
}

// Returns the first stale cell of a row from the column `left` on, or else the number of columns.
// It passes over 64 at a time, since a wide frame has many.
internal fn Record.next_stale(self, left: Size, row: Size) -> Size {
  proved require @has_reached(left, row), left <= @columns(), row < @rows()
  claim never panics
  claim terminates
  claim left <= result and @is_next(result, row)

  @stale.next_set(left, row)
}

// Clears a block of stale cells that has this one at the top left, and returns its pixels.
// The block stops at a row that's stale any farther to a side. Going on would leave a tall, thin
// block there, which is slow, since each row is scanned for 64 pixels past both ends.
internal fn Record.take_window(edit self, left: Size, top: Size) -> Rectangle {
  proved require @is_next(left, top), left < @columns(), top < @rows()
  claim never panics
  claim terminates
  claim @has_same_size(old self) and @changes() == (old self).changes()
  claim @has_reached(left + 1, top)
  claim result.is_inside(@width, @height) and not result.is_empty() and @has_taken(old self, result)

  right = run_end(@stale, left, top)
  var bottom = top + 1
  while not @stale.has(left - 1, bottom) and run_end(@stale, left, bottom) == right {
    invariant top < bottom <= @rows()
    invariant every row in top..bottom {
      every column in left..right { @stale.has(column, row) }
    }

    decreases @rows() - bottom

    bottom += 1
  }

  @stale.clear_rectangle(left, top, right - left, bottom - top)
  between(
    cell_size * left,
    cell_size * top,
    min(cell_size * right, @width),
    min(cell_size * bottom, @height),
  )
}

// Returns the first cell of a row, from `left` on, that isn't stale.
fn run_end(stale: BitGrid, left: Size, row: Int) -> Int {
  claim never panics
  claim terminates
  claim result == left or (left < result <= stale.width() and 0 <= row < stale.height())
  claim not stale.has(result, row)
  claim every column in left..result { stale.has(column, row) }

  var right = left
  while stale.has(right, row) {
    decreases stale.width() - right

    right += 1
  }

  right
}

// The claims on records are written in terms of these definitions.

// Whether it has never been refreshed.
pub spec fn Record.is_unused(self) -> Bool { @is_unused }

// The threshold of its last refresh, if it has had one.
pub spec fn Record.last_threshold(self) -> u8 { @last_threshold }

// Whether the next refresh will write a pixel, even if the threshold stays the same.
pub spec fn Record.is_stale(self, x: Int, y: Int) -> Bool {
  0 <= x < @width
    and 0 <= y < @height
    and (@is_unused or @is_cell_stale(x / cell_size, y / cell_size))
}

// Whether a refresh with this threshold will write a pixel.
pub spec fn Record.is_due(self, threshold: u8, x: Int, y: Int) -> Bool {
  @is_stale(x, y) or (threshold != @last_threshold() and 0 <= x < @width and 0 <= y < @height)
}

pub spec fn Record.is_up_to_date(self) -> Bool {
  not @is_unused and every y in 0..@height {
    every x in 0..@width { not @is_stale(x, y) }
  }
}

pub spec fn Record.lists_whole_frame(self) -> Bool {
  @changes().size == Int(@width > 0 and @height > 0)
    and every area in @changes() { area == Rectangle(0, 0, @width, @height) }
}

// Whether the listed rectangles are apart, hold every changed pixel, and have no row or column to
// spare.
pub spec fn are_changes(listed: [Rectangle], before: Picture, after: Picture) -> Bool {
  (every i, area in listed {
    is_tight(area, before, after) and every j in 0..i { not area.overlaps(listed[j]) }
  })
    and every y in 0..before.height {
      every x in 0..before.width {
        not is_changed(before, after, x, y) or any area in listed { area.contains(x, y) }
      }
    }
}

// Whether each listed pixel was due, and has been brought up to date since.
pub spec fn Record.lists_only_due(self, start: Record, threshold: u8) -> Bool {
  every area in @changes() {
    every y in area.y..area.y + area.height {
      every x in area.x..area.x + area.width {
        start.is_due(threshold, x, y) and not @is_stale(x, y)
      }
    }
  }
}
