// Remembers which parts of one output buffer are out of date, and which the last refresh changed.
//
// The frame is divided into square cells, so any number of marks fits in the same memory. A cell is
// *stale* if a mark could affect any of its pixels.
import ./mask { Mask }
import ./rectangle { Rectangle, between }

// A mark affects 64 pixels around it, and a cell adds up to 31. A refresh may reach 160 in all.
const cell_size = 32

// `stale` has a bit for each cell, where other masks have one for each pixel. It's ignored while
// the record is new, since everything is stale then. The list is the first `count` of `listed`.
pub type Record {
  pub readonly width: Size,
  pub readonly height: Size,
  is_new: Bool,
  stale: Mask,
  listed: List<Rectangle>,
  count: Size,
}

// Makes a record that has the whole frame marked, and lists nothing yet.
pub fn Record.new(width: Size, height: Size) -> Record {
  (columns, rows) = (width.ceil_div(cell_size), height.ceil_div(cell_size))
  Record {
    width,
    height,
    is_new: true,
    stale: Mask(columns, rows),
    listed: List.filled(columns * rows, Rectangle(0, 0, 0, 0)),
    count: 0,
  }
}

// Notes that a rectangle's pixels or their protection have changed. Its parts that are outside the
// frame are ignored.
pub fn Record.mark(edit self, redrawn: Rectangle) {
  claim never allocates

  window = redrawn.affected_window(@width, @height)
  if window.is_empty() { return }

  (left, top) = (window.x / cell_size, window.y / cell_size)
  (right, bottom) = (window.right().ceil_div(cell_size), window.bottom().ceil_div(cell_size))
  @stale.protect_rectangle(left, top, right - left, bottom - top)
}

// Returns the rectangles to send to the display, which hold every pixel that the last refresh
// changed. They don't overlap.
pub fn Record.changes(self) -> [Rectangle] {
  claim never allocates

  @listed[..@count]
}

// Clears the marks, and calls `update` with windows that cover the stale cells once each. That
// returns the part of its window that changed, and those parts become the list.
internal inline fn Record.refresh(edit self, update: fn(Rectangle) -> Rectangle) {
  @count = 0
  if @width == 0 or @height == 0 { return }

  if @is_new {
    whole = Rectangle(0, 0, @width, @height)
    _ = update(whole)
    @list(whole)
    @stale.clear()
    @is_new = false
    return
  }

  for row in 0..@stale.height() {
    for column in 0..@stale.width() {
      if not @stale.is_protected(column, row) { continue }
      changed = update(@take_window(column, row))
      if not changed.is_empty() { @list(changed) }
    }
  }
}

fn Record.list(edit self, changed: Rectangle) {
  @listed[@count] = changed
  @count += 1
}

// Clears a block of stale cells from its top left one, and returns its pixels. It stops at a row
// that's stale any farther to a side, or that would leave a tall, thin block there. Those are slow,
// since each row is scanned for 64 pixels past both ends.
fn Record.take_window(edit self, left: Size, top: Size) -> Rectangle {
  right = run_end(@stale, left, top)
  var bottom = top + 1
  while not @stale.is_protected(left - 1, bottom) and run_end(@stale, left, bottom) == right {
    bottom += 1
  }

  @stale.unprotect_rectangle(left, top, right - left, bottom - top)
  between(
    cell_size * left,
    cell_size * top,
    min(cell_size * right, @width),
    min(cell_size * bottom, @height),
  )
}

// Returns the first cell of a row, from `left` on, that isn't stale.
fn run_end(stale: Mask, left: Size, row: Int) -> Int {
  var right = left
  while stale.is_protected(right, row) { right += 1 }
  right
}
