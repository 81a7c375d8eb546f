// Remembers which parts of one output buffer are out of date, and which the last refresh changed.
//
// The frame is divided into square cells, so any number of marks fits in the same memory. A cell is
// *stale* if a mark could affect any of its pixels.
import ./mask { Mask }
import ./rectangle { Rectangle, between }

// A mark affects 64 pixels around it, and a cell adds up to 31. A refresh may reach 160 in all.
const cell_size = 32

// `stale` has a bit for each cell, where other masks have one for each pixel. It's ignored while
// the record is new, since everything is stale then. The list is the first `count` of `listed`.
pub type Record {
  pub readonly width: Size,
  pub readonly height: Size,
  is_new: Bool,
  stale: Mask,
  listed: List<Rectangle>,
  count: Size,
}
  claim @stale.width() == @width.ceil_div(cell_size)
    and @stale.height() == @height.ceil_div(cell_size)

// Makes a record that has the whole frame marked, and lists nothing yet.
pub fn Record.new(width: Size, height: Size) -> Record {
  (columns, rows) = (width.ceil_div(cell_size), height.ceil_div(cell_size))
  Record {
    width,
    height,
    is_new: true,
    stale: Mask(columns, rows),
    listed: List.filled(columns * rows, Rectangle(0, 0, 0, 0)),
    count: 0,
  }
}

// Notes that a rectangle's pixels or their protection have changed. Its parts that are outside the
// frame are ignored.
pub fn Record.mark(edit self, redrawn: Rectangle) {
  claim never allocates

  window = redrawn.affected_window(@width, @height)
  if window.is_empty() { return }

  (left, top) = (window.x / cell_size, window.y / cell_size)
  (right, bottom) = (window.right().ceil_div(cell_size), window.bottom().ceil_div(cell_size))
  @stale.protect_rectangle(left, top, right - left, bottom - top)
}

// Returns the rectangles to send to the display, which hold every pixel that the last refresh
// changed. They don't overlap.
pub fn Record.changes(self) -> [Rectangle] {
  claim never allocates

  @listed[..@count]
}

// A first refresh deals with the whole frame at once. Returns whether this is one.
internal fn Record.start_refresh(edit self) -> Bool {
  @count = 0
  if not @is_new { return false }

  @is_new = false
  @stale.clear()
  @list(Rectangle(0, 0, @width, @height))
  true
}

internal inline fn Record.columns(self) -> Size { @stale.width() }

internal inline fn Record.rows(self) -> Size { @stale.height() }

// Adds a rectangle to the list, if it has any pixels.
internal fn Record.list(edit self, changed: Rectangle) {
  if changed.is_empty() { return }

  @listed[@count] = changed
  @count += 1
}

// If a cell is stale, clears a block of them that has it at the top left, and returns its pixels.
// The block stops at a row that's stale any farther to a side. Going on would leave a tall, thin
// block there, which is slow, since each row is scanned for 64 pixels past both ends.
internal fn Record.take_window(edit self, left: Size, top: Size) -> Rectangle? {
  claim if result is some(window) { window.is_inside(@width, @height) and not window.is_empty() }

  right = run_end(@stale, left, top)
  if right == left { return none }

  var bottom = top + 1
  while not @stale.is_protected(left - 1, bottom) and run_end(@stale, left, bottom) == right {
    bottom += 1
  }

  @stale.unprotect_rectangle(left, top, right - left, bottom - top)
  between(
    cell_size * left,
    cell_size * top,
    min(cell_size * right, @width),
    min(cell_size * bottom, @height),
  )
}

// Returns the first cell of a row, from `left` on, that isn't stale.
fn run_end(stale: Mask, left: Size, row: Int) -> Int {
  claim result == left or (left < result <= stale.width() and 0 <= row < stale.height())

  var right = left
  while stale.is_protected(right, row) { right += 1 }
  right
}
