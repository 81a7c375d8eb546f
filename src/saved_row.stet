// A row's new colors, which are kept aside until they can be written. Most of a row doesn't change,
// so it holds only the pixels that do.

type Change { x: Size, color: u32 }

pub type SavedRow { changes: List<Change>, count: Size }

pub fn SavedRow.new(width: Size) -> SavedRow {
  SavedRow { changes: List.filled(width, Change { x: 0, color: 0 }), count: 0 }
}

pub inline fn SavedRow.clear(edit self) { @count = 0 }

pub inline fn SavedRow.add(edit self, x: Size, color: u32) {
  @changes[@count] = Change { x, color }
  @count += 1
}

pub fn SavedRow.write_to(self, edit row: [u32]) {
  for change in @changes[..@count] { row[change.x] = change.color }
}
