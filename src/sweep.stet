// Follows the stairs of every column down a frame, so that they can be blended a row at a time.
//
// Each column holds just its current stair, and waits in the list of the next row that the stair
// reaches. So a row costs nothing for the columns that have no ramp in it.
import ./breaks { Breaks }
import ./stairs { Stair }
import ./turns { Risers }

const end_of_list = -1

type Column {
  stair: Stair,
  word: Int,       // The word that the stair's riser is in
  risers: Risers,  // The ones in that word that come after it
  next: Int,       // The next column that waits for the same row
}

const unstarted = Column {
  stair: Stair { at: 0, falls: false, before: 1, after: 1 },
  word: -1,
  risers: Risers { falling: 0, rising: 0 },
  next: end_of_list,
}

// waiting[y] is the first column in row y's list.
pub type Sweep { columns: List<Column>, waiting: List<Int> }

pub fn Sweep.new(width: Size, height: Size) -> Sweep {
  Sweep { columns: List.filled(width, unstarted), waiting: List.filled(height + 1, end_of_list) }
}

// Starts at the row `top`, which may be partway through a stair. The breaks are read by columns.
pub simd fn Sweep.start(edit self, breaks: Breaks, top: Int) {
  @columns.fill(unstarted)
  @waiting.fill(end_of_list)
  for x in 0..@columns.size { @load_stair(breaks, x, top) }
}

// Calls `visit` with each stair that blends a pixel of row y, and its column. It has to be called
// for each row in turn.
pub inline fn Sweep.visit_row(edit self, breaks: Breaks, y: Int, visit: fn(Int, Stair)) {
  while @waiting[y] != end_of_list {
    x = @waiting[y]
    @waiting[y] = @columns[x].next
    stair = @columns[x].stair
    visit(x, stair)

    // Two stairs share the middle pixel of an odd tread, so the next may begin in this same row.
    if y + 1 < stair.end() { @wait(x, y + 1) } else { @load_stair(breaks, x, y) }
  }
}

// Moves a column on to its next stair that reaches row y or a later one, if it has any.
inline fn Sweep.load_stair(edit self, breaks: Breaks, x: Int, y: Int) {
  edit column = @columns[x]
  loop {
    while stairs.take_stair(breaks, x, column.word, edit column.risers) is some(stair) {
      if stair.end() > y {
        column.stair = stair
        @wait(x, max(stair.start(), y))
        return
      }
    }

    column.word += 1
    if column.word >= breaks.across.words_per_line() { return }
    column.risers = turns.find_risers(breaks, x, column.word)
  }
}

inline fn Sweep.wait(edit self, x: Int, y: Int) {
  @columns[x].next = @waiting[y]
  @waiting[y] = x
}
