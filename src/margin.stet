// Finds the few tiles that matter beyond the strips next to a band.
//
// From there, only a tread that leaves the band can be affected, by its own length, its riser or
// its partner. Those all lie along the two sides of one column. So a tile matters only near a
// column whose edge has carried on in every row since the band.
import ./breaks { Breaks }
import ./layout { Layout }
import ./scene { Scene, spare_columns }
import ./tile { tile_height, tile_width }
import ./turns

// Has a bit for each such column, and a blank word at each end.
pub type Margin { columns: List<u64> }

pub fn Margin.new(width: Size) -> Margin {
  Margin { columns: List.filled(width.ceil_div(tile_width) + 2, u64(0)) }
}

// Starts again at the edge of a band.
pub fn Margin.restart(edit self) {
  words = @columns.size - 2
  @columns[1..=words].fill(u64.max_value())
}

// Scans the tiles of a strip that matter, and makes the rest blank. It has to be called for each
// strip in turn, going away from the band.
pub simd fn Margin.scan(
  edit self,
  edit breaks: Breaks,
  pixels: [u32],
  layout: Layout,
  strip: Size,
) {
  breaks.clear(strip)
  words = @columns.size - 2
  var start = 0
  for end in 0..=words {
    if end < words and @matters(end) { continue }
    if start < end { breaks.scan_words(pixels, layout, strip, start, end) }
    start = end + 1
  }

  (lefts, tops) = (breaks.left.around(strip, words), breaks.top.around(strip, words))
  for word in 0..words {
    edit columns = @columns[word + 1]
    if columns == 0 { continue }

    // The first row's turns depend on the strip above, which may not have been scanned.
    carried = turns.carries_on(lefts.at(word), tops.at(word), :columns)
    for y in 1..tile_height { columns &= carried[y] }
  }
}

inline fn Margin.matters(self, word: Int) -> Bool {
  before = @columns[word] >> (tile_width - spare_columns)
  after = @columns[word + 2] <<% (tile_width - spare_columns)
  before | @columns[word + 1] | after != 0
}
