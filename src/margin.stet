// Finds the few tiles that matter beyond the strips next to a band.
//
// From there, only a tread that leaves the band can be affected, by its own length, its riser or
// its partner. Those all lie along the two sides of one column. So a tile matters only near a
// column whose edge has carried on in every row since the band.
part proofs/margin

import ./bitmap
import ./breaks { Breaks, holds_strip }
import ./layout { Layout }
import ./scene { Scene, carries_on, followed_column_is_seen, reach, spare_columns }
import ./layers { Layer }
import ./tile { Patch, has_pixel, tile_height, tile_width }
import ./turns

// Has a bit for each such column, in so many words, and a blank word at each end.
pub type Margin { columns: List<u64>, words: Size = 0 }
  claim @columns.size >= @words + 2 and @columns[0] == 0 and @columns[@words + 1] == 0

pub fn Margin.new(width: Size) -> Margin {
  claim result.can_hold(width)

  Margin { columns: List.filled(width.ceil_div(tile_width) + 2, u64(0)) }
}

// Changes its width, to no more than it was made with. It then has to be restarted.
internal fn Margin.set_width(edit self, width: Size) {
  proved require @can_hold(width)
  claim never panics
  claim @columns.size == old @columns.size and @has_width(width)

  words = width.ceil_div(tile_width)
  @columns[words + 1] = 0
  @words = words
}

// Starts again at the edge of a band.
internal fn Margin.restart(edit self) {
  claim never panics
  claim @columns.size == old @columns.size and @words == old @words and @follows_all()

  @columns[1..@words + 1].fill(u64.max_value())
}

// Scans the tiles of a strip that matter, and makes the rest blank. It has to be called for each
// strip in turn, going away from the band.
internal simd fn Margin.scan(
  edit self,
  edit breaks: Breaks,
  pixels: [u32],
  layout: Layout,
  strip: Size,
) {
  spec scene = (old breaks).scene
  proved require breaks.can_scan(pixels, layout, strip),
    @follows(scene, strip),
    scene.first < scene.end
  proved require scene.first - reach <= strip < scene.first
    or scene.end <= strip < scene.end + reach
  claim never panics
  claim terminates
  claim breaks.keeps_all_but(old breaks, strip) and breaks.holds(strip, strip + 1)
  claim @follows(scene, if strip < scene.first { strip - 1 } else { strip + 1 })

  breaks.clear(strip)
  words = @words
  var start = 0
  for end in 0..words + 1 {
    invariant breaks.keeps_all_but(old breaks, strip)
      and 0 <= start <= end
      and (end <= words or start == end)
    invariant every word in start..end { scene.is_scanned(strip, word) }
    invariant every word in 0..words {
      if word < start and scene.is_scanned(strip, word) {
        breaks.has_scanned(strip, word)
      } else {
        breaks.is_blank(strip, word)
      }
    }

    proof if end < words { scanned_tile_matters(self, scene, strip, end) }
    if end < words and @matters(end) { continue }
    if start < end { breaks.scan_words(pixels, layout, strip, start, end) }
    start = end + 1
  }

  proof holds_strip(breaks, strip)
  @follow(breaks, strip)
}

// Drops the columns whose edges don't carry on through a strip.
inline fn Margin.follow(edit self, breaks: Breaks, strip: Size) {
  spec scene = breaks.scene
  spec next = if strip < scene.first { strip - 1 } else { strip + 1 }
  proved require @follows(scene, strip),
    breaks.has_width(scene.picture.width),
    breaks.holds(strip, strip + 1)
  proved require scene.first < scene.end, turns.is_near(strip)
  proved require scene.first - reach <= strip < scene.first
    or scene.end <= strip < scene.end + reach
  claim never panics
  claim @follows(scene, next)

  words = @words
  (lefts, tops) = (breaks.left.around(strip, words), breaks.top.around(strip, words))
  spec left_layer = Layer { outline: scene.seen(), axis: :columns, kind: :breaks }
  spec top_layer = Layer { outline: scene.seen(), axis: :rows, kind: :breaks }
  proof {
    bitmap.patch_has_layer(breaks.left, left_layer, lefts, strip, 0, tile_height)
    bitmap.patch_has_layer(breaks.top, top_layer, tops, strip, 0, tile_height)
  }

  for word in 0..words {
    invariant every k in 0..words {
      are_followed(@columns[k + 1], scene, if k < word { next } else { strip }, k)
    }

    proof {
      layers.patch_moves(left_layer, lefts, lefts.at(word), strip, word, 0, tile_height)
      layers.patch_moves(top_layer, tops, tops.at(word), strip, word, 0, tile_height)
    }

    spec before = @columns[word + 1]
    if @columns[word + 1] != 0 {
      @columns[word + 1] &= carried_through(lefts.at(word), tops.at(word))
    }

    proof columns_move_on(
      before,
      @columns[word + 1],
      lefts.at(word),
      tops.at(word),
      scene,
      strip,
      word,
    )
  }
}

// The first row is left out, since its turns depend on the strip above, which may not have been
// scanned.
inline fn carried_through(lefts: Patch, tops: Patch) -> u64 {
  proved require lefts.spans(1), tops.spans(1)
  claim every x in 0..tile_width {
    has_bit(result, x) == carries_through(lefts, tops, x, tile_height)
  }

  carried = turns.carries_on(lefts, tops, :columns)
  var columns = u64.max_value()
  for y in 1..tile_height {
    invariant every x in 0..tile_width { has_bit(columns, x) == carries_through(lefts, tops, x, y) }

    columns &= carried[y]
  }

  columns
}

inline fn Margin.matters(self, word: Int) -> Bool {
  before = @columns[word] >> (tile_width - spare_columns)
  after = @columns[word + 2] <<% (tile_width - spare_columns)
  before | @columns[word + 1] | after != 0
}
