// Which columns a Margin follows.
part of margin

pub spec fn Margin.has_width(self, width: Int) -> Bool { @words == width.ceil_div(tile_width) }

pub spec fn Margin.can_hold(self, width: Int) -> Bool {
  @columns.size >= width.ceil_div(tile_width) + 2
}

pub spec fn Margin.follows_all(self) -> Bool {
  every word in 0..@words { @columns[word + 1] == u64.max_value() }
}

// Whether it's ready to scan a strip.
pub spec fn Margin.follows(self, scene: Scene, strip: Int) -> Bool {
  @has_width(scene.picture.width)
    and every word in 0..@words { are_followed(@columns[word + 1], scene, strip, word) }
}

spec fn are_followed(columns: u64, scene: Scene, strip: Int, word: Int) -> Bool {
  opaque

  every x in 0..tile_width {
    has_bit(columns, x) == scene.is_followed(tile_width * word + x, strip)
  }
}

spec fn carries_through(lefts: Patch, tops: Patch, x: Int, bottom: Int) -> Bool {
  every y in 1..bottom { turns.carries_on_in(lefts, tops, :columns, x, y) }
}

pub proof fn starts_beside_band(margin: Margin, scene: Scene, strip: Int) {
  require margin.follows_all(),
    margin.has_width(scene.picture.width),
    scene.first - 1 <= strip <= scene.end
  claim margin.follows(scene, strip)
}

proof fn scanned_tile_matters(margin: Margin, scene: Scene, strip: Int, word: Int) {
  require margin.follows(scene, strip),
    0 <= word < scene.words(),
    scene.first - reach <= strip < scene.end + reach
  claim margin.matters(word) == scene.is_scanned(strip, word)

  (before, own, after) = (margin.columns[word], margin.columns[word + 1], margin.columns[word + 2])
  prove margin.matters(word)
    == (has_bit(before, 62)
      or has_bit(before, 63)
      or own != 0
      or has_bit(after, 0)
      or has_bit(after, 1))
}

proof fn columns_move_on(
  before: u64,
  columns: u64,
  lefts: Patch,
  tops: Patch,
  scene: Scene,
  strip: Int,
  word: Int,
) {
  require are_followed(before, scene, strip, word),
    0 <= word < scene.words(),
    scene.first < scene.end
  require scene.first - reach <= strip < scene.first or scene.end <= strip < scene.end + reach
  require lefts.spans(1),
    tops.spans(1),
    turns.show_breaks(lefts, tops, scene.seen(), :columns, strip, word, 0, tile_height)
  require every x in 0..tile_width {
    has_bit(columns, x) == (has_bit(before, x) and carries_through(lefts, tops, x, tile_height))
  }

  spec next = if strip < scene.first { strip - 1 } else { strip + 1 }
  claim are_followed(columns, scene, next, word)

  prove every x in 0..tile_width {
    has_bit(columns, x) == scene.is_followed(tile_width * word + x, next)
  } by {
    column = tile_width * word + x

    if scene.is_followed(column, strip) {
      followed_column_carries(lefts, tops, scene, strip, word, x)
    }
  }
}

proof fn followed_column_carries(
  lefts: Patch,
  tops: Patch,
  scene: Scene,
  strip: Int,
  word: Int,
  x: Int,
) {
  spec column = tile_width * word + x

  require 0 <= word < scene.words(),
    0 <= x < tile_width,
    scene.is_followed(column, strip),
    scene.first - reach <= strip < scene.end + reach
  require lefts.spans(1),
    tops.spans(1),
    turns.show_breaks(lefts, tops, scene.seen(), :columns, strip, word, 0, tile_height)

  claim carries_through(lefts, tops, x, tile_height) == scene.carries_through(column, strip)

  prove every y in 1..tile_height {
    turns.carries_on_in(lefts, tops, :columns, x, y)
      == carries_on(scene.whole(), :columns, column, tile_height * strip + y)
  } by {
    turns.pixel_has_edges(lefts, tops, scene.seen(), :columns, strip, word, 0, tile_height, x, y)
    followed_column_is_seen(scene, column, tile_height * strip + y)
  }
}
