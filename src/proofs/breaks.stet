// What the bitmaps of breaks hold.
part of breaks

pub spec fn Breaks.has_width(self, width: Int) -> Bool {
  @top.has_width(width) and @left.has_width(width)
}

pub spec fn Breaks.can_hold(self, width: Int, strips: Int) -> Bool {
  @top.can_hold(width, strips) and @left.can_hold(width, strips)
}

pub spec fn Breaks.keeps_all_but(self, before: Breaks, strip: Int) -> Bool {
  @threshold == before.threshold
    and @scene == before.scene
    and @top.keeps_all_but(before.top, strip)
    and @left.keeps_all_but(before.left, strip)
}

// Whether it has the scene's breaks in the strips from `first` up to `end`.
pub spec fn Breaks.holds(self, first: Int, end: Int) -> Bool {
  @top.holds(Layer { outline: @scene.seen(), axis: :rows, kind: :breaks }, first, end)
    and @left.holds(Layer { outline: @scene.seen(), axis: :columns, kind: :breaks }, first, end)
}

// A strip is compared with the row above it too.
pub spec fn Breaks.can_scan(self, pixels: [u32], layout: Layout, strip: Int) -> Bool {
  @has_width(layout.width)
    and @threshold == @scene.threshold
    and tile_height * strip < layout.height
    and layout.shows(pixels, @scene.picture, tile_height * strip - 1)
}

pub spec fn Breaks.is_blank(self, strip: Int, word: Int) -> Bool {
  0 <= word < min(@top.words(), @left.words())
    and @top.tiles_of(strip)[word] == blank
    and @left.tiles_of(strip)[word] == blank
}

pub spec fn Breaks.has_scanned(self, strip: Int, word: Int) -> Bool {
  0 <= word < min(@top.words(), @left.words())
    and is_scanned(
      @top.tiles_of(strip)[word],
      @left.tiles_of(strip)[word],
      @scene.picture,
      @scene.threshold,
      strip,
      word,
    )
}

spec fn is_scanned(
  tops: Tile,
  lefts: Tile,
  picture: Picture,
  threshold: u8,
  strip: Int,
  word: Int,
) -> Bool {
  every row in 0..tile_height {
    is_word(
      (tops[row], lefts[row]),
      picture,
      threshold,
      tile_width * word,
      tile_height * strip + row,
    )
  }
}

// Whether these are the breaks on the top and on the left of the 64 pixels from (x, y) on.
spec fn is_word(bits: (u64, u64), picture: Picture, threshold: u8, x: Int, y: Int) -> Bool {
  opaque

  claim if y >= picture.height and bits == (0, 0) { result }

  every k in 0..64 {
    has_bit(bits.0, k) == picture.has_break(threshold, :rows, x + k, y)
      and has_bit(bits.1, k) == picture.has_break(threshold, :columns, x + k, y)
  }
}

// The same, of the pixels that a buffer has from `start` on, whatever rows they're in.
spec fn compares(bits: (u64, u64), pixels: [u32], start: Int, above: Int, threshold: u8) -> Bool {
  opaque

  0 <= above <= start and every k in 0..64 {
    if start + k < pixels.size {
      has_bit(bits.0, k) == differ(pixels[start + k], pixels[above + k], threshold)
        and (start + k == 0
          or has_bit(bits.1, k) == differ(pixels[start + k], pixels[start + k - 1], threshold))
    }
  }
}

spec fn keeps_other_rows(tiles: [Tile], before: [Tile], row: Int) -> Bool {
  tiles.size == before.size and every k in 0..tiles.size {
    every y in 0..tile_height { y == row or tiles[k][y] == before[k][y] }
  }
}

// Dropping the bits that are outside the row leaves its breaks, so the padding has no effect.
proof fn trimmed_word_is_right(
  pixels: [u32],
  layout: Layout,
  picture: Picture,
  threshold: u8,
  x: Int,
  y: Int,
  raw: (u64, u64),
  bits: (u64, u64),
) {
  require layout.shows(pixels, picture, y - 1), 0 <= y < layout.height, x >= 0
  require compares(raw, pixels, y * layout.stride + x, max(y - 1, 0) * layout.stride + x, threshold)
  require every k in 0..64 {
    has_bit(bits.0, k) == (has_bit(raw.0, k) and x + k < layout.width)
  }

  require every k in 0..64 {
    has_bit(bits.1, k) == (has_bit(raw.1, k) and 0 < x + k < layout.width)
  }

  claim is_word(bits, picture, threshold, x, y)

  unfold compares(raw, pixels, y * layout.stride + x, max(y - 1, 0) * layout.stride + x, threshold)
}

// A strip is right once the scene's tiles have been scanned, if the rest are blank.
pub proof fn holds_strip(breaks: Breaks, strip: Int) {
  require breaks.has_width(breaks.scene.picture.width)
  require every word in 0..breaks.top.words() {
    if breaks.scene.is_scanned(strip, word) {
      breaks.has_scanned(strip, word)
    } else {
      breaks.is_blank(strip, word)
    }
  }

  claim breaks.holds(strip, strip + 1)

  (tops, lefts) = (breaks.top.tiles_of(strip), breaks.left.tiles_of(strip))
  rows = Layer { outline: breaks.scene.seen(), axis: :rows, kind: :breaks }
  columns = Layer { outline: breaks.scene.seen(), axis: :columns, kind: :breaks }
  prove every word in 0..tops.size {
    rows.is_in_tile(tops[word], strip, word) and columns.is_in_tile(lefts[word], strip, word)
  } by {
    prove every y in 0..tile_height {
      every x in 0..tile_width {
        has_pixel(tops[word], x, y) == rows.has(tile_width * word + x, tile_height * strip + y)
          and has_pixel(lefts[word], x, y)
            == columns.has(tile_width * word + x, tile_height * strip + y)
      }
    } by {
      unfold is_word(
        (tops[word][y], lefts[word][y]),
        breaks.scene.picture,
        breaks.scene.threshold,
        tile_width * word,
        tile_height * strip + y,
      )
    }
  }
}

pub proof fn blank_strip_is_held(breaks: Breaks, strip: Int) {
  require breaks.has_width(breaks.scene.picture.width), layers.is_empty(breaks.scene.seen(), strip)
  require breaks.top.is_blank(strip), breaks.left.is_blank(strip)
  claim breaks.holds(strip, strip + 1)

  bitmap.blank_strip_has_layer(
    breaks.top,
    Layer { outline: breaks.scene.seen(), axis: :rows, kind: :breaks },
    strip,
  )
  bitmap.blank_strip_has_layer(
    breaks.left,
    Layer { outline: breaks.scene.seen(), axis: :columns, kind: :breaks },
    strip,
  )
}
