// What the bitmaps of gaps hold.
part of gaps

pub spec fn Gaps.has_width(self, width: Int) -> Bool {
  @falling.has_width(width) and @rising.has_width(width)
}

pub spec fn Gaps.can_hold(self, width: Int, strips: Int) -> Bool {
  @falling.can_hold(width, strips) and @rising.can_hold(width, strips)
}

pub spec fn Gaps.keeps_all_but(self, before: Gaps, strip: Int) -> Bool {
  @falling.keeps_all_but(before.falling, strip) and @rising.keeps_all_but(before.rising, strip)
}

// Whether it has an outline's gaps in the strips from `first` up to `end`.
pub spec fn Gaps.holds(self, outline: Outline, first: Int, end: Int) -> Bool {
  @falling.holds(gap_layer(outline, :falling), first, end)
    and @rising.holds(gap_layer(outline, :rising), first, end)
}

pub spec fn gap_layer(outline: Outline, direction: Direction) -> Layer {
  Layer { outline, axis: :rows, kind: :gaps(direction) }
}

spec fn are_gaps(falling: Tile, rising: Tile, outline: Outline, strip: Int, word: Int) -> Bool {
  gap_layer(outline, :falling).is_in_tile(falling, strip, word)
    and gap_layer(outline, :rising).is_in_tile(rising, strip, word)
}

spec fn are_crossings(corners: Tile, tops: Patch, lefts: Patch) -> Bool {
  every y in 0..tile_height {
    every x in 0..tile_width {
      has_pixel(corners, x, y)
        == (tops.has(x - 1, y)
          and tops.has(x, y)
          and lefts.has(x, y - 1)
          and lefts.has(x, y)
          and not (tops.has(x - 2, y) and lefts.has(x, y - 2)))
    }
  }
}

spec fn has_crossings(corners: Tile, outline: Outline, left: Int, top: Int) -> Bool {
  every y in 0..tile_height {
    every x in 0..tile_width {
      has_pixel(corners, x, y)
        == (outline.corner(:rows, top + y, left + x).is_crossing()
          and not layers.is_checkered(outline, left + x, top + y))
    }
  }
}

// Whether each corner has four of the picture's pixels around it.
spec fn are_inside(corners: Tile, picture: Picture, left: Int, top: Int) -> Bool {
  every y in 0..tile_height {
    every x in 0..tile_width {
      if has_pixel(corners, x, y) {
        0 < left + x < picture.width and 0 < top + y < picture.height
      }
    }
  }
}

// Whether a tile has just those corners at which one of the two pairs differs.
spec fn are_unlike(
  found: Tile,
  corners: Tile,
  picture: Picture,
  threshold: u8,
  direction: Direction,
  left: Int,
  top: Int,
) -> Bool {
  every y in 0..tile_height {
    every x in 0..tile_width {
      has_pixel(found, x, y)
        == (has_pixel(corners, x, y)
          and picture.differs_diagonally(threshold, direction, left + x, top + y))
    }
  }
}

// Whether these say which pairs differ at the corners of the 16 pixels from (x, y) on.
spec fn is_group(bits: (u16, u16), picture: Picture, threshold: u8, x: Int, y: Int) -> Bool {
  opaque

  every k in 0..group_size {
    if 0 < x + k < picture.width {
      has_bit(bits.0, k) == picture.differs_diagonally(threshold, :falling, x + k, y)
        and has_bit(bits.1, k) == picture.differs_diagonally(threshold, :rising, x + k, y)
    }
  }
}

proof fn crossings_are_right(
  corners: Tile,
  tops: Patch,
  lefts: Patch,
  outline: Outline,
  strip: Int,
  word: Int,
) {
  require turns.show_breaks(tops, lefts, outline, :rows, strip, 0, -2, tile_height)
  require 0 <= word < tops.own.size - 2,
    tops.spans(tops.own.size - 2),
    lefts.spans(tops.own.size - 2)
  require are_crossings(corners, tops.at(word), lefts.at(word))
  claim has_crossings(corners, outline, tile_width * word, tile_height * strip)
}

proof fn group_is_inside(corners: Tile, picture: Picture, left: Int, top: Int, index: Int) {
  require are_inside(corners, picture, left, top), 0 <= index < groups_per_tile
  require group_in(corners, index / 4, index % 4) != 0
  claim left + group_size * (index % 4) < picture.width and 0 < top + index / 4 < picture.height

  prove any k in 0..group_size { has_pixel(corners, group_size * (index % 4) + k, index / 4) }
}

proof fn groups_are_compared(
  found: (Tile, Tile),
  falling: [u16; groups_per_tile],
  rising: [u16; groups_per_tile],
  corners: Tile,
  picture: Picture,
  threshold: u8,
  left: Int,
  top: Int,
) {
  require are_inside(corners, picture, left, top)
  require found == (both(tile_of(falling), corners), both(tile_of(rising), corners))
  require every k in 0..groups_per_tile {
    if group_in(corners, k / 4, k % 4) != 0 {
      is_group(
        (falling[k], rising[k]),
        picture,
        threshold,
        left + group_size * (k % 4),
        top + k / 4,
      )
    }
  }

  claim are_unlike(found.0, corners, picture, threshold, :falling, left, top)
  claim are_unlike(found.1, corners, picture, threshold, :rising, left, top)

  prove every y in 0..tile_height {
    every x in 0..tile_width {
      if has_pixel(corners, x, y) {
        has_bit(falling[4 * y + x / 16], x % 16)
            == picture.differs_diagonally(threshold, :falling, left + x, top + y)
          and has_bit(rising[4 * y + x / 16], x % 16)
            == picture.differs_diagonally(threshold, :rising, left + x, top + y)
      }
    }
  }
}

proof fn tile_has_gaps(
  falling: Tile,
  rising: Tile,
  corners: Tile,
  scene: Scene,
  strip: Int,
  word: Int,
) {
  spec (left, top) = (tile_width * word, tile_height * strip)

  require has_crossings(corners, scene.seen(), left, top)
  require are_unlike(falling, corners, scene.picture, scene.threshold, :falling, left, top)
  require are_unlike(rising, corners, scene.picture, scene.threshold, :rising, left, top)

  claim are_gaps(falling, rising, scene.seen(), strip, word)
}
