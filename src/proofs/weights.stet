// What a strip's weights are, and which of its groups are marked as touched.
part of weights

type Groups = [Weights; groups_per_tile]

pub spec fn StripWeights.has_width(self, width: Int) -> Bool {
  @words == width.ceil_div(tile_width) and @is_tidy()
}

pub spec fn StripWeights.can_hold(self, width: Int) -> Bool {
  @tiles.size >= width.ceil_div(tile_width) and @is_tidy()
}

// Whether every group that isn't marked as touched has no weights.
spec fn StripWeights.is_tidy(self) -> Bool {
  opaque

  every word in 0..@tiles.size {
    every index in 0..groups_per_tile {
      is_touched(@touched, groups_per_word * word + index % 4, index / 4)
        or @tiles[word][index] == no_weights
    }
  }
}

spec fn is_touched(touched: [Tile], group: Int, row: Int) -> Bool {
  opaque

  0 <= group >> 6 < touched.size and has_pixel(touched[group >> 6], group & 63, row)
}

spec fn StripWeights.keeps_all_but(self, before: StripWeights, word: Int) -> Bool {
  @tiles.size == before.tiles.size
    and every other in 0..@tiles.size { other == word or @tiles[other] == before.tiles[other] }
}

spec fn replaces_touched(touched: [Tile], before: [Tile], word: Int, groups: Tile) -> Bool {
  touched.size == before.size and every group in 0..64 * touched.size {
    every row in 0..tile_height {
      is_touched(touched, group, row)
        == if group >> 2 == word {
          has_bit(groups[row], group & 3)
        } else {
          is_touched(before, group, row)
        }
    }
  }
}

spec fn is_marked_in(weights: Groups, groups: Tile) -> Bool {
  every index in 0..groups_per_tile {
    has_bit(groups[index / 4], index % 4) or weights[index] == no_weights
  }
}

proof fn stays_tidy(strip: StripWeights, before: StripWeights, word: Int, groups: Tile) {
  require before.is_tidy(), 0 <= word < strip.tiles.size, strip.keeps_all_but(before, word)
  require replaces_touched(strip.touched, before.touched, word, groups),
    is_marked_in(strip.tiles[word], groups)
  claim strip.is_tidy()
}

proof fn untouched_tile_is_empty(strip: StripWeights, word: Int) {
  require strip.is_tidy(), 0 <= word < strip.tiles.size
  claim is_marked_in(strip.tiles[word], strip.touched_in(word))
}

// One weight of a pixel, from the weights of its tile.
spec fn weight_in(groups: Groups, x: Int, y: Int, side: Int) -> Int {
  opaque

  require 0 <= x < tile_width, 0 <= y < tile_height, 0 <= side < 4
  claim 0 <= result < 256

  Int(groups[groups_per_word * y + x / group_size][4 * (x % group_size) + side])
}

spec fn short_side(outline: Outline, x: Int, y: Int, side: Int) -> Int {
  axis = axis_of(side)
  short_ramps.short_weight(outline, axis, line_of(axis, x, y), position_of(axis, x, y), side % 2)
}

// Whether a tile has just the weights of its short ramps.
pub spec fn are_short(groups: Groups, outline: Outline, strip: Int, word: Int) -> Bool {
  opaque

  every y in 0..tile_height {
    every x in 0..tile_width {
      every side in 0..4 {
        weight_in(groups, x, y, side)
          == short_side(outline, tile_width * word + x, tile_height * strip + y, side)
      }
    }
  }
}

proof fn no_weights_are_short(groups: Groups, outline: Outline, strip: Int, word: Int) {
  require every index in 0..groups_per_tile { groups[index] == no_weights }
  require Spot { outline, axis: :rows, strip, word }.has_no_short_ramps()
  require Spot { outline, axis: :columns, strip, word }.has_no_short_ramps()
  claim are_short(groups, outline, strip, word)
}

spec fn name_short_weights(codes: Codes, spot: Spot, edge: Int) -> Bool {
  every y in 0..tile_height {
    every x in 0..tile_width {
      short_ramps.weight_of[code_at(codes, x, y)] == spot.short_weight(x, y, edge)
    }
  }
}

proof fn codes_are_short(
  groups: Groups,
  sides: [Codes; 4],
  outline: Outline,
  strip: Int,
  word: Int,
) {
  require every index in 0..groups_per_tile { spread.is_spread(groups[index], sides, index) }
  require name_short_weights(sides[0], Spot { outline, axis: :rows, strip, word }, 0)
  require name_short_weights(sides[1], Spot { outline, axis: :rows, strip, word }, 1)
  require name_short_weights(sides[2], Spot { outline, axis: :columns, strip, word }, 0)
  require name_short_weights(sides[3], Spot { outline, axis: :columns, strip, word }, 1)
  claim are_short(groups, outline, strip, word)

  prove every y in 0..tile_height {
    every x in 0..tile_width {
      every side in 0..4 {
        weight_in(groups, x, y, side)
          == short_side(outline, tile_width * word + x, tile_height * strip + y, side)
      }
    }
  } by {
    (index, k) = (groups_per_word * y + x / group_size, 4 * (x % group_size) + side)
    prove groups[index][k] == short_ramps.weight_of[code_at(sides[side], x, y)] by {
      unfold spread.is_spread(groups[index], sides, index)
    }
  }
}

spec fn is_within(part: Tile, whole: Tile) -> Bool {
  every y in 0..tile_height {
    every x in 0..tile_width {
      if has_pixel(part, x, y) { has_pixel(whole, x, y) }
    }
  }
}

spec fn are_groups_with(groups: Tile, pixels: Tile) -> Bool {
  every y in 0..tile_height {
    groups[y] < 16 and every quarter in 0..groups_per_word {
      has_bit(groups[y], quarter) == (group_in(pixels, y, quarter) != 0)
    }
  }
}

proof fn uncoded_groups_are_empty(weights: Groups, sides: [Codes; 4], groups: Tile) {
  require every index in 0..groups_per_tile { spread.is_spread(weights[index], sides, index) }
  require are_groups_with(groups, with_codes(sides))
  claim is_marked_in(weights, groups)

  prove every index in 0..groups_per_tile {
    if not has_bit(groups[index / 4], index % 4) { weights[index] == no_weights }
  } by {
    prove every k in 0..64 { weights[index][k] == 0 } by {
      (x, y) = (group_size * (index % 4) + k / 4, index / 4)
      prove every bit in 0..4 { not has_pixel(sides[k % 4][bit], x, y) }
    }
  }
}
