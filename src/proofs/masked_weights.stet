// Why the mask drops just the weights that touch a protected pixel.
part of weights

// Whether each pixel has its final weights. The outline is the crop's, and the mask is the whole
// frame's.
pub spec fn StripWeights.has_shares(
  self,
  outline: Outline,
  protected: read Mask?,
  crop_left: Int,
  strip: Int,
) -> Bool {
  opaque

  every row in 0..tile_height {
    every x in 0..outline.width {
      every side in 0..4 {
        y = tile_height * strip + row
        @weight(x, row, side)
          == if closes(protected, crop_left + x, y, side) {
            0
          } else {
            outline.side_weight(x, y, side)
          }
      }
    }
  }
}

// The same, by the whole frame's outline, of the crop's columns from `left` up to `right`.
pub spec fn StripWeights.has_shares_between(
  self,
  outline: Outline,
  protected: read Mask?,
  crop_left: Int,
  strip: Int,
  left: Int,
  right: Int,
) -> Bool {
  opaque

  every row in 0..tile_height {
    every x in left..right {
      every side in 0..4 {
        @weight(x, row, side)
          == outline.share(protected, crop_left + x, tile_height * strip + row, side)
      }
    }
  }
}

pub proof fn unmasked_strip_has_shares(
  weights: StripWeights,
  outline: Outline,
  crop_left: Int,
  strip: Int,
) {
  require weights.has_width(outline.width),
    weights.is_whole(outline, strip, :rows),
    weights.is_whole(outline, strip, :columns)
  claim weights.has_shares(outline, none, crop_left, strip)
}

spec fn is_closed(protected: Patch, x: Int, y: Int, side: Int) -> Bool {
  protected.has(x, y) or protected.has(beside_x(x, side), beside_y(y, side))
}

spec fn is_left_out(groups: Groups, before: Groups, protected: Patch, word: Int) -> Bool {
  opaque

  every y in 0..tile_height {
    every x in 0..tile_width {
      every side in 0..4 {
        weight_in(groups, x, y, side)
          == if is_closed(protected, tile_width * word + x, y, side) {
            0
          } else {
            weight_in(before, x, y, side)
          }
      }
    }
  }
}

spec fn is_group_closed(weights: Weights, before: Weights, closed: [Tile; 4], index: Int) -> Bool {
  opaque

  every k in 0..64 {
    weights[k]
      == if has_pixel(closed[k % 4], group_size * (index % 4) + k / 4, index / 4) {
        0
      } else {
        before[k]
      }
  }
}

proof fn byte_is_cleared(bytes: u32, side: Int, k: Int) {
  require 0 <= side < 4, 0 <= k < 4
  claim channel(bytes & ~u32(u32(0xff) << (8 * side)), k)
    == if k == side { 0 } else { channel(bytes, k) }
}

proof fn unaffected_groups_stay(groups: Groups, closed: [Tile; 4], affected: Tile) {
  require every side in 0..4 { is_within(closed[side], affected) }
  claim every index in 0..groups_per_tile {
    if group_in(affected, index / 4, index % 4) == 0 {
      is_group_closed(groups[index], groups[index], closed, index)
    }
  }
}

proof fn weight_is_closed(
  groups: Groups,
  before: Groups,
  closed: [Tile; 4],
  x: Int,
  y: Int,
  side: Int,
) {
  require 0 <= x < tile_width, 0 <= y < tile_height, 0 <= side < 4

  spec index = groups_per_word * y + x / group_size

  require is_group_closed(groups[index], before[index], closed, index)

  claim weight_in(groups, x, y, side)
    == if has_pixel(closed[side], x, y) { 0 } else { weight_in(before, x, y, side) }
}

proof fn closed_groups_are_empty(
  weights: Groups,
  before: Groups,
  closed: [Tile; 4],
  own: Tile,
  touched: Tile,
  groups: Tile,
) {
  require every index in 0..groups_per_tile {
    is_group_closed(weights[index], before[index], closed, index)
  }

  require every side in 0..4 { is_within(own, closed[side]) }
  require is_marked_in(before, touched)
  require every y in 0..tile_height {
    every quarter in 0..groups_per_word {
      has_bit(groups[y], quarter)
        == (has_bit(touched[y], quarter) and u16.wrap(~own[y] >> (group_size * quarter)) != 0)
    }
  }

  claim is_marked_in(weights, groups)

  prove every index in 0..groups_per_tile {
    if not has_bit(groups[index / 4], index % 4) { weights[index] == no_weights }
  } by {
    unfold is_group_closed(weights[index], before[index], closed, index)
    prove every k in 0..64 { weights[index][k] == 0 }
  }
}

// What the mask has outside the outline doesn't matter, since no weight crosses its border.
proof fn strip_has_shares(
  weights: StripWeights,
  before: StripWeights,
  patch: Patch,
  outline: Outline,
  protected: Mask,
  crop_left: Size,
  strip: Int,
) {
  require weights.has_width(outline.width), before.has_width(outline.width)
  require before.is_whole(outline, strip, :rows), before.is_whole(outline, strip, :columns)
  require crop_left + outline.width <= protected.width(), protected.height() == outline.height
  require every word in 0..weights.words {
    is_left_out(weights.tiles[word], before.tiles[word], patch, word)
  }

  require every y in -1..tile_height + 1 {
    every x in 0..outline.width {
      if 0 <= tile_height * strip + y < protected.height() {
        patch.has(x, y) == protected.is_protected(crop_left + x, tile_height * strip + y)
      }
    }
  }

  claim weights.has_shares(outline, protected, crop_left, strip)

  prove every row in 0..tile_height {
    every x in 0..outline.width {
      every side in 0..4 {
        y = tile_height * strip + row
        weights.weight(x, row, side)
          == if closes(protected, crop_left + x, y, side) {
            0
          } else {
            outline.side_weight(x, y, side)
          }
      }
    }
  } by {
    (y, axis) = (tile_height * strip + row, axis_of(side))

    prove weights.weight(x, row, side)
      == if is_closed(patch, x, row, side) { 0 } else { before.weight(x, row, side) }

    model.weight_needs_break(outline, axis, line_of(axis, x, y), position_of(axis, x, y), side % 2)
  }
}

pub spec fn StripWeights.are_untouched(self, row: Int, first: Int, end: Int) -> Bool {
  every group in first..end { not is_touched(@touched, group, row) }
}

inline fn pass_group(edit done: ProofOnly<Int>, group: Size) {
  claim done == group + 1

  done = proof_only(group + 1)
}

// A pixel's weights are in its group, and are 0 if that isn't touched.
pub proof fn group_has_weight(weights: StripWeights, width: Int, x: Int, row: Int, side: Int) {
  require weights.has_width(width), 0 <= x < width, 0 <= row < tile_height, 0 <= side < 4

  spec weight = weights.weight(x, row, side)
  claim weights.group(x >> 4, row)[4 * (x & 15) + side] == weight
  claim if weights.are_untouched(row, x >> 4, (x >> 4) + 1) { weight == 0 }
}
