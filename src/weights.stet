// Gathers the weights of one strip's pixels.
import masks
import ./color { Side, Weights, group_size, no_weights }
import ./mask { Mask }
import ./stairs { Stair }
import ./tile {
  Axis, Tile, blank, each_position, each_row, either, is_blank, tile_height, tile_width,
}

const groups_per_word = tile_width / group_size

pub type StripWeights {
  groups: List<Weights>,  // Row by row
  pitch: Size,            // The number of groups in a row
  touched: List<Tile>,    // Has a bit for each group that may have a weight, and not for each pixel
}

pub fn StripWeights.new(width: Size) -> StripWeights {
  pitch = groups_per_word * width.ceil_div(tile_width)
  StripWeights {
    groups: List.filled(tile_height * pitch, no_weights),
    pitch,
    touched: List.filled(pitch.ceil_div(64), blank),
  }
}

pub simd fn StripWeights.clear(edit self) {
  for row in 0..tile_height {
    for chunk in 0..@touched.size {
      each_position(replace(edit @touched[chunk][row], 0), bit => {
        @groups[row * @pitch + 64 * chunk + bit] = no_weights
      })
    }
  }
}

// Adds the part of a stair that's in the strip. Rows count from the top of the strip.
pub inline fn StripWeights.add_stair(edit self, axis: Axis, line: Int, stair: Stair) {
  (start, end) = match axis {
    :rows => (stair.start(), stair.end())
    :columns => (max(stair.start(), 0), min(stair.end(), tile_height))
  }

  for position in start..end {
    (x, row) = if axis is :rows { (position, line) } else { (line, position) }
    (side, weight) = stair.share(axis, position)
    group = x >> 4
    @groups[row * @pitch + group][color.place_of(x & 15, side)] += weight
    @touched[group >> 6][row] |= u64(1) << (group & 63)
  }
}

// Drops the weights of protected pixels, and those that would spread a protected pixel's color.
pub simd fn StripWeights.leave_out(edit self, protected: Mask, strip: Int) {
  for word in 0..@pitch / groups_per_word {
    near = mask.surroundings(protected, strip, word)
    own = near.center()
    closed = [
      either(own, near.offset_by(0, -1)),
      either(own, near.offset_by(0, 1)),
      either(own, near.offset_by(-1, 0)),
      either(own, near.offset_by(1, 0)),
    ]

    affected = either(either(closed[0], closed[1]), either(closed[2], closed[3]))
    if is_blank(affected) { continue }

    each_position(groups_in(affected), index => {
      (row, part) = (index / groups_per_word, index % groups_per_word)
      edit weights = @groups[row * @pitch + groups_per_word * word + part]
      var kept = [u32(0); group_size]
      for x in 0..group_size { kept[x] = weights.load_le32(4 * x) }
      for side in 0..4 {
        pixels = u16.wrap(closed[side][row] >> (group_size * part))
        for x in 0..group_size {
          kept[x] &= if (pixels >> x) & 1 == 1 {
            ~(u32(0xff) << (8 * side))
          } else {
            u32.max_value()
          }
        }
      }

      weights = color.bytes_of(kept)
    })
  }
}

// Returns a bit for each of a tile's groups that isn't blank, row by row.
inline fn groups_in(tile: Tile) -> u32 {
  var bytes = [u8(0); 64]
  for y in 0..tile_height { bytes.store_le64(8 * y, tile[y]) }
  masks.bitmask_x32(k => bytes.load_le16(2 * k) != 0)
}

// Calls `visit` with the position and the weights of each group in a row that may have any.
pub inline fn StripWeights.visit_row(self, row: Int, visit: fn(Int, Weights)) {
  groups = @groups[row * @pitch..][..@pitch]
  for chunk, touched in @touched {
    each_position(
      touched[row],
      bit => visit(group_size * (64 * chunk + bit), groups[64 * chunk + bit]),
    )
  }
}
