// Gathers the weights of one strip's pixels. Its columns, groups and words all count from the left
// of the crop (blender.stet).
part proofs/weights, proofs/long_weights, proofs/masked_weights

import ./color { Group, Weights, channel, group_size, no_weights }
import ./long_ramps { long_ramp, weight_from }
import ./mask { Mask }
import ./model { Outline, axis_of, beside_x, beside_y, closes }
import ./prefetcher { Prefetcher }
import ./short_ramps { Codes, LongRisers, Nearby, Risers, Spot, code_at }
import ./spread
import ./stairs { Stair }
import ./sweep { Sweep, can_sweep, has_met_all, lead }
import ./tile {
  Axis, Patch, Tile, bits_between, blank, both, each_position, each_row, either, group_bytes,
  group_in, groups_in, groups_per_tile, groups_per_word, has_pixel, is_blank, line_of, nothing_done,
  position_of, tile_height, tile_width,
}
import ./turns { Edges }

// A tile's groups are numbered row by row. `touched` has a bit for each group, where other tiles
// have one for each pixel, so each of its tiles covers 16 words. If a group's bit is clear, all of
// its weights are 0. Only the first `words` tiles are in use.
pub type StripWeights {
  tiles: List<[Weights; groups_per_tile]>,
  touched: List<Tile>,
  words: Size = 0,
}
  claim @touched.size == @tiles.size.ceil_div(16) and @words <= @tiles.size

pub fn StripWeights.new(width: Size) -> StripWeights {
  claim result.can_hold(width)

  StripWeights {
    tiles: List.filled(width.ceil_div(tile_width), [no_weights; groups_per_tile]),
    touched: List.filled(width.ceil_div(64 * group_size), blank),
  }
}

// Changes its width, to no more than it was made with.
internal fn StripWeights.set_width(edit self, width: Size) {
  proved require @can_hold(width)
  claim never panics
  claim @has_width(width) and @tiles.size == old @tiles.size

  @words = width.ceil_div(tile_width)
}

// Replaces all of the weights with those of a strip's short ramps. That leaves memory idle, so it
// also prefetches some pixels.
internal simd fn StripWeights.set_short_ramps(
  edit self,
  rows: Edges,
  columns: Edges,
  strip: Int,
  pixels: [u32],
  edit ahead: Prefetcher,
) {
  proved require @has_width(rows.outline.width), columns.outline == rows.outline
  proved require short_ramps.has_neighbors(rows, :rows, strip),
    short_ramps.has_neighbors(columns, :columns, strip)
  claim never panics
  claim terminates
  claim @has_width(rows.outline.width)
  claim @is_short(rows.outline, strip, :rows) and @is_short(rows.outline, strip, :columns)

  words = @words
  (row_edges, column_edges) =
    (Nearby(rows, :rows, strip, words), Nearby(columns, :columns, strip, words))
  for word in 0..words {
    invariant @has_width(rows.outline.width)
    invariant every done in 0..word { are_short(@tiles[done], rows.outline, strip, done) }

    (across, down) = (row_edges.at(word), column_edges.at(word))
    if is_blank(either(across.risers_in_reach(:rows), down.risers_in_reach(:columns))) {
      @clear_tile(word)
      proof no_weights_are_short(@tiles[word], rows.outline, strip, word)
      continue
    }

    sides = [
      across.codes(:rows, 0),
      across.codes(:rows, 1),
      down.codes(:columns, 0),
      down.codes(:columns, 1),
    ]

    @set_codes(word, sides)
    proof codes_are_short(@tiles[word], sides, rows.outline, strip, word)
    ahead.fetch(pixels, 16)
  }

  proof strip_is_short(self, rows.outline, strip)
}

inline fn StripWeights.set_codes(edit self, word: Int, sides: [Codes; 4]) {
  proved require 0 <= word < @tiles.size, @is_tidy()
  claim @keeps_all_but(old self, word) and @is_tidy()
  claim every index in 0..groups_per_tile { spread.is_spread(@tiles[word][index], sides, index) }

  groups = groups_with(with_codes(sides))
  @set_touched(word, groups)
  spread.spread(sides, edit @tiles[word])
  proof uncoded_groups_are_empty(@tiles[word], sides, groups)
}

// Returns the pixels that have any code but 0.
inline fn with_codes(sides: [Codes; 4]) -> Tile {
  claim every side in 0..4 {
    every bit in 0..4 { is_within(sides[side][bit], result) }
  }

  var coded = blank
  for k in 0..16 {
    invariant every side in 0..4 {
      every bit in 0..4 { 4 * side + bit >= k or is_within(sides[side][bit], coded) }
    }

    coded = either(coded, sides[k / 4][k % 4])
  }

  coded
}

inline fn StripWeights.clear_tile(edit self, word: Int) {
  proved require 0 <= word < @tiles.size, @is_tidy()
  claim @keeps_all_but(old self, word) and @is_tidy()
  claim every index in 0..groups_per_tile { @tiles[word][index] == no_weights }

  if is_blank(@touched_in(word)) {
    proof untouched_tile_is_empty(self, word)
    return
  }

  @set_touched(word, blank)
  for edit weights in @tiles[word] { weights = no_weights }
  proof stays_tidy(self, old self, word, blank)
}

// Records which of a tile's groups may have weights, from the low four bits of each row.
inline fn StripWeights.set_touched(edit self, word: Int, groups: Tile) {
  proved require 0 <= word < @tiles.size, every y in 0..tile_height { groups[y] < 16 }
  claim @tiles == old @tiles and replaces_touched(@touched, old @touched, word, groups)

  shift = 4 * (word & 15)
  edit touched = @touched[word >> 4]
  touched = each_row(y => replace_nibble(touched[y], shift, groups[y]))
}

inline fn replace_nibble(bits: u64, shift: Int, nibble: u64) -> u64 {
  require 0 <= shift <= 60
  claim every k in 0..64 {
    nibble >= 16
      or has_bit(result, k)
        == if shift <= k < shift + 4 { has_bit(nibble, k - shift) } else { has_bit(bits, k) }
  }

  (bits & ~(u64(15) << shift)) | (nibble <<% shift)
}

inline fn StripWeights.touched_in(self, word: Int) -> Tile {
  proved require 0 <= word < @tiles.size
  claim every y in 0..tile_height { result[y] < 16 }
  claim every y in 0..tile_height {
    every quarter in 0..groups_per_word {
      has_bit(result[y], quarter) == is_touched(@touched, groups_per_word * word + quarter, y)
    }
  }

  touched = @touched[word >> 4]
  each_row(y => (touched[y] >> (4 * (word & 15))) & 15)
}

// Returns four bits for each row of a tile, which say which of its groups have any of these pixels.
inline fn groups_with(pixels: Tile) -> Tile {
  claim are_groups_with(result, pixels)

  flags = any_in_groups(pixels)
  pairs = each_row(y => flags.load_le64(8 * y) | (flags.load_le64(8 * y) >> 15))
  groups = each_row(y => (pairs[y] | (pairs[y] >> 30)) & 15)

  groups
}

// Returns 16 bits for each group of a tile, which are 1 if it has any of these pixels.
inline fn any_in_groups(pixels: Tile) -> [u8; 64] {
  claim every k in 0..32 {
    result[2 * k] == Int(group_in(pixels, k / 4, k % 4) != 0) and result[2 * k + 1] == 0
  }

  bytes = group_bytes(pixels)
  var flags = [u8(0); 64]
  for k in 0..32 { flags.store_le16(2 * k, min(bytes.load_le16(2 * k), 1)) }
  flags
}

// Adds the long ramps of the stairs that run along a strip's rows.
internal simd fn StripWeights.add_long_rows(edit self, rows: Edges, strip: Int) {
  spec outline = rows.outline
  proved require @has_width(outline.width),
    short_ramps.has_neighbors(rows, :rows, strip),
    outline.height <= 1 << 56
  proved require @is_short(outline, strip, :rows), @is_short(outline, strip, :columns)
  claim never panics
  claim terminates
  claim @has_width(outline.width)
    and @is_whole(outline, strip, :rows)
    and @is_short(outline, strip, :columns)

  var risers = LongRisers(rows, :rows, strip)
  proof gathering_starts(self, outline, strip, :rows, risers.visited)
  loop {
    invariant risers.is_for(outline, :rows, strip)
    decreases risers.work_left()

    spec (before, visited) = (self, risers.visited)
    (x, row) = risers.next(:rows) else break
    y = tile_height * strip + row
    stair = stairs.measure(rows, :rows, y, x)
    proof {
      stairs.treads_are_in_frame(outline, :rows, y, x)
      gathering_is_light(self, old self, outline, strip, :rows, visited)
    }

    @add_along_row(stair, row)
    proof row_stair_is_gathered(self, before, old self, outline, strip, visited, stair, row)
  }

  proof rows_are_gathered(self, old self, outline, strip, risers.visited)
}

inline fn StripWeights.add_along_row(edit self, stair: Stair, row: Int) {
  proved require @is_tidy(), @is_light(), 0 <= row < tile_height
  proved require stair.before <= stair.at <= tile_width * @words - stair.after
  claim @is_tidy() and @adds(old self, stair, :rows, row)

  first = stair.start() >> 4
  for group in first..((stair.end() - 1) >> 4) + 1 {
    invariant every y in 0..tile_height {
      every x in 0..tile_width * @words {
        every side in 0..4 {
          @weight(x, y, side)
            == (old self).weight(x, y, side)
              + if y == row and x >> 4 < group { weight_from(stair, :rows, x, side) } else { 0 }
        }
      }
    }

    @add_to_group(group, row, long_ramps.weights_from(stair, :rows, group_size * group))
  }
}

inline fn StripWeights.add_to_group(edit self, group: Int, row: Int, added: Group) {
  proved require @is_tidy(), 0 <= row < tile_height, 0 <= group < groups_per_word * @tiles.size
  claim @is_tidy() and @tiles.size == old @tiles.size
  claim every y in 0..tile_height {
    every x in 0..tile_width * @tiles.size {
      every side in 0..4 {
        @weight(x, y, side)
          == if y == row and x >> 4 == group {
            ((old self).weight(x, y, side) + channel(added[x & 15], side)) % 256
          } else {
            (old self).weight(x, y, side)
          }
      }
    }
  }

  // Ramps only meet at their tips, so a sum never wraps.
  edit weights = @tiles[group >> 2][groups_per_word * row + (group & 3)]
  weights = add_bytes(weights, color.bytes_of(added))
  @touched[group >> 6][row] |= u64(1) << (group & 63)
  proof touching_keeps_tidy(self, old self)
}

inline fn add_bytes(a: Weights, b: Weights) -> Weights {
  claim every k in 0..64 { result[k] == (a[k] + b[k]) % 256 }

  var sums = no_weights
  for k in 0..64 { sums[k] = a[k] +% b[k] }
  sums
}

// Adds the long ramps of the stairs that run down the columns, and moves the sweep on.
internal simd fn StripWeights.add_long_columns(
  edit self,
  edit sweep: Sweep,
  columns: Edges,
  strip: Int,
) {
  spec outline = columns.outline
  proved require @has_width(outline.width),
    @is_whole(outline, strip, :rows),
    @is_short(outline, strip, :columns)
  proved require sweep.holds(outline, strip), can_sweep(columns), turns.is_near(strip)
  proved require stairs.knows(columns, strip - lead, strip + 2 * lead + 1)
  proved require sweep.first <= max(strip - lead, 0),
    sweep.end >= min(strip + lead + 1, outline.height.ceil_div(tile_height))
  claim never panics
  claim terminates
  claim @has_width(outline.width)
    and @is_whole(outline, strip, :rows)
    and @is_whole(outline, strip, :columns)
  claim sweep.holds(outline, strip + 1)
    and sweep.first == old sweep.first
    and sweep.end == old sweep.end

  var pass = sweep.start_pass(columns, strip)
  proof gathering_starts(self, outline, strip, :columns, pass.visited)
  for i in 0..sweep.size() {
    spec (before, visited) = (self, pass.visited)
    (x, stair) = sweep.meet(edit pass, i, columns, strip) else continue
    proof gathering_is_light(self, old self, outline, strip, :columns, visited)
    @add_down_column(stair, x)
    proof column_stair_is_gathered(self, before, old self, outline, strip, visited, stair, x)
  }

  sweep.finish_pass(pass, columns, strip)
  proof columns_are_gathered(self, old self, outline, strip, pass.visited, sweep.first, sweep.end)
}

inline fn StripWeights.add_down_column(edit self, stair: Stair, x: Int) {
  proved require @is_tidy(), @is_light(), 0 <= x < tile_width * @words, -32 <= stair.at <= 48
  claim @is_tidy() and @adds(old self, stair, :columns, x)

  added = long_ramps.weights_from(stair, :columns, 0)
  group = x >> 4
  add_in_rows(edit @tiles[group >> 2], group & 3, x & 15, added)
  edit touched = @touched[group >> 6]
  touched = each_row(y => touched[y] | if added[y] != 0 { u64(1) << (group & 63) } else { 0 })
  prove every row in 0..tile_height {
    every other in 0..groups_per_word * @tiles.size {
      is_touched(@touched, other, row)
        == (is_touched(old @touched, other, row) or (other == group and added[row] != 0))
    }
  }

  proof column_is_added(self, old self, stair, x, added)
}

// Adds to all four weights of one pixel in each row of a tile.
inline fn add_in_rows(edit groups: Groups, quarter: Int, pixel: Int, added: Group) {
  proved require 0 <= quarter < groups_per_word, 0 <= pixel < group_size
  claim every index in 0..groups_per_tile {
    if index % 4 == quarter {
      adds_to_pixel(groups[index], (old groups)[index], pixel, added[index / 4])
    } else {
      groups[index] == (old groups)[index]
    }
  }

  for row in 0..tile_height {
    invariant every index in 0..groups_per_tile {
      if index % 4 == quarter and index / 4 < row {
        adds_to_pixel(groups[index], (old groups)[index], pixel, added[index / 4])
      } else {
        groups[index] == (old groups)[index]
      }
    }

    add_to_pixel(edit groups[groups_per_word * row + quarter], pixel, added[row])
  }
}

// No weight is as much as 128, so nothing carries from one byte to the next.
inline fn add_to_pixel(edit weights: Weights, pixel: Int, added: u32) {
  proved require 0 <= pixel < group_size
  claim adds_to_pixel(weights, old weights, pixel, added)

  weights.store_le32(4 * pixel, weights.load_le32(4 * pixel) +% added)
}

// Drops the weights of protected pixels, and those that would spread a protected pixel's color. The
// mask is of the whole frame, and `crop_left` is the column of it where the crop starts.
internal simd fn StripWeights.leave_out(
  edit self,
  protected: Mask,
  crop_left: Size,
  strip: Int,
  outline: ProofOnly<Outline>,
) {
  proved require @has_width(outline.width),
    @is_whole(outline, strip, :rows),
    @is_whole(outline, strip, :columns)
  proved require 0 < outline.width <= protected.width() - crop_left,
    crop_left % tile_width == 0,
    protected.height() == outline.height,
    0 <= tile_height * strip < outline.height
  claim never panics
  claim terminates
  claim @has_width(outline.width) and @has_shares(outline, protected, crop_left, strip)

  words = @words
  surroundings = protected.pixels.surroundings(strip, crop_left / tile_width, words)
  for word in 0..words {
    invariant every done in 0..word {
      is_left_out(@tiles[done], (old @tiles)[done], surroundings, done)
    }

    invariant every later in word..words { @tiles[later] == (old @tiles)[later] }

    if is_blank(@touched_in(word)) {
      proof untouched_tile_is_empty(self, word)
      prove is_left_out(@tiles[word], (old @tiles)[word], surroundings, word)
      continue
    }

    near = surroundings.at(word)
    own = near.center()

    // These are in the order of a pixel's weights.
    closed = [
      either(own, near.offset_by(0, -1)),
      either(own, near.offset_by(0, 1)),
      either(own, near.offset_by(-1, 0)),
      either(own, near.offset_by(1, 0)),
    ]

    prove every side in 0..4 {
      every y in 0..tile_height {
        every x in 0..tile_width {
          has_pixel(closed[side], x, y) == is_closed(surroundings, tile_width * word + x, y, side)
            and (not has_pixel(own, x, y) or has_pixel(closed[side], x, y))
        }
      }
    }

    @close_sides(word, closed, own)
  }

  proof strip_has_shares(self, old self, surroundings, outline, protected, crop_left, strip)
}

// Drops a tile's weights for each side's closed pixels. Those in `own` are closed on every side.
inline fn StripWeights.close_sides(edit self, word: Int, closed: [Tile; 4], own: Tile) {
  proved require 0 <= word < @tiles.size,
    @is_tidy(),
    every side in 0..4 { is_within(own, closed[side]) }
  claim @keeps_all_but(old self, word) and @is_tidy()
  claim every y in 0..tile_height {
    every x in 0..tile_width {
      every side in 0..4 {
        weight_in(@tiles[word], x, y, side)
          == if has_pixel(closed[side], x, y) {
            0
          } else {
            weight_in((old @tiles)[word], x, y, side)
          }
      }
    }
  } by {
    weight_is_closed(@tiles[word], (old @tiles)[word], closed, x, y, side)
  }

  affected = either(either(closed[0], closed[1]), either(closed[2], closed[3]))
  proof unaffected_groups_stay(@tiles[word], closed, affected)
  if is_blank(affected) { return }

  // A group that's wholly protected needn't be mixed at all.
  groups = both(@touched_in(word), groups_with(each_row(y => ~own[y])))
  @set_touched(word, groups)
  close_groups(edit @tiles[word], closed, groups_in(affected))
  proof closed_groups_are_empty(
    @tiles[word],
    (old @tiles)[word],
    closed,
    own,
    (old self).touched_in(word),
    groups,
  )
}

inline fn close_groups(edit groups: Groups, closed: [Tile; 4], which: u32) {
  claim every index in 0..groups_per_tile {
    if has_bit(which, index) {
      is_group_closed(groups[index], (old groups)[index], closed, index)
    } else {
      groups[index] == (old groups)[index]
    }
  }

  var done = nothing_done()
  each_position(which, edit done, index => {
    invariant every k in 0..groups_per_tile {
      if k < done and has_bit(which, k) {
        is_group_closed(groups[k], (old groups)[k], closed, k)
      } else {
        groups[k] == (old groups)[k]
      }
    }

    groups[index] = close_group(groups[index], closed, index)
  })
}

inline fn close_group(weights: Weights, closed: [Tile; 4], index: Int) -> Weights {
  require 0 <= index < groups_per_tile
  claim is_group_closed(result, weights, closed, index)

  (row, quarter) = (index / groups_per_word, index % groups_per_word)
  var kept = color.group_of(weights)
  for side in 0..4 {
    invariant every k in 0..64 {
      channel(kept[k / 4], k % 4)
        == if k % 4 < side and has_pixel(closed[k % 4], group_size * quarter + k / 4, row) {
          0
        } else {
          weights[k]
        }
    }

    kept = close_side(kept, u16.wrap(closed[side][row] >> (group_size * quarter)), side)
  }

  color.bytes_of(kept)
}

inline fn close_side(weights: Group, pixels: u16, side: Int) -> Group {
  require 0 <= side < 4
  claim every x in 0..group_size {
    every k in 0..4 {
      channel(result[x], k)
        == if k == side and has_bit(pixels, x) { 0 } else { channel(weights[x], k) }
    }
  } by {
    byte_is_cleared(weights[x], side, k)
  }

  var kept = [u32(0); group_size]
  for x in 0..group_size {
    kept[x] = weights[x]
      & if (pixels >> x) & 1 == 1 { ~(u32(0xff) << (8 * side)) } else { u32.max_value() }
  }

  kept
}

// Calls `visit` with the position and the weights of each group in a row that may have any, from
// the group `first` up to `end`. For proofs, `done` is the group after the last that was
// visited.
internal inline fn StripWeights.visit_row(
  self,
  row: Int,
  first: Size,
  end: Size,
  edit done: ProofOnly<Int>,
  visit: fn(Size, Weights),
) {
  require 0 <= row < tile_height
  proved require 0 <= done <= first < end <= groups_per_word * @words,
    @are_untouched(row, done, first)

  for chunk in first / 64..end.ceil_div(64) {
    invariant 0 <= done <= min(max(64 * chunk, first), end)
      and @are_untouched(row, done, min(max(64 * chunk, first), end))

    start = 64 * chunk
    bits = @touched[chunk][row] & bits_between(first - start, end - start)
    prove every group in start..start + 64 {
      has_bit(bits, group - start) == (first <= group < end and is_touched(@touched, group, row))
    } by {
      unfold is_touched(@touched, group, row)
    }

    tiles = @tiles[16 * chunk..]
    var bits_done = nothing_done()
    each_position(bits, edit bits_done, bit => {
      invariant 0 <= done <= max(start + bits_done, first)
        and done <= end
        and @are_untouched(row, done, min(max(start + bits_done, first), end))

      group = start + bit
      weights = tiles[bit >> 2][groups_per_word * row + (bit & 3)]
      prove first <= group < end
        and done <= group
        and @are_untouched(row, done, group)
        and weights == @group(group, row)
      visit(group_size * group, weights)
      pass_group(edit done, group)
    })
  }

  prove done <= end and @are_untouched(row, done, end)
}
