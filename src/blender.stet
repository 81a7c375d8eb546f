// Works out a frame's new colors, a row at a time. It never writes to the frame.
import masks
import ./areas
import ./breaks { Breaks }
import ./color { Group, Neighbors, Side, Weights, group_size, no_weights }
import ./layout { Layout }
import ./mask { Mask }
import ./saved_row { SavedRow }
import ./stairs { Stair }
import ./sweep { Sweep }
import ./turns

// No pixel's new color depends on one that's more than this many rows away. The farthest that
// matter are at the other end of its own tread, and one ramp's length past its riser.
const reach = areas.max_tread

// The breaks cover only the rows that matter to the band, and count them from `first_row`.
pub type Blender { first_row: Int, rows: Breaks, columns: Breaks, sweep: Sweep, row: RowWeights }

// The weights of one row's pixels, with a bit for each pixel that has any. It's blank between rows.
type RowWeights { weights: List<Weights>, touched: List<u64> }

pub fn Blender.new(width: Size, height: Size) -> Blender {
  Blender {
    first_row: 0,
    rows: Breaks(width, height),
    columns: Breaks(height, width),
    sweep: Sweep(width, height),
    row: RowWeights {
      weights: List.filled(width.ceil_div(group_size), no_weights),
      touched: List.filled(width.ceil_div(64), u64(0)),
    },
  }
}

// Finds a frame's breaks, and gets ready to blend the band of its rows from `top` up to `bottom`.
pub fn Blender.start(
  edit self,
  pixels: [u32],
  layout: Layout,
  threshold: u8,
  top: Size,
  bottom: Size,
) {
  require top < bottom <= layout.height

  @first_row = max(top - reach, 0)
  nearby = Layout { ..layout, height: min(bottom + reach, layout.height) - @first_row }
  @rows.scan(pixels[layout.start_of(@first_row)..], nearby, threshold)
  @columns.transpose_from(@rows)
  @sweep.start(@columns, top - @first_row)
}

// Puts the new colors of row y in `saved`. It has to be called for each row in turn. The only
// pixels that it reads are in that row and the two next to it.
pub simd fn Blender.blend_row(
  edit self,
  pixels: [u32],
  layout: Layout,
  protected: read Mask?,
  y: Int,
  edit saved: SavedRow,
) {
  line = y - @first_row
  @row.add_own_stairs(@rows, line)
  @sweep.visit_row(@columns, line, (x, stair) => @row.add_column_stair(x, line, stair))
  if protected is some(given) { @row.leave_out(given, y) }

  // There's no break at the frame's border, so a neighbor that's missing has no weight, and any
  // color can stand in for it.
  above = layout.row(pixels, max(y - 1, 0))
  row = layout.row(pixels, y)
  below = layout.row(pixels, min(y + 1, layout.height - 1))

  // An edge usually carries on into the rows below, which have left the cache since the scan.
  ahead = layout.start_of(y + 3)

  saved.clear()
  for word in 0..@row.touched.size {
    touched = replace(edit @row.touched[word], 0)
    for part in 0..4 {
      if u16.wrap(touched >> (group_size * part)) == 0 { continue }
      x = 64 * word + group_size * part
      pixels.prefetch(ahead + x)
      weights = replace(edit @row.weights[4 * word + part], no_weights)
      neighbors = Neighbors {
        above: group_at(above, x),
        below: group_at(below, x),
        left: group_at(row, x - 1),
        right: group_at(row, x + 1),
      }

      saved.add(x, color.mix(group_at(row, x), neighbors, weights))
    }
  }
}

// Any part of the group that's outside the row is 0.
inline fn group_at(row: [u32], start: Int) -> Group {
  var group = [u32(0); group_size]
  if 0 <= start <= row.size - group_size {
    for x in 0..group_size { group[x] = row[start + x] }
  } else {
    for x in max(-start, 0)..min(row.size - start, group_size) { group[x] = row[start + x] }
  }

  group
}

// Adds the stairs whose treads run along row y.
inline fn RowWeights.add_own_stairs(edit self, rows: Breaks, y: Int) {
  for word in 0..@touched.size {
    var risers = turns.find_risers(rows, y, word)
    while stairs.take_stair(rows, y, word, edit risers) is some(stair) {
      for x in stair.start()..stair.end() {
        (is_above, weight) = share(stair, x)
        @touch(x, if is_above { :above } else { :below }) += weight
      }
    }
  }
}

// Adds row y's part of a stair whose treads run down column x.
inline fn RowWeights.add_column_stair(edit self, x: Int, y: Int, stair: Stair) {
  (is_left, weight) = share(stair, y)
  @touch(x, if is_left { :left } else { :right }) += weight
}

// Drops the weights of protected pixels, and those that would spread a protected pixel's color.
inline fn RowWeights.leave_out(edit self, protected: Mask, y: Int) {
  for word in 0..@touched.size {
    touched = @touched[word]
    if touched == 0 { continue }

    near = mask.surroundings(protected, y, word)
    each_pixel(word, touched & (near.own | near.above), x => { @touch(x, :above) = 0 })
    each_pixel(word, touched & (near.own | near.below), x => { @touch(x, :below) = 0 })
    each_pixel(word, touched & (near.own | near.left), x => { @touch(x, :left) = 0 })
    each_pixel(word, touched & (near.own | near.right), x => { @touch(x, :right) = 0 })
    @touched[word] = touched & ~near.own
  }
}

inline fn RowWeights.touch(edit self, x: Int, side: Side) -> edit u8 {
  @touched[x >> 6] |= u64(1) << (x & 63)
  @weights[x >> 4][color.place_of(x & 15, side)]
}

// Returns whether a stair blends a pixel with the previous line, and not the next, and by how much.
inline fn share(stair: Stair, position: Int) -> (Bool, u8) {
  if position < stair.at {
    (stair.falls, areas.weight(stair.before, stair.at - 1 - position))
  } else {
    (not stair.falls, areas.weight(stair.after, position - stair.at))
  }
}

inline fn each_pixel(word: Int, bits: u64, visit: fn(Int)) {
  var rest = bits
  while rest != 0 {
    visit(64 * word + masks.first_set_bit(rest))
    rest = masks.clear_first_set_bit(rest)
  }
}
