// Follows the columns' long stairs down a frame, so that they can be blended a strip at a time.
import ./areas { max_ramp, max_tread }
import ./short_ramps
import ./stairs { Stair }
import ./tile { tile_height, tile_width }
import ./turns { Edges }

// A ramp reaches up from its riser, so stairs are found this many strips before their risers.
pub const lead = max_ramp / tile_height

// A stair with a long tread has one of at least 7 pixels and another of at least 4, so a column has
// room for 8 in the 40 rows from the current strip on. Only one from higher up can still reach.
const most_per_column = 9

// A stair that hasn't been passed yet. The riser's row counts from the top of the current strip.
// The treads are as they were measured, and haven't been cut to fit each other.
type Pending { word: u32, column: u8, riser: i8, before: u8, after: u8 }

pub type Sweep { pending: List<Pending>, count: Size }

pub fn Sweep.new(width: Size, height: Size) -> Sweep {
  unused = Pending { word: 0, column: 0, riser: 0, before: 0, after: 0 }
  Sweep { pending: List.filled(width * min(most_per_column, height / 4), unused), count: 0 }
}

pub fn Sweep.clear(edit self) { @count = 0 }

// Takes on the long stairs whose risers are in a strip, which has to be `lead` below the next
// that's visited.
pub simd fn Sweep.find(edit self, edges: Edges, strip: Int) {
  var visited = short_ramps.no_risers()
  short_ramps.each_long_riser(edges, :columns, strip, edit visited, (x, row) => {
    @pending[@count] = Pending(edges, strip, x, row)
    @count += 1
  })
}

inline fn Pending.new(edges: Edges, strip: Int, x: Int, row: Int) -> Pending {
  y = tile_height * strip + row
  falls = stairs.is_falling(edges, :columns, x, y)
  Pending {
    word: u32(x >> 6),
    column: u8(x & 63),
    riser: i8(tile_height * lead + row),
    before: u8(stairs.tread_before(edges, :columns, x, y, falls)),
    after: u8(stairs.tread_after(edges, :columns, x, y, falls, proof_only(max_ramp))),
  }
}

// Calls `visit` with each stair that blends a pixel of a strip, and its column. The stair's rows
// count from the top of the strip. It has to be called for each strip in turn.
pub inline fn Sweep.visit_strip(edit self, edges: Edges, strip: Int, visit: fn(Int, Stair)) {
  var kept = 0
  for i in 0..@count {
    var pending = copy @pending[i]
    riser = Int(pending.riser)
    var is_passed = false
    if Stair(riser, false, pending.before, pending.after).start() < tile_height {
      (x, y) = (tile_width * Int(pending.word) + pending.column, tile_height * strip + riser)
      falls = edges.falling.has(y, x)

      // When the stair was found, the scan had only gone far enough to settle its upper ramp.
      if pending.after >= max_ramp and 0 <= riser < tile_height {
        pending.after = u8(stairs.tread_after(edges, :columns, x, y, falls, proof_only(max_tread)))
      }

      stair = Stair(riser, falls, pending.before, pending.after)
      visit(x, stair)
      is_passed = stair.end() <= tile_height
    }

    @pending[kept] = Pending { ..pending, riser: i8(riser - tile_height) }
    kept += Int(not is_passed)
  }

  @count = kept
}
