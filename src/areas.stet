// The blending weights.
//
// The line that a stair implies passes through the middle of its riser, and meets each tread
// halfway along. That cuts a triangle from the pixels beside the tread, half a pixel high and half
// a tread long, which is called a ramp. A pixel takes as much of the color from across the tread as
// the ramp covers of it.

// A longer tread is treated as this long, which lets one word measure any tread.
pub const max_tread = 64
pub const max_ramp = max_tread / 2

pub type Tread = Int where 1 <= it <= max_tread

// Weights are in 256ths. A tread's row of the table starts at the pixel that's next to the riser.
const weights: [u8; max_tread * max_ramp] = tabulate()

// Returns how many pixels a tread's ramp touches.
pub inline fn ramp_size(tread: Tread) -> Int { (tread + 1) >> 1 }

pub inline fn weight(tread: Tread, distance: Int) -> u8 {
  require 0 <= distance < max_ramp

  weights[(tread - 1) * max_ramp + distance]
}

fn tabulate() -> [u8; max_tread * max_ramp] {
  var all = [u8(0); max_tread * max_ramp]
  for tread in 1..=max_tread {
    for distance in 0..ramp_size(tread) {
      all[(tread - 1) * max_ramp + distance] = area(tread, distance)
    }
  }

  all
}

// The part of a ramp that lies beyond a distance d has an area of (tread - 2d)² / (8 * tread).
fn area(tread: Tread, distance: Int) -> u8 {
  // A tread of one pixel is also a riser, so both the rows and the columns find its triangle. Each
  // supplies half.
  if tread == 1 { return 16 }

  near = tread - 2 * distance
  far = max(near - 2, 0)
  u8((32 * (near * near - far * far) + tread / 2) / tread)
}
