// The weights of the ramps that are too long to have codes, 16 pixels at a time.
part proofs/long_ramps

import ./areas { Tread, max_ramp, max_tread }
import ./color { Side, channel, group_size }
import ./model { Outline, area, axis_of }
import ./short_ramps { max_short }
import ./stairs { Stair }
import ./tile { Axis }

// A tread's profile has its ramp on both sides of a riser, and a group's worth of zeros past each.
const riser = max_ramp + group_size
const profiles: [[u8; 2 * riser]; max_tread + 1] = tabulate()

fn tabulate() -> [[u8; 2 * riser]; max_tread + 1] {
  var all = [[u8(0); 2 * riser]; max_tread + 1]
  for tread in max_short + 1..=max_tread {
    for distance in 0..max_ramp {
      all[tread][riser - 1 - distance] = areas.weight(tread, distance)
      all[tread][riser + distance] = areas.weight(tread, distance)
    }
  }

  all
}

// Returns the weights that a stair's long ramps give to the pixels of its line from `start` on,
// which have to include one that it blends. Each has a byte for each side.
internal inline fn weights_from(stair: Stair, axis: Axis, start: Int) -> [u32; group_size] {
  proved require -riser <= start - stair.at <= max_ramp
  claim every k in 0..group_size {
    every side in 0..4 {
      channel(result[k], side) == weight_from(stair, axis, start + k, side)
    }
  }

  offset = start - stair.at
  before = profiles[stair.before][riser + offset..][..group_size]
  after = profiles[stair.after][riser + offset..][..group_size]

  // Before a stair that falls, pixels take from the previous line. The next line's side follows it.
  previous = Int(if axis is :rows { Side.above } else { Side.left })
  before_shift = 8 * (previous + stair.direction.edge_before())
  after_shift = 8 * (previous + stair.direction.edge_after())

  var weights = [u32(0); group_size]
  for k in 0..group_size {
    (early, late) = (u32(before[k]) << before_shift, u32(after[k]) << after_shift)
    weights[k] = if i32(k) < i32(-offset) { early } else { late }
  }

  prove every k in 0..group_size {
    every side in 0..4 {
      channel(weights[k], side) == weight_from(stair, axis, start + k, side)
    }
  } by {
    profile_has_areas(stair.before, riser + offset + k)
    profile_has_areas(stair.after, riser + offset + k)
    byte_is_shifted(before[k], previous + stair.direction.edge_before(), side)
    byte_is_shifted(after[k], previous + stair.direction.edge_after(), side)
    unfold weight_from(stair, axis, start + k, side)
  }

  weights
}
