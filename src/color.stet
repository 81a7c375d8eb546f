// Mixes pixels with their four neighbors, a group of 16 at a time.

pub const group_size = 16

pub type Group = [u32; group_size]

pub data Neighbors { above: Group, below: Group, left: Group, right: Group }

pub type Side = above | below | left | right

// How much of each neighbor's color a group's pixels take, in 256ths. They keep the rest of their
// own. Each pixel has a byte for each side.
pub type Weights = [u8; 4 * group_size]

pub const no_weights: Weights = [0; 4 * group_size]

pub inline fn place_of(pixel: Int, side: Side) -> Int { 4 * pixel + Int(side) }

// Returns the weighted mean of each channel, rounded to the nearest.
pub inline fn mix(own: Group, neighbors: Neighbors, weights: Weights) -> Group {
  claim every x in 0..group_size {
    every k in 0..4 {
      if are_light(weights, x) {
        channel(result[x], k) == (weighted_sum(own, neighbors, weights, x, k) + 128) / 256
      }
    }
  }

  // No color is invented.
  claim every x in 0..group_size {
    every k in 0..4 {
      if are_light(weights, x) {
        lowest(own, neighbors, x, k) <= channel(result[x], k) <= highest(own, neighbors, x, k)
      }
    }
  }

  // A channel needs 16 bits while it's mixed, so the even and the odd ones are done separately.
  even = mix_channels<0>(own, neighbors, weights)
  odd = mix_channels<1>(own, neighbors, weights)
  mixed = group_of(high_bytes(even, odd))
  prove every x in 0..group_size {
    every k in 0..4 {
      if are_light(weights, x) {
        channel(mixed[x], k) == (weighted_sum(own, neighbors, weights, x, k) + 128) / 256
      }
    }
  } by {
    prove Int((if k % 2 == 0 { even } else { odd })[2 * x + k / 2])
      == weighted_sum(own, neighbors, weights, x, k) + 128
  }

  prove every x in 0..group_size {
    every k in 0..4 {
      if are_light(weights, x) {
        256 * lowest(own, neighbors, x, k)
          <= weighted_sum(own, neighbors, weights, x, k)
          <= 256 * highest(own, neighbors, x, k)
      }
    }
  } by {
    sum_is_between(
      own,
      neighbors,
      weights,
      x,
      k,
      lowest(own, neighbors, x, k),
      highest(own, neighbors, x, k),
    )
  }

  mixed
}

// Takes the high byte of each number from the two in turn.
inline fn high_bytes(even: [u16; 32], odd: [u16; 32]) -> [u8; 64] {
  claim every k in 0..32 {
    result[2 * k] == even[k] / 256 and result[2 * k + 1] == odd[k] / 256
  }

  var bytes = [u8(0); 64]
  for k in 0..32 { bytes.store_le16(2 * k, (even[k] >> 8) | (odd[k] & 0xff00)) }
  bytes
}

// Returns the means of every other channel, in 256ths and with a half added.
inline fn mix_channels<first>(own: Group, neighbors: Neighbors, weights: Weights) -> [u16; 32] {
  claim every k in 0..32 {
    if are_light(weights, k / 2) {
      result[k] == weighted_sum(own, neighbors, weights, k / 2, 2 * (k % 2) + first) + 128
    }
  }

  (vertical, horizontal) = (pairs_from<0>(weights), pairs_from<2>(weights))
  var both = [u8(0); 64]
  for k in 0..64 { both[k] = vertical[k] +% horizontal[k] }
  given = add_pairs(both)
  from_column = weigh_pairs(pair_up<first>(neighbors.above, neighbors.below), vertical)
  from_row = weigh_pairs(pair_up<first>(neighbors.left, neighbors.right), horizontal)
  sums = add_own<first>(own, given, from_column, from_row)
  prove every k in 0..32 {
    if are_light(weights, k / 2) {
      sums[k] == weighted_sum(own, neighbors, weights, k / 2, 2 * (k % 2) + first) + 128
    }
  } by {
    x = k / 2
    c = 2 * (k % 2) + first
    prove given[k] == weights[4 * x] + weights[4 * x + 1] + weights[4 * x + 2] + weights[4 * x + 3]
    prove from_column[k]
      == channel(neighbors.above[x], c) * weights[4 * x]
        + channel(neighbors.below[x], c) * weights[4 * x + 1]
    prove from_row[k]
      == channel(neighbors.left[x], c) * weights[4 * x + 2]
        + channel(neighbors.right[x], c) * weights[4 * x + 3]
  }

  sums
}

// Returns the weights of two opposite sides, twice for each pixel.
inline fn pairs_from<side>(weights: Weights) -> [u8; 64] {
  claim every k in 0..32 {
    result[2 * k] == weights[4 * (k / 2) + side]
      and result[2 * k + 1] == weights[4 * (k / 2) + side + 1]
  }

  var pairs = [u8(0); 64]
  for k in 0..64 { pairs[k] = weights[k / 4 * 4 + k % 2 + side] }
  pairs
}

// Weighing by ones keeps this to one instruction.
inline fn add_pairs(bytes: [u8; 64]) -> [u16; 32] {
  claim every k in 0..32 { result[k] == bytes[2 * k] + bytes[2 * k + 1] }

  weigh_pairs(bytes, [1; 64])
}

// Adds what each pixel keeps of its own channels, and a half, to what it takes from its neighbors.
inline fn add_own<first>(
  own: Group,
  given: [u16; 32],
  from_column: [u16; 32],
  from_row: [u16; 32],
) -> [u16; 32] {
  claim every k in 0..32 {
    sum = channel(own[k / 2], 2 * (k % 2) + first) * (256 - given[k])
      + from_column[k]
      + from_row[k]
      + 128
    if given[k] <= 256 and sum < 65_536 { result[k] == sum }
  }

  channels = bytes_of(own)
  var sums = [u16(0); 32]
  for k in 0..32 {
    kept = ((channels.load_le16(2 * k) >> (8 * first)) & 0xff) *% (256 -% given[k])
    sums[k] = kept +% from_column[k] +% from_row[k] +% 128
  }

  sums
}

// Puts every other channel of `a` beside the same channel of `b`.
inline fn pair_up<first>(a: Group, b: Group) -> [u8; 64] {
  claim every k in 0..32 {
    result[2 * k] == channel(a[k / 2], 2 * (k % 2) + first)
      and result[2 * k + 1] == channel(b[k / 2], 2 * (k % 2) + first)
  }

  (x, y) = (bytes_of(a), bytes_of(b))
  var pairs = [u8(0); 64]
  for k in 0..32 {
    (low, high) = (x.load_le16(2 * k), y.load_le16(2 * k))
    pairs.store_le16(
      2 * k,
      if first == 0 { (low & 0xff) | (high <<% 8) } else { (low >> 8) | (high & 0xff00) },
    )
  }

  pairs
}

// Multiplies bytes by weights, and adds each pair. The signs and the clamp make this one
// instruction on x86-64. They have no effect, since a pair of weights adds up to less than 128.
inline fn weigh_pairs(bytes: [u8; 64], weights: [u8; 64]) -> [u16; 32] {
  claim every k in 0..32 {
    if weights[2 * k] + weights[2 * k + 1] < 128 {
      result[k] == bytes[2 * k] * weights[2 * k] + bytes[2 * k + 1] * weights[2 * k + 1]
    }
  }

  var sums = [u16(0); 32]
  for k in 0..32 {
    sum = i32(bytes[2 * k]) * i32(i8.wrap(weights[2 * k]))
      + i32(bytes[2 * k + 1]) * i32(i8.wrap(weights[2 * k + 1]))
    sums[k] = u16.wrap(i16(sum.clamp(-32_768, 32_767)))
  }

  sums
}

pub inline fn group_at(pixels: [u32], start: Int) -> Group {
  require 0 <= start <= pixels.size - group_size
  claim every x in 0..group_size { result[x] == pixels[start + x] }

  var group = [u32(0); group_size]
  for x in 0..group_size { group[x] = pixels[start + x] }
  group
}

pub inline fn bytes_of(group: Group) -> [u8; 64] {
  claim every k in 0..64 { result[k] == channel(group[k / 4], k % 4) }

  var bytes = [u8(0); 64]
  for x in 0..group_size { bytes.store_le32(4 * x, group[x]) }
  bytes
}

pub inline fn group_of(bytes: [u8; 64]) -> Group {
  claim every k in 0..64 { bytes[k] == channel(result[k / 4], k % 4) }

  var group = [u32(0); group_size]
  for x in 0..group_size { group[x] = bytes.load_le32(4 * x) }
  group
}

// A ramp covers less than half of a pixel, and two ramps that run the same way only meet at their
// tips.
pub spec fn are_light(weights: Weights, x: Int) -> Bool {
  Int(weights[4 * x]) + Int(weights[4 * x + 1]) < 128
    and Int(weights[4 * x + 2]) + Int(weights[4 * x + 3]) < 128
}

pub spec fn channel(color: u32, k: Int) -> Int {
  Int(match k {
    0 => color & 0xff
    1 => (color >> 8) & 0xff
    2 => (color >> 16) & 0xff
    else => color >> 24
  })
}

pub spec fn weighted_sum(
  own: Group,
  neighbors: Neighbors,
  weights: Weights,
  x: Int,
  k: Int,
) -> Int {
  (above, below) = (Int(weights[4 * x]), Int(weights[4 * x + 1]))
  (left, right) = (Int(weights[4 * x + 2]), Int(weights[4 * x + 3]))
  channel(own[x], k) * (256 - above - below - left - right)
    + channel(neighbors.above[x], k) * above
    + channel(neighbors.below[x], k) * below
    + channel(neighbors.left[x], k) * left
    + channel(neighbors.right[x], k) * right
}

spec fn lowest(own: Group, neighbors: Neighbors, x: Int, k: Int) -> Int {
  vertical = min(channel(neighbors.above[x], k), channel(neighbors.below[x], k))
  horizontal = min(channel(neighbors.left[x], k), channel(neighbors.right[x], k))
  min(channel(own[x], k), min(vertical, horizontal))
}

spec fn highest(own: Group, neighbors: Neighbors, x: Int, k: Int) -> Int {
  vertical = max(channel(neighbors.above[x], k), channel(neighbors.below[x], k))
  horizontal = max(channel(neighbors.left[x], k), channel(neighbors.right[x], k))
  max(channel(own[x], k), max(vertical, horizontal))
}

proof fn sum_is_between(
  own: Group,
  neighbors: Neighbors,
  weights: Weights,
  x: Int,
  k: Int,
  low: Int,
  high: Int,
) {
  require 0 <= x < group_size,
    are_light(weights, x),
    low <= lowest(own, neighbors, x, k),
    highest(own, neighbors, x, k) <= high
  claim 256 * low <= weighted_sum(own, neighbors, weights, x, k) <= 256 * high
}
