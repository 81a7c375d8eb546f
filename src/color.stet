// Mixes a pixel with its four neighbors.

pub data Neighbors { above: u32, below: u32, left: u32, right: u32 }

// How much of each neighbor's color a pixel takes, in 256ths. It keeps the rest of its own.
pub data Weights { above: u8 = 0, below: u8 = 0, left: u8 = 0, right: u8 = 0 }

pub inline fn Weights.total(self) -> Int { Int(@above) + Int(@below) + Int(@left) + Int(@right) }

// Returns the weighted mean of each channel, rounded to the nearest.
pub inline fn mix(own: u32, neighbors: Neighbors, weights: Weights) -> u32 {
  require weights.total() <= 256
  claim every k in 0..4 {
    channel(result, k) == (weighted_sum(own, neighbors, weights, k) + 128) / 256
  }

  // No color is invented.
  claim every k in 0..4 {
    lowest(own, neighbors, k) <= channel(result, k) <= highest(own, neighbors, k)
  }

  sum = spread(own) * u64(256 - weights.total())
    + spread(neighbors.above) * u64(weights.above)
    + spread(neighbors.below) * u64(weights.below)
    + spread(neighbors.left) * u64(weights.left)
    + spread(neighbors.right) * u64(weights.right)

  spec s0 = weighted_sum(own, neighbors, weights, 0)
  spec s1 = weighted_sum(own, neighbors, weights, 1)
  spec s2 = weighted_sum(own, neighbors, weights, 2)
  spec s3 = weighted_sum(own, neighbors, weights, 3)
  proof sum_is_bounded(own, neighbors, weights, 0)
  proof sum_is_bounded(own, neighbors, weights, 1)
  proof sum_is_bounded(own, neighbors, weights, 2)
  proof sum_is_bounded(own, neighbors, weights, 3)
  prove sum == packed(s0, s1, s2, s3)
  proof unpacks(sum + 0x0080_0080_0080_0080, s0 + 128, s1 + 128, s2 + 128, s3 + 128)
  gather(sum + 0x0080_0080_0080_0080)
}

// Gives each channel 16 bits, so that one multiplication weighs all four.
inline fn spread(color: u32) -> u64 {
  claim result
    == packed(channel(color, 0), channel(color, 1), channel(color, 2), channel(color, 3)) by bits

  (u64(color) | (u64(color) << 24)) & 0x00ff_00ff_00ff_00ff
}

// Makes a color from the high byte of each channel's 16 bits.
inline fn gather(sums: u64) -> u32 {
  claim channel(result, 0) == (sums >> 8) & 0xff
    and channel(result, 2) == (sums >> 24) & 0xff by bits
  claim channel(result, 1) == (sums >> 40) & 0xff and channel(result, 3) == sums >> 56 by bits

  high_bytes = (sums >> 8) & 0x00ff_00ff_00ff_00ff
  u32.wrap(high_bytes | (high_bytes >> 24))
}

proof fn sum_is_bounded(own: u32, neighbors: Neighbors, weights: Weights, k: Int) {
  require weights.total() <= 256
  claim weighted_sum(own, neighbors, weights, k) >= 256 * lowest(own, neighbors, k)
  claim weighted_sum(own, neighbors, weights, k) <= 256 * highest(own, neighbors, k)
}

proof fn unpacks(sums: u64, c0: Int, c1: Int, c2: Int, c3: Int) {
  require 0 <= c0 < 1 << 16, 0 <= c1 < 1 << 16, 0 <= c2 < 1 << 16, 0 <= c3 < 1 << 16
  require sums == packed(c0, c1, c2, c3)
  claim (sums >> 8) & 0xff == c0 / 256 and (sums >> 24) & 0xff == c2 / 256
  claim (sums >> 40) & 0xff == c1 / 256 and sums >> 56 == c3 / 256
}

spec fn packed(c0: Int, c1: Int, c2: Int, c3: Int) -> Int {
  c0 + c2 * 0x1_0000 + c1 * 0x1_0000_0000 + c3 * 0x1_0000_0000_0000
}

spec fn channel(color: u32, k: Int) -> Int {
  Int(match k {
    0 => color & 0xff
    1 => (color >> 8) & 0xff
    2 => (color >> 16) & 0xff
    else => color >> 24
  })
}

spec fn weighted_sum(own: u32, neighbors: Neighbors, weights: Weights, k: Int) -> Int {
  kept = 256 - Int(weights.above) - Int(weights.below) - Int(weights.left) - Int(weights.right)
  channel(own, k) * kept
    + channel(neighbors.above, k) * Int(weights.above)
    + channel(neighbors.below, k) * Int(weights.below)
    + channel(neighbors.left, k) * Int(weights.left)
    + channel(neighbors.right, k) * Int(weights.right)
}

spec fn lowest(own: u32, neighbors: Neighbors, k: Int) -> Int {
  vertical = min(channel(neighbors.above, k), channel(neighbors.below, k))
  horizontal = min(channel(neighbors.left, k), channel(neighbors.right, k))
  min(channel(own, k), min(vertical, horizontal))
}

spec fn highest(own: u32, neighbors: Neighbors, k: Int) -> Int {
  vertical = max(channel(neighbors.above, k), channel(neighbors.below, k))
  horizontal = max(channel(neighbors.left, k), channel(neighbors.right, k))
  max(channel(own, k), max(vertical, horizontal))
}
