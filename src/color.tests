import random

const around = Neighbors {
  above: [0xff00_0000; group_size],
  below: [0x00ff_0000; group_size],
  left: [0x0000_ff00; group_size],
  right: [0x0000_00ff; group_size],
}

// Mixes one pixel of a group, and checks that the others stay as they were.
fn mixed(own: u32, sides: [u8; 4]) -> u32 {
  var weights = no_weights
  for side in Side.all { weights[place_of(5, side)] = sides[Int(side)] }
  group = mix([own; group_size], around, weights)
  for x in 0..group_size { expect x == 5 or group[x] == own }
  group[5]
}

expect mixed(0x1234_5678, [0, 0, 0, 0]) == 0x1234_5678
expect mixed(0, [63, 64, 32, 16]) == 0x3f40_2010
expect mixed(0, [127, 0, 0, 127]) == 0x7f00_007f
expect mixed(0xffff_ffff, [64, 0, 0, 64]) == 0xbf80_80bf

fn any_group(edit rng: random.Rng) -> Group {
  var group = [u32(0); group_size]
  for edit color in group {
    color = [0, u32.max_value(), u32.wrap(rng.next())][rng.below(3)]
  }

  group
}

test "any colors can be mixed with any weights that stairs give" (seed: u64) {
  var rng = random.new(seed), weights = no_weights
  for pair in 0..2 * group_size {
    total = [0, 127, rng.below(128)][rng.below(3)]
    weights[2 * pair] = u8([0, total, rng.between(0, total)][rng.below(3)])
    weights[2 * pair + 1] = u8(total) - weights[2 * pair]
  }

  own = any_group(edit rng)
  neighbors = Neighbors {
    above: any_group(edit rng),
    below: any_group(edit rng),
    left: any_group(edit rng),
    right: any_group(edit rng),
  }

  for x, color in mix(own, neighbors, weights) {
    expect color == own[x] or weights.load_le32(4 * x) != 0
  }

  expect mix(own, Neighbors { above: own, below: own, left: own, right: own }, weights) == own
}
