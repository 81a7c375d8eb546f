const around = Neighbors {
  above: 0xff00_0000,
  below: 0x00ff_0000,
  left: 0x0000_ff00,
  right: 0x0000_00ff,
}

expect mix(0x1234_5678, around, Weights {}) == 0x1234_5678
expect mix(0, around, Weights { above: 128, below: 64, left: 32, right: 16 }) == 0x8040_2010
expect mix(0xffff_ffff, around, Weights { above: 64, right: 64 }) == 0xbf80_80bf
