// Where each pixel's code is, at each step of the transposition.
part of spread

// Whether one of a tile's groups has the weights that its pixels' codes name.
pub spec fn is_spread(weights: Weights, sides: [Codes; 4], index: Int) -> Bool {
  opaque

  every k in 0..64 {
    weights[k] == weight_of[code_at(sides[k % 4], 16 * (index % 4) + k / 4, index / 4)]
  }
}

spec fn has_nibbles(nibbles: Tile, codes: Codes, pixel: Int) -> Bool {
  opaque

  every y in 0..tile_height {
    every k in 0..16 {
      (nibbles[y] >> (4 * k)) & 15 == code_at(codes, 4 * k + pixel, y)
    }
  }
}

spec fn has_codes(bytes: Bytes64, codes: Codes, pixel: Int) -> Bool {
  opaque

  every k in 0..64 {
    every half in 0..2 {
      nibble(bytes[k], half) == code_at(codes, 8 * (k % 8) + 4 * half + pixel, k / 8)
    }
  }
}

spec fn nibble(byte: u8, half: Int) -> u8 {
  claim result < 16

  if half == 0 { byte & 15 } else { byte >> 4 }
}

spec fn is_transposed(zipped: [Bytes64; 16], vectors: [Bytes64; 16]) -> Bool {
  every i in 0..16 {
    every k in 0..64 { zipped[i][k] == vectors[k % 16][k / 16 * 16 + i] }
  }
}

spec fn is_looked_up(weights: Weights, left: Bytes64, right: Bytes64, quarter: Int) -> Bool {
  0 <= quarter < 4 and every k in 0..64 {
    weights[k]
      == weight_of[nibble((if k < 32 { left } else { right })[16 * quarter + k % 16], k / 16 % 2)]
  }
}

spec fn exchanged(a: u64, b: u64, half: Int, low: u64) -> (u64, u64) {
  require 1 <= half <= 2

  ((a & low) | ((b <<% half) & ~low), ((a >> half) & low) | (b & ~low))
}

spec fn gathered_word(words: [u64; 4], pixel: Int) -> u64 {
  (a, b) = exchanged(words[0], words[1], 1, 0x5555_5555_5555_5555)
  (c, d) = exchanged(words[2], words[3], 1, 0x5555_5555_5555_5555)
  pair = if pixel % 2 == 0 {
    exchanged(a, c, 2, 0x3333_3333_3333_3333)
  } else {
    exchanged(b, d, 2, 0x3333_3333_3333_3333)
  }

  if pixel < 2 { pair.0 } else { pair.1 }
}

proof fn exchanges_gather(words: [u64; 4], pixel: Int, k: Int) {
  require 0 <= pixel < 4, 0 <= k < 16

  spec x = 4 * k + pixel
  claim (gathered_word(words, pixel) >> (4 * k)) & 15
    == Int(has_bit(words[0], x))
      + 2 * Int(has_bit(words[1], x))
      + 4 * Int(has_bit(words[2], x))
      + 8 * Int(has_bit(words[3], x))
}

proof fn bytes_have_codes(nibbles: Tile, codes: Codes, pixel: Int) {
  require has_nibbles(nibbles, codes, pixel)
  claim has_codes(tile.bytes_of(nibbles), codes, pixel)

  bytes = tile.bytes_of(nibbles)
  prove every k in 0..64 {
    every half in 0..2 {
      nibble(bytes[k], half) == code_at(codes, 8 * (k % 8) + 4 * half + pixel, k / 8)
    }
  } by {
    byte_has_nibble(nibbles[k / 8], k % 8, half)
  }
}

proof fn byte_has_nibble(word: u64, byte: Int, half: Int) {
  require 0 <= byte < 8, 0 <= half < 2
  claim nibble(u8.wrap(word >> (8 * byte)), half) == (word >> (4 * (2 * byte + half))) & 15
}

proof fn group_is_spread(
  weights: Weights,
  sides: [Codes; 4],
  vectors: [Bytes64; 16],
  zipped: [Bytes64; 16],
  pair: Int,
  quarter: Int,
) {
  require 0 <= pair < 8,
    is_looked_up(weights, zipped[2 * pair], zipped[2 * pair + 1], quarter),
    is_transposed(zipped, vectors)
  require every i in 0..16 { has_codes(vectors[i], sides[i % 4], i / 4) }

  spec index = pair + 8 * quarter
  claim is_spread(weights, sides, index)

  prove every k in 0..64 {
    weights[k] == weight_of[code_at(sides[k % 4], 16 * (index % 4) + k / 4, index / 4)]
  } by {
    (i, byte) = (k % 16, 16 * quarter + 2 * pair + k / 32)
    prove zipped[2 * pair + k / 32][16 * quarter + i] == vectors[i][byte]
  }
}
