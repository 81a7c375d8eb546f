// Turns a tile's codes, which are stored a bit at a time, into weights that are stored a pixel at a
// time. That's a transposition, which is done on whole vectors.
part proofs/spread

import ./color { Weights }
import ./short_ramps { Codes, code_at, weight_of }
import ./tile { Tile, each_row, has_pixel, tile_height, tile_width }

type Bytes64 = [u8; 64]

// Takes the codes of each side, and writes the weights of each of the tile's 32 groups, which are
// numbered row by row.
pub inline fn spread(sides: [Codes; 4], edit groups: [Weights; 32]) {
  claim every index in 0..32 { is_spread(groups[index], sides, index) }

  var vectors = [[u8(0); 64]; 16]
  for side in 0..4 {
    nibbles = gather_nibbles(sides[side])
    for pixel in 0..4 {
      invariant every i in 0..16 {
        i % 4 > side
          or (i % 4 == side and i / 4 >= pixel)
          or has_codes(vectors[i], sides[i % 4], i / 4)
      }

      proof bytes_have_codes(nibbles[pixel], sides[side], pixel)
      vectors[4 * pixel + side] = tile.bytes_of(nibbles[pixel])
    }
  }

  // Each quarter of a vector now covers two rows, and is zipped by itself. It ends up with 8
  // pixels: four in the low halves of its bytes, and four in the high ones.
  zipped = transpose(vectors)
  for pair in 0..8 {
    invariant every index in 0..32 { index % 8 >= pair or is_spread(groups[index], sides, index) }

    (left, right) = (zipped[2 * pair], zipped[2 * pair + 1])
    groups[pair] = look_up<0>(left, right)
    groups[pair + 8] = look_up<1>(left, right)
    groups[pair + 16] = look_up<2>(left, right)
    groups[pair + 24] = look_up<3>(left, right)
    prove every quarter in 0..4 {
      is_spread(groups[pair + 8 * quarter], sides, pair + 8 * quarter)
    } by {
      group_is_spread(groups[pair + 8 * quarter], sides, vectors, zipped, pair, quarter)
    }
  }
}

// Returns four tiles of whole codes, of which the kth has those of the pixels k, k + 4 and so on.
inline fn gather_nibbles(codes: Codes) -> [Tile; 4] {
  claim every pixel in 0..4 { has_nibbles(result[pixel], codes, pixel) }

  (a, b) = exchange(codes[0], codes[1], 1, 0x5555_5555_5555_5555)
  (c, d) = exchange(codes[2], codes[3], 1, 0x5555_5555_5555_5555)
  (first, third) = exchange(a, c, 2, 0x3333_3333_3333_3333)
  (second, fourth) = exchange(b, d, 2, 0x3333_3333_3333_3333)
  gathered = [first, second, third, fourth]
  prove every pixel in 0..4 { has_nibbles(gathered[pixel], codes, pixel) } by {
    prove every y in 0..tile_height {
      every k in 0..16 {
        (gathered[pixel][y] >> (4 * k)) & 15 == code_at(codes, 4 * k + pixel, y)
      }
    } by {
      exchanges_gather([codes[0][y], codes[1][y], codes[2][y], codes[3][y]], pixel, k)
      unfold code_at(codes, 4 * k + pixel, y)
    }
  }

  gathered
}

// Swaps the high half of each small field in `a` with the low half of that field in `b`.
inline fn exchange(a: Tile, b: Tile, half: Int, low: u64) -> (Tile, Tile) {
  proved require 1 <= half <= 2
  claim every y in 0..tile_height {
    (result.0[y], result.1[y]) == exchanged(a[y], b[y], half, low)
  }

  (
    each_row(y => (a[y] & low) | ((b[y] <<% half) & ~low)),
    each_row(y => ((a[y] >> half) & low) | (b[y] & ~low)),
  )
}

// Transposes the 16 by 16 bytes that are in each quarter of the vectors.
inline fn transpose(vectors: [Bytes64; 16]) -> [Bytes64; 16] {
  claim is_transposed(result, vectors)

  zip_twice(zip_twice(vectors))
}

inline fn zip_twice(vectors: [Bytes64; 16]) -> [Bytes64; 16] {
  claim every i in 0..16 {
    every k in 0..64 {
      result[i][k] == vectors[i / 4 + 4 * (k % 4)][k / 16 * 16 + 4 * (i % 4) + k % 16 / 4]
    }
  }

  zip_halves(zip_halves(vectors))
}

// Interleaves the bytes of the first eight vectors with those of the last eight.
inline fn zip_halves(vectors: [Bytes64; 16]) -> [Bytes64; 16] {
  claim every i in 0..16 {
    every k in 0..64 {
      result[i][k] == vectors[i / 2 + 8 * (k % 2)][k / 16 * 16 + 8 * (i % 2) + k % 16 / 2]
    }
  }

  var zipped = [[u8(0); 64]; 16]
  for i in 0..8 {
    zipped[2 * i] = zip<0>(vectors[i], vectors[i + 8])
    zipped[2 * i + 1] = zip<1>(vectors[i], vectors[i + 8])
  }

  zipped
}

inline fn zip<half>(a: Bytes64, b: Bytes64) -> Bytes64 {
  claim every k in 0..64 {
    result[k] == (if k % 2 == 0 { a } else { b })[k / 16 * 16 + 8 * half + k % 16 / 2]
  }

  var zipped = [u8(0); 64]
  for k in 0..64 {
    source = k / 16 * 16 + 8 * half + k % 16 / 2
    zipped[k] = if k % 2 == 0 { a[source] } else { b[source] }
  }

  zipped
}

// Returns the weights of the 16 pixels that are in the same quarter of two vectors.
inline fn look_up<quarter>(left: Bytes64, right: Bytes64) -> Weights {
  claim is_looked_up(result, left, right, quarter)

  words = each_row(k => {
    at = 16 * quarter + k % 2 * 8
    if k < 4 { left.load_le64(at) } else { right.load_le64(at) }
  })

  nibbles = tile.bytes_of(each_row(k => words[k] >> (k / 2 % 2 * 4)))
  prove every k in 0..64 {
    nibbles[k] & 15
      == nibble((if k < 32 { left } else { right })[16 * quarter + k % 16], k / 16 % 2)
  }

  var weights = [u8(0); 64]
  for k in 0..64 { weights[k] = weight_of[Int(nibbles[k] & 15)] }
  weights
}
