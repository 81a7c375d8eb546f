// Turns a tile's codes, which are stored a bit at a time, into weights that are stored a pixel at a
// time. That's a transposition, which is done on whole vectors.
import ./color { Weights }
import ./short_ramps { Codes, weight_of }
import ./tile { Tile, each_row }

type Bytes64 = [u8; 64]

// Takes the codes of each side, and calls `store` with the weights of each of the tile's 32 groups,
// which are numbered row by row.
pub inline fn spread(sides: [Codes; 4], store: fn(Int, Weights)) {
  var vectors = [[u8(0); 64]; 16]
  for side in 0..4 {
    nibbles = gather_nibbles(sides[side])
    for pixel in 0..4 { vectors[4 * pixel + side] = tile.bytes_of(nibbles[pixel]) }
  }

  // Each quarter of a vector now covers two rows, and is zipped by itself. It ends up with 8
  // pixels: four in the low halves of its bytes, and four in the high ones.
  zipped = zip_halves(zip_halves(zip_halves(zip_halves(vectors))))
  for pair in 0..8 {
    (left, right) = (zipped[2 * pair], zipped[2 * pair + 1])
    store(pair, look_up<0>(left, right))
    store(pair + 8, look_up<1>(left, right))
    store(pair + 16, look_up<2>(left, right))
    store(pair + 24, look_up<3>(left, right))
  }
}

// Returns four tiles of whole codes, of which the kth has those of the pixels k, k + 4 and so on.
inline fn gather_nibbles(codes: Codes) -> [Tile; 4] {
  (a, b) = exchange(codes[0], codes[1], 1, 0x5555_5555_5555_5555)
  (c, d) = exchange(codes[2], codes[3], 1, 0x5555_5555_5555_5555)
  (first, third) = exchange(a, c, 2, 0x3333_3333_3333_3333)
  (second, fourth) = exchange(b, d, 2, 0x3333_3333_3333_3333)
  [first, second, third, fourth]
}

// Swaps the high half of each small field in `a` with the low half of that field in `b`.
inline fn exchange(a: Tile, b: Tile, half: Int, low: u64) -> (Tile, Tile) {
  (
    each_row(y => (a[y] & low) | ((b[y] <<% half) & ~low)),
    each_row(y => ((a[y] >> half) & low) | (b[y] & ~low)),
  )
}

// Interleaves the bytes of the first eight vectors with those of the last eight.
inline fn zip_halves(vectors: [Bytes64; 16]) -> [Bytes64; 16] {
  var zipped = [[u8(0); 64]; 16]
  for i in 0..8 {
    zipped[2 * i] = zip<0>(vectors[i], vectors[i + 8])
    zipped[2 * i + 1] = zip<1>(vectors[i], vectors[i + 8])
  }

  zipped
}

inline fn zip<half>(a: Bytes64, b: Bytes64) -> Bytes64 {
  var zipped = [u8(0); 64]
  for k in 0..64 {
    source = k / 16 * 16 + 8 * half + k % 16 / 2
    zipped[k] = if k % 2 == 0 { a[source] } else { b[source] }
  }

  zipped
}

// Returns the weights of the 16 pixels that are in the same quarter of two vectors.
inline fn look_up<quarter>(left: Bytes64, right: Bytes64) -> Weights {
  words = each_row(k => {
    at = 16 * quarter + k % 2 * 8
    if k < 4 { left.load_le64(at) } else { right.load_le64(at) }
  })

  nibbles = tile.bytes_of(each_row(k => words[k] >> (k / 2 % 2 * 4)))
  var weights = [u8(0); 64]
  for k in 0..64 { weights[k] = weight_of[Int(nibbles[k] & 15)] }
  weights
}
