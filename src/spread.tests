import random
import ./color { Side, place_of }

test "each pixel gets the weights that its codes name" (seed: u64) {
  var rng = random.new(seed), sides = [[tile.blank; 4]; 4], groups = [[u8(1); 64]; 32]
  for k in 0..128 { sides[k / 32][k / 8 % 4][k % 8] = rng.next() }

  spread(sides, edit groups)
  for index, weights in groups {
    for side in Side.all {
      for pixel in 0..16 {
        (x, y) = (index % 4 * 16 + pixel, index / 4)
        code = [0, 1, 2, 3].sum(bit => Int((sides[Int(side)][bit][y] >> x) & 1) << bit)
        expect weights[place_of(pixel, side)] == weight_of[code]
      }
    }
  }
}
