import random

fn speckled(width: Size, height: Size, seed: u64) -> Bitmap {
  var bitmap = Bitmap(width, height.ceil_div(8) + 2), rng = random.new(seed)
  for y in 0..height {
    for x in 0..width { bitmap.word(y, x / 64) |= u64(rng.below(2)) << (x % 64) }
  }

  bitmap
}

test "a row's window holds the bits from its position on, and blanks outside the bitmap" {
  width = each(1, 64, 130)
  bitmap = speckled(width, 2, 1)
  for y in -3..5 {
    for start in -64..=width {
      for k in 0..16 {
        is_set = 0 <= y < 2 and 0 <= start + k < width and bitmap.has(y, start + k)
        expect ((bitmap.window(:rows, y, start) >> k) & 1 == 1) == is_set
      }
    }
  }
}

test "a column's window holds the bits from its position down" {
  bitmap = speckled(130, 90, 2)
  x = each(0, 1, 63, 64, 129, 130)
  for start in -8..80 {
    for k in 0..16 {
      expect ((bitmap.window(:columns, x, start) >> k) & 1 == 1) == bitmap.has(start + k, x)
    }
  }
}

test "a ring holds any run of its strips, and keeps its sides blank" {
  (size, first) = (each(1, 2, 3, 16), each(-5, 0, 7))
  var ring = Bitmap(130, size)
  for strip in first - 20..first + size { ring.strip(strip).fill([u64.wrap(strip); 8]) }
  for strip in first..first + size {
    for word in 0..3 { expect ring.tile(strip, word) == [u64.wrap(strip); 8] }
    expect ring.tile(strip, -1) == blank and ring.tile(strip, 3) == blank
  }
}

test "a patch shows the bits at any offset from a tile, and blanks outside the bitmap" {
  bitmap = speckled(130, 20, 4)
  (dx, dy) = (each(-63, -6, -1, 0, 1, 6, 63), each(-8, -5, -1, 0, 1, 6, 8))
  (strip, word) = each((0, 0), (1, 1), (2, 2))
  patch = bitmap.around(strip, 3).at(word)
  seen = patch.offset_by(dx, dy)
  expect patch.look(:rows, dy, dx) == seen and patch.look(:columns, dx, dy) == seen
  for k in 0..512 {
    (x, y) = (64 * word + k % 64 + dx, 8 * strip + k / 64 + dy)
    is_set = 0 <= x < 130 and 0 <= y < 20 and bitmap.has(y, x)
    expect ((seen[k / 64] >> (k % 64)) & 1 == 1) == is_set
  }
}
