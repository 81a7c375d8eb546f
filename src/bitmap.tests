import random

fn speckled(length: Size, lines: Size, seed: u64) -> Bitmap {
  var bitmap = Bitmap(length, lines), rng = random.new(seed)
  for line in 0..lines {
    for position in 0..length {
      bit = u64(rng.below(2)) << (position % 64)
      bitmap.set_word(line, position / 64, bitmap.word(line, position / 64) | bit)
    }
  }

  bitmap
}

test "a window holds the bits from its position on, and blanks outside the bitmap" {
  length = each(1, 64, 130)
  bitmap = speckled(length, 2, 1)
  for line in -3..5 {
    for start in -64..length {
      for k in 0..64 {
        is_set = 0 <= line < 2 and 0 <= start + k < length and bitmap.has(line, start + k)
        expect ((bitmap.window(line, start) >> k) & 1 == 1) == is_set
      }
    }
  }
}

test "transposing exchanges lines and positions, and leaves nothing of what was there" {
  length = each(0, 1, 64, 130)
  lines = each(0, 1, 64, 67)
  bitmap = speckled(length, lines, 2)
  var turned = speckled(140, 140, 3)
  turned.transpose_from(bitmap)
  expect turned.length == lines and turned.lines == length
  for line in -3..length + 3 {
    for position in -64..lines + 64 {
      is_set = 0 <= line < length and 0 <= position < lines and bitmap.has(position, line)
      expect turned.has(line, position) == is_set
    }
  }
}

test "a patch shows the bits at any offset from a tile, and blanks outside the bitmap" {
  bitmap = speckled(130, 20, 4)
  (dx, dy) = (each(-63, -6, -1, 0, 1, 6, 63), each(-8, -5, -1, 0, 1, 6, 8))
  (strip, word) = each((0, 0), (1, 1), (2, 2))
  patch = bitmap.patch(strip, word)
  seen = patch.offset_by(dx, dy)
  expect patch.look(:rows, dy, dx) == seen and patch.look(:columns, dx, dy) == seen
  for k in 0..512 {
    (x, y) = (64 * word + k % 64 + dx, 8 * strip + k / 64 + dy)
    is_set = 0 <= x < 130 and 0 <= y < 20 and bitmap.has(y, x)
    expect ((seen[k / 64] >> (k % 64)) & 1 == 1) == is_set
  }
}
