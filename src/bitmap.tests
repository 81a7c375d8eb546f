import random

fn speckled(length: Size, lines: Size, seed: u64) -> Bitmap {
  var bitmap = Bitmap(length, lines), rng = random.new(seed)
  for line in 0..lines {
    for position in 0..length {
      bit = u64(rng.below(2)) << (position % 64)
      bitmap.set_word(line, position / 64, bitmap.word(line, position / 64) | bit)
    }
  }

  bitmap
}

test "a window holds the bits from its position on, and blanks outside the bitmap" {
  length = each(1, 64, 130)
  bitmap = speckled(length, 2, 1)
  for line in -3..5 {
    for start in -64..length {
      for k in 0..64 {
        is_set = 0 <= line < 2 and 0 <= start + k < length and bitmap.has(line, start + k)
        expect ((bitmap.window(line, start) >> k) & 1 == 1) == is_set
      }
    }
  }
}

test "transposing exchanges lines and positions, and leaves nothing of what was there" {
  length = each(0, 1, 64, 130)
  lines = each(0, 1, 64, 67)
  bitmap = speckled(length, lines, 2)
  var turned = speckled(140, 140, 3)
  turned.transpose_from(bitmap)
  expect turned.length == lines and turned.lines == length
  for line in -3..length + 3 {
    for position in -64..lines + 64 {
      is_set = 0 <= line < length and 0 <= position < lines and bitmap.has(position, line)
      expect turned.has(line, position) == is_set
    }
  }
}
