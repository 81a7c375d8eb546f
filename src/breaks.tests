import random

test differ {
  0x0000_0010, 0x0000_0000, 16  => false
  0x0000_0011, 0x0000_0000, 16  => true
  0x0000_0000, 0x1100_0000, 16  => true
  0x1010_1010, 0x0020_0020, 16  => false
  0x0000_0100, 0x0000_00ff, 16  => true
  0xffff_ffff, 0x0000_0000, 255 => false
}

test "the bitmaps hold exactly the borders between pixels that differ" {
  width = each(0, 1, 2, 63, 64, 65, 66, 128, 129, 150)
  threshold: u8 = each(0, 100, 200)
  layout = Layout { width, height: 4, stride: width + 3 }
  var rng = random.new(width)
  pixels = List.filled_by(4 * layout.stride, _ => u32.wrap(rng.next()))
  var rows = Breaks(width, 4), columns = Breaks(4, width)
  rows.scan(pixels, layout, threshold)
  columns.transpose_from(rows)

  for y in 0..4 {
    for x in 0..width + 64 {
      at = y * layout.stride + x
      has_top = x < width and y > 0 and differ(pixels[at], pixels[at - layout.stride], threshold)
      has_left = 0 < x < width and differ(pixels[at], pixels[at - 1], threshold)
      expect rows.along.has(y, x) == has_top and rows.across.has(y, x) == has_left
      if x < width {
        expect columns.across.has(x, y) == has_top and columns.along.has(x, y) == has_left
      }
    }
  }
}
