import random

fn are_unlike(a: u32, b: u32, threshold: u8) -> Bool {
  [0, 1, 2, 3].any(k => (Int(a.le_bytes()[k]) - Int(b.le_bytes()[k])).abs() > threshold)
}

fn has_break(a: u32, b: u32, threshold: u8) -> Bool {
  found = compare([a; group_size], [b; group_size], threshold)
  expect found == if are_unlike(a, b, threshold) { 0xffff } else { 0 }
  found != 0
}

test has_break {
  0x0000_0010, 0x0000_0000, 16  => false
  0x0000_0011, 0x0000_0000, 16  => true
  0x0000_0000, 0x1100_0000, 16  => true
  0x1010_1010, 0x0020_0020, 16  => false
  0x0000_0100, 0x0000_00ff, 16  => true
  0xffff_ffff, 0x0000_0000, 255 => false
}

test "the bitmaps hold exactly the borders between pixels that differ" {
  width = each(0, 1, 2, 63, 64, 65, 66, 128, 129, 150)
  height = each(4, 19)
  threshold: u8 = each(0, 100, 200)
  layout = Layout { width, height, stride: width + 3 }
  var rng = random.new(width)
  pixels = List.filled_by(height * layout.stride, _ => u32.wrap(rng.next()))

  // Each strip takes the place of the one before.
  var breaks = Breaks(width, 1, threshold)
  for y in 0..height.round_up(8) {
    if y % 8 == 0 { breaks.scan(pixels, layout, y / 8) }
    for x in 0..width + 64 {
      at = y * layout.stride + x
      is_inside = x < width and y < height
      has_top =
        is_inside and y > 0 and are_unlike(pixels[at], pixels[at - layout.stride], threshold)
      has_left = is_inside and x > 0 and are_unlike(pixels[at], pixels[at - 1], threshold)
      expect breaks.top.has(y, x) == has_top and breaks.left.has(y, x) == has_left
    }
  }
}
