test "a buffer may end with the last row's last pixel" {
  layout = Layout { width: 3, height: 2, stride: 5 }
  pixels = List.filled_by(8, i => u32(i))
  expect layout.fits(pixels) and not layout.fits(pixels[..7])
  expect layout.row(pixels, 1) == [5, 6, 7]
}

expect Layout { width: 3, height: 0, stride: 5 }.fits([])
expect not Layout { width: 1, height: 1 << 40, stride: 1 << 40 }.fits([0])
