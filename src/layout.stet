// Where a frame's rows are in its buffer. The stride is the number of pixels from the start of one
// row to the start of the next.
pub data Layout { width: Size, height: Size, stride: Size } where width <= stride

// Whether a buffer holds every row. The last row needs no padding after it, so a frame can be a
// window that ends at the bottom of a larger one.
pub fn Layout.fits(self, pixels: [u32]) -> Bool {
  @height == 0 or i128(@height - 1) * i128(@stride) + i128(@width) <= i128(pixels.size)
}

pub inline fn Layout.start_of(self, y: Int) -> Int { y * @stride }

// Returns the rows from `top` up to `bottom`, without the padding after the last.
pub fn Layout.band(self, pixels: [u32], top: Size, bottom: Size) -> [u32] {
  from pixels
  require top < bottom

  pixels[@start_of(top)..@start_of(bottom - 1) + @width]
}

pub inline fn Layout.row(self, pixels: [u32], y: Int) -> [u32] {
  from pixels

  pixels[@start_of(y)..][..@width]
}
