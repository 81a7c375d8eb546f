import ./model { Picture }
import ./rectangle { Rectangle }

// Where a frame's rows are in its buffer. The stride is the number of pixels from the start of one
// row to the start of the next.
pub data Layout { width: Size, height: Size, stride: Size } where width <= stride

pub inline fn Layout.is_empty(self) -> Bool { @width == 0 or @height == 0 }

// Whether a buffer holds every row. The last row needs no padding after it, so a frame can be a
// window that ends at the bottom of a larger one.
pub fn Layout.fits(self, pixels: [u32]) -> Bool {
  @height == 0 or i128(@height - 1) * i128(@stride) + i128(@width) <= i128(pixels.size)
}

pub inline fn Layout.start_of(self, y: Int) -> Int { y * @stride }

// Returns the window that's the rows from `top` up to `bottom`.
pub inline fn Layout.rows(self, top: Size, bottom: Size) -> Rectangle {
  Rectangle(0, top, @width, bottom - top)
}

pub inline fn Layout.whole(self) -> Rectangle { @rows(0, @height) }

// Returns the rows from `top` up to `bottom`, without the padding after the last.
pub fn Layout.band(self, pixels: [u32], top: Size, bottom: Size) -> [u32] {
  from pixels
  require top < bottom

  pixels[@start_of(top)..@start_of(bottom - 1) + @width]
}

pub inline fn Layout.row(self, pixels: [u32], y: Int) -> [u32] {
  from pixels

  pixels[@start_of(y)..][..@width]
}

// Copies the pixels from `start` on, and leaves alone any part of `to` that's outside the buffer.
// Vector code reads a little past the ends of a row, so it works on such a copy at the buffer's
// ends.
pub fn copy_available(pixels: [u32], start: Int, edit to: [u32]) {
  require -1 <= start <= pixels.size
  claim never panics
  claim every k in 0..to.size {
    if 0 <= start + k < pixels.size { to[k] == pixels[start + k] }
  }

  (first, end) = (max(start, 0), min(start + to.size, pixels.size))
  if first < end { to[first - start..end - start].copy_from(pixels[first..end]) }
}

// Whether a buffer has a picture's rows from `top` on.
pub spec fn Layout.shows(self, pixels: [u32], picture: Picture, top: Int) -> Bool {
  @width == picture.width
    and @height == picture.height
    and every y in max(top, 0)..@height { @shows_row(pixels, picture, y) }
}

pub spec fn Layout.shows_row(self, pixels: [u32], picture: Picture, y: Int) -> Bool {
  opaque

  claim if result { 0 <= y * @stride <= pixels.size - @width }

  0 <= y * @stride <= pixels.size - @width
    and every x in 0..@width { picture.at(x, y) == pixels[y * @stride + x] }
}

// The picture that's in a buffer.
pub spec fn Layout.picture_in(self, pixels: [u32]) -> Picture {
  opaque

  claim result.width == @width and result.height == @height

  Picture {
    width: @width,
    height: @height,
    rows: range_list(0, @height)
      .map(y => range_list(0, @width).map(x => pixels.get(y * @stride + x) else 0)),
  }
}

pub proof fn buffer_shows_picture(layout: Layout, pixels: [u32]) {
  require layout.height == 0 or (layout.height - 1) * layout.stride + layout.width <= pixels.size
  claim layout.shows(pixels, layout.picture_in(pixels), 0)
}

// Some of a frame's columns are a frame too, with the same stride.
pub proof fn crop_shows_picture(
  layout: Layout,
  crop: Layout,
  pixels: [u32],
  picture: Picture,
  offset: Int,
  top: Int,
) {
  require layout.shows(pixels, picture, top), top < layout.height, layout.height > 0
  require 0 <= offset <= layout.width - crop.width,
    crop.height == layout.height,
    crop.stride == layout.stride
  claim offset <= pixels.size
    and crop.shows(pixels[offset..], picture.cropped(offset, crop.width), top)
}

pub proof fn pixel_is_in_picture(layout: Layout, pixels: [u32], x: Int, y: Int) {
  require 0 <= x < layout.width, 0 <= y < layout.height, y * layout.stride + x < pixels.size
  claim layout.picture_in(pixels).at(x, y) == pixels[y * layout.stride + x]
}

// A pixel's place in a buffer says which pixel it is.
pub proof fn pixel_has_place(layout: Layout, pixels: [u32], x: Int, y: Int) {
  spec i = y * layout.stride + x

  require 0 <= x < layout.width, 0 <= y < layout.height
  require (layout.height - 1) * layout.stride + layout.width <= pixels.size

  claim 0 <= i < pixels.size and i % layout.stride == x and i / layout.stride == y
  claim layout.picture_in(pixels).at(x, y) == pixels[i]
}
