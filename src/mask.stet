// The areas of a frame that are to be left as they were drawn.
import ./bitmap { Bitmap }
import ./tile { Patch }

// Has a bit for each pixel of a frame, which is set if the pixel is protected.
pub type Mask { bits: Bitmap, columns: Size, rows: Size }

// Makes a mask that protects nothing yet.
pub fn Mask.new(width: Size, height: Size) -> Mask {
  Mask { bits: Bitmap(width, height), columns: width, rows: height }
}

pub fn Mask.width(self) -> Size { @columns }

pub fn Mask.height(self) -> Size { @rows }

pub fn Mask.is_protected(self, x: Int, y: Int) -> Bool {
  0 <= x < @width() and 0 <= y < @height() and @bits.has(y, x)
}

// Protects one pixel, if it's in the frame.
pub fn Mask.protect(edit self, x: Int, y: Int) { @protect_rectangle(x, y, 1, 1) }

// Protects the part of a rectangle that's in the frame.
pub fn Mask.protect_rectangle(edit self, x: Int, y: Int, width: Size, height: Size) {
  if x >= @width() or y >= @height() { return }

  left = max(x, 0)
  right = min(x + width, @width())
  for row in max(y, 0)..min(y + height, @height()) { @bits.set_range(row, left, right) }
}

pub fn Mask.clear(edit self) { @bits.clear() }

// Returns the protected pixels in a strip and around it.
pub inline fn surroundings(mask: Mask, strip: Int, words: Size) -> Patch {
  mask.bits.around(strip, words)
}
