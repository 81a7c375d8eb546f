// The areas of a frame that are to be left as they were drawn.
import ./bitmap { Bitmap }

// Has a bit for each pixel of a frame, which is set if the pixel is protected.
pub type Mask { bits: Bitmap }

// Makes a mask that protects nothing yet.
pub fn Mask.new(width: Size, height: Size) -> Mask { Mask { bits: Bitmap(width, height) } }

pub fn Mask.width(self) -> Size { @bits.length }

pub fn Mask.height(self) -> Size { @bits.lines }

pub fn Mask.is_protected(self, x: Int, y: Int) -> Bool {
  0 <= x < @width() and 0 <= y < @height() and @bits.has(y, x)
}

// Protects one pixel, if it's in the frame.
pub fn Mask.protect(edit self, x: Int, y: Int) { @protect_rectangle(x, y, 1, 1) }

// Protects the part of a rectangle that's in the frame.
pub fn Mask.protect_rectangle(edit self, x: Int, y: Int, width: Size, height: Size) {
  if x >= @width() or y >= @height() { return }

  left = max(x, 0)
  right = min(x + width, @width())
  for row in max(y, 0)..min(y + height, @height()) { @bits.set_range(row, left, right) }
}

pub fn Mask.clear(edit self) { @bits.reset(@width(), @height()) }

// The protected pixels among the 64 that a word of a row covers, and among those pixels' neighbors.
pub data Surroundings { own: u64, above: u64, below: u64, left: u64, right: u64 }

pub inline fn surroundings(mask: Mask, y: Int, word: Int) -> Surroundings {
  Surroundings {
    own: mask.bits.word(y, word),
    above: mask.bits.word(y - 1, word),
    below: mask.bits.word(y + 1, word),
    left: mask.bits.window(y, 64 * word - 1),
    right: mask.bits.window(y, 64 * word + 1),
  }
}
