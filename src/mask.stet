// The areas of a frame that are to be left as they were drawn.
import ./bit_grid { BitGrid }

// Has a bit for each pixel of a frame, which is set if the pixel is protected.
pub type Mask { internal readonly pixels: BitGrid }
  claim every pub method {
    @width() == (old self).width() and @height() == (old self).height()
  }

// Makes a mask that protects nothing yet.
pub fn Mask.new(width: Size, height: Size) -> Mask {
  claim result.width() == width and result.height() == height
  claim every u: Int {
    every v: Int { not result.is_protected(u, v) }
  }

  Mask { pixels: BitGrid(width, height) }
}

pub fn Mask.width(self) -> Size { @pixels.width() }

pub fn Mask.height(self) -> Size { @pixels.height() }

pub fn Mask.is_protected(self, x: Int, y: Int) -> Bool {
  claim never panics
  claim if result { 0 <= x < @width() and 0 <= y < @height() }

  @pixels.has(x, y)
}

// Protects one pixel, if it's in the frame.
pub fn Mask.protect(edit self, x: Int, y: Int) {
  claim never panics
  claim every u in 0..@width() {
    every v in 0..@height() {
      @is_protected(u, v) == ((old self).is_protected(u, v) or (u == x and v == y))
    }
  }

  @pixels.set(x, y)
}

// Protects the part of a rectangle that's in the frame.
pub fn Mask.protect_rectangle(edit self, x: Int, y: Int, width: Size, height: Size) {
  claim never allocates
  claim never panics
  claim terminates
  claim every u in 0..@width() {
    every v in 0..@height() {
      @is_protected(u, v)
        == ((old self).is_protected(u, v) or (x <= u < x + width and y <= v < y + height))
    }
  }

  @pixels.set_rectangle(x, y, width, height)
}

// Stops protecting the part of a rectangle that's in the frame.
pub fn Mask.unprotect_rectangle(edit self, x: Int, y: Int, width: Size, height: Size) {
  claim never allocates
  claim never panics
  claim terminates
  claim every u in 0..@width() {
    every v in 0..@height() {
      @is_protected(u, v)
        == ((old self).is_protected(u, v) and not (x <= u < x + width and y <= v < y + height))
    }
  }

  @pixels.clear_rectangle(x, y, width, height)
}

pub fn Mask.clear(edit self) {
  claim never panics
  claim every u: Int {
    every v: Int { not @is_protected(u, v) }
  }

  @pixels.clear()
}
