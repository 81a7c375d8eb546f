import ./areas { max_tread }

// The pixels in `width` columns from x on, and `height` rows from y on.
pub data Rectangle { x: Int, y: Int, width: Size, height: Size }

pub fn Rectangle.new(x: Int, y: Int, width: Size, height: Size) -> Rectangle {
  Rectangle { x, y, width, height }
}

pub inline fn Rectangle.is_empty(self) -> Bool { @width == 0 or @height == 0 }

// The first column after it, and the first row below it.
internal inline fn Rectangle.right(self) -> Int { @x + @width }

internal inline fn Rectangle.bottom(self) -> Int { @y + @height }

// Whether it's wholly inside a frame of this size.
internal inline fn Rectangle.is_inside(self, width: Size, height: Size) -> Bool {
  0 <= @x <= width - @width and 0 <= @y <= height - @height
}

// Returns its part that's in a frame of this size.
internal fn Rectangle.clipped(self, width: Size, height: Size) -> Rectangle {
  claim never panics
  claim result.is_inside(width, height)
  claim every u in 0..width {
    every v in 0..height { result.contains(u, v) == @contains(u, v) }
  }

  (left, right) = clip(@x, @width, width)
  (top, bottom) = clip(@y, @height, height)
  between(left, top, right, bottom)
}

// Returns where a run of pixels starts and ends, within a line of so many.
inline fn clip(start: Int, size: Size, limit: Size) -> (Int, Int) {
  (start.clamp(0, limit), (min(start, limit) + size).clamp(0, limit))
}

internal inline fn between(left: Int, top: Int, right: Int, bottom: Int) -> Rectangle {
  Rectangle(left, top, right - left, bottom - top)
}

// Returns the smallest rectangle that holds its pixels and another's.
internal inline fn Rectangle.joined(self, other: Rectangle) -> Rectangle {
  claim result.is_join_of(self, other)

  if other.is_empty() { return self }
  if @is_empty() { return other }
  between(
    min(@x, other.x),
    min(@y, other.y),
    max(@right(), other.right()),
    max(@bottom(), other.bottom()),
  )
}

// Returns the pixels of a frame whose smoothed colors may depend on those in a rectangle.
internal fn Rectangle.affected_window(self, width: Size, height: Size) -> Rectangle {
  claim never panics
  claim result.is_inside(width, height)
  claim every u in 0..width {
    every v in 0..height {
      result.contains(u, v) == @is_near(u, v, max_tread, width, height)
    }
  }

  redrawn = @clipped(width, height)
  if redrawn.is_empty() { return redrawn }
  between(
    max(redrawn.x - max_tread, 0),
    max(redrawn.y - max_tread, 0),
    min(redrawn.right() + max_tread, width),
    min(redrawn.bottom() + max_tread, height),
  )
}

// The claims on rectangles are written in terms of these definitions.

pub spec fn Rectangle.contains(self, x: Int, y: Int) -> Bool {
  @x <= x < @x + @width and @y <= y < @y + @height
}

// Its rows that are above row y.
internal spec fn Rectangle.above(self, y: Int) -> Rectangle {
  Rectangle { ..self, height: max(min(y - @y, @height), 0) }
}

// Whether it has a pixel in a frame of this size that's within a distance of (x, y), both across
// and down.
pub spec fn Rectangle.is_near(
  self,
  x: Int,
  y: Int,
  distance: Int,
  width: Int,
  height: Int,
) -> Bool {
  max(max(@x, 0), x - distance) < min(min(@x + @width, width), x + distance + 1)
    and max(max(@y, 0), y - distance) < min(min(@y + @height, height), y + distance + 1)
}

// Whether another rectangle has all of its pixels.
pub spec fn Rectangle.is_within(self, other: Rectangle) -> Bool {
  @is_empty()
    or (other.x <= @x
      and other.y <= @y
      and @x + @width <= other.x + other.width
      and @y + @height <= other.y + other.height)
}

pub spec fn Rectangle.overlaps(self, other: Rectangle) -> Bool {
  max(@x, other.x) < min(@x + @width, other.x + other.width)
    and max(@y, other.y) < min(@y + @height, other.y + other.height)
}

pub spec fn Rectangle.is_join_of(self, a: Rectangle, b: Rectangle) -> Bool {
  if b.is_empty() {
    self == a
  } else if a.is_empty() {
    self == b
  } else {
    @x == min(a.x, b.x)
      and @y == min(a.y, b.y)
      and @x + @width == max(a.x + a.width, b.x + b.width)
      and @y + @height == max(a.y + a.height, b.y + b.height)
  }
}
