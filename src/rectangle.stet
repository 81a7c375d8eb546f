// The pixels in `width` columns from x on, and `height` rows from y on.
pub data Rectangle { x: Int, y: Int, width: Size, height: Size }

pub fn Rectangle.new(x: Int, y: Int, width: Size, height: Size) -> Rectangle {
  Rectangle { x, y, width, height }
}

pub inline fn Rectangle.is_empty(self) -> Bool { @width == 0 or @height == 0 }

// The first column after it, and the first row below it.
internal inline fn Rectangle.right(self) -> Int { @x + @width }

internal inline fn Rectangle.bottom(self) -> Int { @y + @height }

// Whether it's wholly inside a frame of this size.
internal inline fn Rectangle.is_inside(self, width: Size, height: Size) -> Bool {
  0 <= @x <= width - @width and 0 <= @y <= height - @height
}
