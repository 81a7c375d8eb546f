// Makes frames for the tests.
import destair { Mask, Smoother }
import random { Rng }

pub data Picture { width: Size, height: Size, pixels: List<u32> }

pub fn paint(width: Size, height: Size, color_at: fn(Int, Int) -> u32) -> Picture {
  Picture {
    width,
    height,
    pixels: List.filled_by(width * height, i => color_at(i % width, i / width)),
  }
}

// Paints a drawing in which a period is 0, `o` is 100 and `#` is the ink's color.
pub fn drawing(rows: [Str], ink: u32 = 200) -> Picture {
  paint(rows[0].size, rows.size, (x, y) => match rows[y][x] {
    '.' => 0
    'o' => 100
    '#' => ink
    else => panic("a drawing has only three colors")
  })
}

pub fn Picture.at(self, x: Int, y: Int) -> u32 { @pixels[y * @width + x] }

pub fn Picture.contains(self, x: Int, y: Int) -> Bool { 0 <= x < @width and 0 <= y < @height }

pub fn Picture.transposed(self) -> Picture { paint(@height, @width, (x, y) => @at(y, x)) }

pub fn Picture.mirrored(self) -> Picture {
  paint(@width, @height, (x, y) => @at(@width - 1 - x, y))
}

// Replaces as many rows as there are pixels for, from `top` on.
pub fn Picture.with_rows(self, top: Size, pixels: [u32]) -> Picture {
  var changed = copy self
  changed.pixels[top * @width..][..pixels.size].copy_from(pixels)
  changed
}

pub fn Picture.smoothed(
  self,
  threshold: u8 = destair.default_threshold,
  mask: read Mask? = none,
) -> Picture {
  var output = List.filled(@pixels.size, u32(0)), smoother = Smoother(@width, @height, threshold)
  smoother.smooth_into(@pixels, edit output, mask)
  Picture { width: @width, height: @height, pixels: output }
}

// Lays a picture out with a stride. The padding has colors that would make breaks if it were read.
pub fn Picture.padded(self, stride: Size) -> List<u32> {
  var buffer = paint(stride, @height, (x, y) => {
    if x < @width { @at(x, y) } else { u32.wrap((x + y) * 0x4321_8765) }
  }).pixels

  if @height > 0 { buffer.truncate(buffer.size - (stride - @width)) }
  buffer
}

// Returns three rows, with an edge that steps down halfway along the middle one.
pub fn one_step(width: Size) -> Picture {
  paint(width, 3, (x, y) => if y + Int(x < width / 2) >= 2 { 200 } else { 0 })
}

// The same step as it's drawn at night, whose edge shows at a threshold of 8 and not of 16.
pub fn dim_step(width: Size) -> Picture {
  day = one_step(width)
  Picture { ..day, pixels: day.pixels.map(color => min(color, 12)) }
}

// Returns a frame of 16 by 4, with two level lines whose ends touch at a corner. The first is 240.
pub fn two_lines(second: u32) -> Picture {
  paint(16, 4, (x, y) => if y != 1 + x / 8 { 120 } else if y == 1 { 240 } else { second })
}

pub fn channel(color: u32, k: Int) -> Int { Int(color >> (8 * k)) % 256 }

// Returns a frame of overlapping shapes. One side is often longer than two words, or nearly a whole
// number of them, and the other is short so that the tests stay quick.
pub fn any_picture(edit rng: Rng) -> Picture {
  long =
    [rng.below(12), rng.between(62, 67), rng.between(126, 131), rng.between(70, 220)][rng.below(4)]
  short = rng.below(20)
  if rng.chance(0.5) { shapes(long, short, edit rng) } else { shapes(short, long, edit rng) }
}

pub fn shapes(width: Size, height: Size, edit rng: Rng) -> Picture {
  // A background that shades slowly has breaks at a low threshold, and none at a high one.
  shading = rng.below(3)
  var picture = paint(width, height, (x, y) => u32((shading * (x + 2 * y) / 4) % 256))
  for _ in 0..rng.between(1, 6) { add_shape(edit picture, edit rng) }
  picture
}

// Returns a frame with one steep edge or thin line, which starts at the column `x` and wanders a
// pixel to either side. Its treads are any of the given lengths.
pub fn staircase(width: Size, height: Size, x: Int, treads: [Int], edit rng: Rng) -> Picture {
  var edge = List<Int>(), at = x
  while edge.size < height {
    edge.grow_by(treads[rng.below(treads.size)], at)
    at += [-1, 1][rng.below(2)]
  }

  thickness = [1, 2, width][rng.below(3)]
  paint(width, height, (u, y) => if 0 <= u - edge[y] < thickness {
    0xff00_ff00
  } else {
    0x00ff_00ff
  })
}

// Returns a frame that's full of thin lines, which step up or down now and then. Each tread has one
// of a few colors, of which only some look alike at the default threshold.
pub fn thin_lines(width: Size, height: Size, edit rng: Rng) -> Picture {
  var picture = paint(width, height, (_, _) => 120)
  for start in 0..height by rng.between(3, 6) {
    longest = [1, 3, 9, 70][rng.below(4)]
    var x = 0, y = start
    while x < width {
      end = min(x + rng.between(1, longest), width)
      color = u32([240, 240, 224, 223, 0, 0x0011_00f0][rng.below(6)])
      if 0 <= y < height { picture.pixels[y * width + x..y * width + end].fill(color) }
      (x, y) = (end, y + [-1, 1][rng.below(2)])
    }
  }

  picture
}

// Returns a mask with a few rectangles, and single pixels all over.
pub fn any_mask(picture: Picture, edit rng: Rng) -> Mask {
  var mask = Mask(picture.width, picture.height)
  for _ in 0..rng.below(3) {
    mask.protect_rectangle(
      rng.between(-5, picture.width),
      rng.between(-5, picture.height),
      rng.below(30),
      rng.below(30),
    )
  }

  for _ in 0..picture.pixels.size / 8 {
    mask.protect(rng.below(picture.width), rng.below(picture.height))
  }

  mask
}

type Shape = half_plane | line | ring | speckles

fn add_shape(edit picture: Picture, edit rng: Rng) {
  shape = Shape.all[rng.below(Shape.all.size)]
  color = u32.wrap(rng.next())
  center_x = rng.float() * F64(picture.width)
  center_y = rng.float() * F64(picture.height)
  slope = (2.0 * rng.float() - 1.0) * [1.0, 0.2, 0.03][rng.below(3)]
  thickness = [1.0, 1.0, 1.5, 2.0, 6.0][rng.below(5)]
  radius = 40.0 * rng.float()

  for i in 0..picture.pixels.size {
    dx = F64(i % picture.width) - center_x
    dy = F64(i / picture.width) - center_y
    offset = if picture.width > picture.height { dy - slope * dx } else { dx - slope * dy }
    distance = (dx * dx + dy * dy).sqrt()
    is_covered = match shape {
      :half_plane => offset > 0.0
      :line => 0.0 <= offset < thickness
      :ring => radius <= distance < radius + thickness
      :speckles => distance < radius and rng.chance(0.5)
    }

    if is_covered { picture.pixels[i] = color }
  }
}
