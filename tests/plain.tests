// A slow and obvious smoother, which says what the right answer is. It looks at one pixel at a
// time, walks along the edges that touch it, and shares no code with the package.
import destair { Mask }
import ./pictures { Picture, channel }

// A pixel's position, or a step to one of its neighbors.
type Point { x: Int, y: Int }

fn Point.plus(self, step: Point) -> Point { Point { x: @x + step.x, y: @y + step.y } }

fn Point.back(self) -> Point { Point { x: -@x, y: -@y } }

const sides = [
  Point { x: 0, y: -1 },
  Point { x: 0, y: 1 },
  Point { x: -1, y: 0 },
  Point { x: 1, y: 0 },
]

type Original { picture: read Picture, threshold: u8, mask: read Mask? }

pub fn smoothed(picture: Picture, threshold: u8, mask: read Mask? = none) -> Picture {
  original = Original { picture, threshold, mask }
  pictures.paint(picture.width, picture.height, (x, y) => original.new_color(Point { x, y }))
}

fn Original.new_color(self, pixel: Point) -> u32 {
  own = @picture.at(pixel.x, pixel.y)
  var sums = [0; 4]
  for side in sides {
    other = pixel.plus(side)
    if not @has_break(pixel, side) or @is_protected(pixel) or @is_protected(other) { continue }
    forward = Point { x: side.y, y: side.x }
    weight = @weight(pixel, side, forward) + @weight(pixel, side, forward.back())
    for k in 0..4 {
      sums[k] += weight * (channel(@picture.at(other.x, other.y), k) - channel(own, k))
    }
  }

  var color: u32 = 0
  for k in 0..4 {
    color += u32((256 * channel(own, k) + sums[k] + 128) / 256) << (8 * k)
  }

  color
}

// Follows the edge on one side of a pixel forward. If it steps into the pixel's own line, returns
// the area that the implied line cuts from the pixel, in 256ths.
fn Original.weight(self, pixel: Point, side: Point, forward: Point) -> Int {
  (last, distance) = @follow(pixel, side, forward)
  if not @steps_after(last, side, forward) { return 0 }

  own_tread = 1 + @follow(last, side, forward.back()).1
  next_tread = 1 + @follow(last.plus(forward), side.back(), forward).1
  if own_tread == 1 { return 16 }

  // The line falls from half a pixel high at the riser to nothing in the middle of the tread.
  middle = F64(min(min(own_tread, 2 * next_tread), 64)) / 2.0
  near = min(F64(distance), middle)
  far = min(F64(distance + 1), middle)
  area = (far - near) * ((middle - near) + (middle - far)) / (4.0 * middle)
  (256.0 * area).round().to_int() else panic("an area is finite")
}

// Returns the last pixel along a straight edge that nothing joins, and how far away it is.
fn Original.follow(self, pixel: Point, side: Point, forward: Point) -> (Point, Int) {
  var last = pixel, distance = 0
  while @has_break(last.plus(forward), side)
      and not @has_break(last, forward)
      and not @has_break(last.plus(side), forward) {
    last = last.plus(forward)
    distance += 1
  }

  (last, distance)
}

// Whether the edge on a pixel's side goes around it, and carries on along the next pixel's far
// side.
fn Original.steps_after(self, pixel: Point, side: Point, forward: Point) -> Bool {
  next = pixel.plus(forward)
  @turns_around(pixel, side, forward)
    and @turns_around(next, side.back(), forward.back())
    and (@bends(pixel, side, forward) or @bends(next, side.back(), forward.back()))
}

// Whether an edge bends around a pixel's corner, or is one side of a thin line that does. That
// line's two pixels that touch at the corner have to look alike.
fn Original.turns_around(self, pixel: Point, side: Point, forward: Point) -> Bool {
  @bends(pixel, side, forward)
    or (@breaks_at_corner(pixel, side, forward) == 4
      and @bends(pixel.plus(side), side, forward)
      and @are_alike(pixel.plus(side), pixel.plus(forward)))
}

fn Original.bends(self, pixel: Point, side: Point, forward: Point) -> Bool {
  @has_break(pixel, side)
    and @has_break(pixel, forward)
    and @breaks_at_corner(pixel, side, forward) == 2
}

fn Original.breaks_at_corner(self, pixel: Point, side: Point, forward: Point) -> Int {
  Int(@has_break(pixel, side))
    + Int(@has_break(pixel, forward))
    + Int(@has_break(pixel.plus(side), forward))
    + Int(@has_break(pixel.plus(forward), side))
}

fn Original.is_protected(self, pixel: Point) -> Bool {
  @mask is some(mask) and mask.is_protected(pixel.x, pixel.y)
}

fn Original.has_break(self, pixel: Point, side: Point) -> Bool {
  other = pixel.plus(side)
  @picture.contains(pixel.x, pixel.y)
    and @picture.contains(other.x, other.y)
    and not @are_alike(pixel, other)
}

fn Original.are_alike(self, a: Point, b: Point) -> Bool {
  look_alike(@picture.at(a.x, a.y), @picture.at(b.x, b.y), @threshold)
}

pub fn look_alike(a: u32, b: u32, threshold: u8) -> Bool {
  a == b or [0, 1, 2, 3].all(k => (channel(a, k) - channel(b, k)).abs() <= threshold)
}
