// Draws a car's instrument cluster with one sample for each pixel: two dials, on either side of a
// street map that turns. A pixel is 0xAARRGGBB.
import destair { Mask, Rectangle }
import math { tau }
import random { Rng }

pub const width = 1920
pub const height = 720

pub data Frame { pixels: List<u32>, labels: List<Rectangle> }

// Shapes are clipped to the columns from `left` up to `right`.
type Canvas { frame: Frame, left: Int, right: Int }
type Point { x: F64, y: F64 }

// A rectangle at any angle.
type Bar { center: Point, angle: F64, length: F64, thickness: F64 }

const white: u32 = 0xffe8_ecf0

// Draws the cluster at a moment from 0 to 1, over which the map turns once.
pub fn draw(moment: F64) -> Frame {
  var canvas = Canvas { frame: draw_background(moment), left: 0, right: width }
  canvas.draw_needles(moment)
  canvas.frame
}

// Draws everything but the needles.
pub fn draw_background(moment: F64) -> Frame {
  frame = Frame { pixels: List.filled(width * height, u32(0xff10_141c)), labels: [] }
  var canvas = Canvas { frame, left: 0, right: width }
  for center in dials { canvas.draw_dial(center) }
  (canvas.left, canvas.right) = (width / 4, 3 * width / 4)
  canvas.draw_map(0.05 + tau * moment)
  canvas.frame
}

// Moves the needles from where they are at one moment to another. Returns the boxes of their old
// and new places, and nothing outside those changes.
pub fn Frame.move_needles(
  edit self,
  background: Frame,
  before: F64,
  after: F64,
) -> List<Rectangle> {
  boxes = needles(before).map(needle => needle.box()) + needles(after).map(needle => needle.box())
  for box in boxes {
    for y in box.y..box.y + box.height {
      start = y * width + box.x
      @pixels[start..][..box.width].copy_from(background.pixels[start..][..box.width])
    }
  }

  var canvas = Canvas {
    frame: replace(edit self, Frame { pixels: [], labels: [] }),
    left: 0,
    right: width,
  }

  canvas.draw_needles(after)
  self = canvas.frame
  boxes
}

// Returns a mask that protects the labels.
pub fn Frame.mask(self) -> Mask {
  var mask = Mask(width, height)
  for label in @labels {
    mask.protect_rectangle(label.x, label.y, label.width, label.height)
  }

  mask
}

const dials = [Point { x: 240.0, y: 360.0 }, Point { x: 1680.0, y: 360.0 }]

fn Canvas.draw_dial(edit self, center: Point) {
  @paint_near(center, 230.0, 230.0, (dx, dy) => {
    radius = (dx * dx + dy * dy).sqrt()
    if radius > 225.0 { return none }
    if radius > 218.0 { return 0xff40_a0ff }
    0xff28_3040 + 0x0001_0101 * u32((radius / 4.0 - dy / 16.0).to_int_clamped(0, 100))
  })

  for tick in 0..=50 {
    angle = tau * (0.375 + 0.015 * F64(tick))
    (length, thickness) = if tick % 5 == 0 { (28.0, 5.0) } else { (14.0, 2.0) }
    @fill(
      Bar { center: center.toward(angle, 210.0 - length / 2.0), angle, length, thickness },
      white,
    )
    if tick % 5 == 0 { @write(center.toward(angle, 155.0), 3, tick) }
  }
}

fn needles(moment: F64) -> [Bar; 2] {
  [needle_on(dials[0], moment), needle_on(dials[1], 1.0 - moment * moment)]
}

fn needle_on(center: Point, reading: F64) -> Bar {
  angle = tau * (0.375 + 0.75 * reading)
  Bar { center: center.toward(angle, 80.0), angle, length: 220.0, thickness: 6.0 }
}

fn Canvas.draw_needles(edit self, moment: F64) {
  for needle in needles(moment) { @fill(needle, 0xffff_5040) }
  for center in dials {
    @paint_near(center, 20.0, 20.0, (dx, dy) => if dx * dx + dy * dy < 324.0 {
      white
    } else {
      none
    })
  }
}

fn Canvas.draw_map(edit self, heading: F64) {
  @paint_near(map_center, 480.0, 360.0, (_, _) => 0xff20_2c28)

  // Every frame has the same town.
  var rng = random.new(7)
  for _ in 0..300 {
    building = any_bar(edit rng, heading, 14.0 + 36.0 * rng.float(), 10.0 + 24.0 * rng.float())
    @fill(building, 0xff48_4c58 + 0x0008_0808 * u32(rng.below(4)))
  }

  var roads = List<Bar>()
  for _ in 0..400 {
    thickness = (1.0 + 12.0 * rng.float().powi(3)).floor()
    roads.push(any_bar(edit rng, heading, 100.0 + 400.0 * rng.float(), thickness))
  }

  roads.sort_by(road => road.thickness)
  for road in roads {
    if road.thickness >= 5.0 {
      @fill(Bar { ..road, thickness: road.thickness + 2.0 }, 0xff08_0a0c)
    }

    @fill(
      road,
      if road.thickness >= 9.0 {
        0xffff_d050
      } else if road.thickness >= 5.0 {
        0xffd0_d4d8
      } else {
        0xff88_94a0
      },
    )
  }

  for name in 0..38 {
    place = map_center.toward(heading + tau * rng.float(), 350.0 * rng.float().sqrt())
    @write(place, rng.between(5, 12), name)
  }
}

const map_center = Point { x: 960.0, y: 360.0 }

fn any_bar(edit rng: Rng, heading: F64, length: F64, thickness: F64) -> Bar {
  center = map_center.toward(heading + tau * rng.float(), 520.0 * rng.float().sqrt())
  Bar { center, angle: heading + tau * rng.float(), length, thickness }
}

// Writes a label of made-up letters, each of 5 by 7 dots of 2 by 2 pixels.
fn Canvas.write(edit self, center: Point, letters: Int, seed: Int) {
  label = Rectangle {
    x: whole(center.x) - 6 * letters,
    y: whole(center.y) - 7,
    width: 12 * letters,
    height: 14,
  }

  var rng = random.new(seed)
  dots = List.filled_by(42 * letters, i => i % 6 < 5 and rng.chance(0.45))
  for y in 0..label.height {
    for x in 0..label.width {
      if dots[y / 2 * 6 * letters + x / 2] {
        @frame.pixels[(label.y + y) * width + label.x + x] = white
      }
    }
  }

  @frame.labels.push(label)
}

fn Canvas.fill(edit self, bar: Bar, color: u32) {
  (sin, cos) = (bar.angle.sin(), bar.angle.cos())
  (reach_x, reach_y) = bar.reach()
  @paint_near(bar.center, reach_x, reach_y, (dx, dy) => {
    is_inside = (dx * cos + dy * sin).abs() < bar.length / 2.0
      and (dy * cos - dx * sin).abs() < bar.thickness / 2.0
    if is_inside { color } else { none }
  })
}

// How far it may reach from its center, across and down.
fn Bar.reach(self) -> (F64, F64) {
  (
    (@length * @angle.cos().abs() + @thickness) / 2.0,
    (@length * @angle.sin().abs() + @thickness) / 2.0,
  )
}

fn Bar.box(self) -> Rectangle {
  (reach_x, reach_y) = @reach()
  (x, y) = (whole(@center.x - reach_x), whole(@center.y - reach_y))
  Rectangle(x, y, whole(@center.x + reach_x) + 1 - x, whole(@center.y + reach_y) + 1 - y)
}

// Asks for the color of each pixel in a box, by its offset from the box's center.
fn Canvas.paint_near(
  edit self,
  center: Point,
  reach_x: F64,
  reach_y: F64,
  color_at: fn(F64, F64) -> u32?,
) {
  for y in max(whole(center.y - reach_y), 0)..min(whole(center.y + reach_y) + 1, height) {
    for x in max(whole(center.x - reach_x), @left)..min(whole(center.x + reach_x) + 1, @right) {
      if color_at(F64(x) + 0.5 - center.x, F64(y) + 0.5 - center.y) is some(color) {
        @frame.pixels[y * width + x] = color
      }
    }
  }
}

fn Point.toward(self, angle: F64, distance: F64) -> Point {
  Point { x: @x + distance * angle.cos(), y: @y + distance * angle.sin() }
}

fn whole(x: F64) -> Int { x.floor().to_int() else panic("a coordinate is finite") }
