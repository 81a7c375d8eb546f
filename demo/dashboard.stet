// Stands in for a software renderer. It draws a dashboard at any size, with one sample for each
// pixel. A pixel is 0xAARRGGBB.
import destair { Mask }

// Shapes are placed on a panel of this size, which is then scaled to the frame.
const panel_width = 640.0
const panel_height = 320.0

const black: u32 = 0xff10_141c
const slate: u32 = 0xff26_3040
const white: u32 = 0xffe8_ecf0
const red: u32 = 0xffff_5040
const blue: u32 = 0xff40_a0ff
const green: u32 = 0xff30_5838
const yellow: u32 = 0xffff_d050

// Returns the frame, and a mask that protects its text.
pub fn draw(width: Size, height: Size) -> (List<u32>, Mask) {
  scale = min(F64(width) / panel_width, F64(height) / panel_height)
  var frame = List<u32>(), mask = Mask(width, height)
  for row in 0..height {
    for column in 0..width {
      x = (F64(column) + 0.5) / scale
      y = (F64(row) + 0.5) / scale
      if is_text(x - 148.0, y - 226.0) {
        frame.push(white)
        mask.protect(column, row)
      } else {
        frame.push(if x < 320.0 { dial(x - 160.0, y - 160.0) } else { map(x - 336.0, y - 20.0) })
      }
    }
  }

  (frame, mask)
}

const readout = [
  ".###.  .###.",
  "#...#  #...#",
  "#...#  ....#",
  ".###.  ...#.",
  "#...#  ..#..",
  "#...#  .#...",
  ".###.  #####",
]

fn is_text(x: F64, y: F64) -> Bool {
  column = x / 2.0
  row = y / 2.0
  0.0 <= column < 12.0 and 0.0 <= row < 7.0 and readout[whole(row)][whole(column)] == '#'
}

fn whole(x: F64) -> Int { x.floor().to_int() else panic("a coordinate is finite") }

// The origin is the dial's center.
fn dial(x: F64, y: F64) -> u32 {
  radius = (x * x + y * y).sqrt()
  if radius > 140.0 { return black }
  if radius > 136.0 { return blue }
  if radius < 11.0 { return white }

  (along, beside) = rotate(x, y, -11.0)
  if -24.0 < along < 124.0 and beside.abs() < 4.5 - along / 32.0 { return red }

  for tick in 0..=16 {
    (out, off) = rotate(x, y, 150.0 + 15.0 * F64(tick))
    is_major = tick % 2 == 0
    if is_major and 108.0 < out < 130.0 and off.abs() < 2.0 { return white }
    if 118.0 < out < 130.0 and off.abs() < 0.7 { return white }
  }

  slate
}

// The origin is the map's top left corner. A fuel gauge and a button are below it.
fn map(x: F64, y: F64) -> u32 {
  if 0.0 <= x < 160.0 and 250.0 <= y < 280.0 {
    return if x < 110.0 { yellow } else { slate }
  }

  dx = max((x - 232.0).abs() - 42.0, 0.0)
  dy = max((y - 265.0).abs() - 5.0, 0.0)
  if dx * dx + dy * dy < 100.0 { return blue }
  if not (0.0 <= x < 284.0 and 0.0 <= y < 230.0) { return black }

  from_highway = (x - 150.0 - 55.0 * (y / 60.0).sin()).abs()
  if from_highway < 8.0 { return yellow }
  if from_highway < 11.0 { return black }
  if (y - 40.0 - 0.07 * x).abs() < 3.0 or (y - 215.0 + 0.4 * x).abs() < 3.0 { return white }
  if (x - 30.0 - 0.15 * y).abs() < 0.5 or (y - 190.0 - 0.03 * x).abs() < 0.5 { return white }
  green
}

// Returns how far a point is along a ray from the origin, and how far to its side.
fn rotate(x: F64, y: F64, degrees: F64) -> (F64, F64) {
  (sin, cos) = (degrees.to_radians().sin(), degrees.to_radians().cos())
  (x * cos + y * sin, y * cos - x * sin)
}
