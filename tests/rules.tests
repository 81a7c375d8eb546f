// The promises that a user relies on, tested without the plain version, which could share a
// mistake.
import destair { Mask }
import random
import ./pictures { Picture, channel, drawing, paint }

// Returns a pixel's color, and those of its neighbors that aren't protected.
fn colors_near(picture: Picture, mask: Mask, x: Int, y: Int) -> List<u32> {
  [(x, y), (x - 1, y), (x + 1, y), (x, y - 1), (x, y + 1)]
    .filter(((u, v)) => picture.contains(u, v) and not mask.is_protected(u, v))
    .map(((u, v)) => picture.at(u, v))
}

test "protected pixels and flat areas never change, and no color is invented or spread" (
  seed: u64,
  threshold: u8,
) {
  var rng = random.new(seed)
  picture = pictures.any_picture(edit rng)
  mask = if rng.chance(0.5) {
    pictures.any_mask(picture, edit rng)
  } else {
    Mask(picture.width, picture.height)
  }

  output = picture.smoothed(threshold, mask)
  for i, old_color in picture.pixels {
    new_color = output.pixels[i]
    if new_color == old_color { continue }

    (x, y) = (i % picture.width, i / picture.width)
    near = colors_near(picture, mask, x, y)
    expect not mask.is_protected(x, y)
    expect near.any(
      other => [0, 1, 2, 3].any(k => (channel(other, k) - channel(old_color, k)).abs() > threshold)
    )
    for k in 0..4 {
      expect near.any(other => channel(other, k) <= channel(new_color, k))
      expect near.any(other => channel(other, k) >= channel(new_color, k))
    }
  }
}

test "an upright rectangle stays sharp on any background" (seed: u64) {
  var rng = random.new(seed)
  (width, height) = (rng.between(2, 90), rng.between(2, 24))
  background = pictures.shapes(width, height, edit rng)
  left = rng.between(0, width - 2)
  top = rng.between(0, height - 2)
  right = rng.between(left + 2, width)
  bottom = rng.between(top + 2, height)

  // Only the rectangle has any of the top channel, so that shows where its color ends up.
  picture = paint(width, height, (x, y) => {
    if left <= x < right and top <= y < bottom {
      0xff80_8080
    } else {
      background.at(x, y) & 0x00ff_ffff
    }
  })

  for i, color in picture.smoothed().pixels {
    if picture.pixels[i] == 0xff80_8080 {
      expect color == 0xff80_8080
    } else {
      expect color >> 24 == 0
    }
  }
}

test "a panel with shapes drawn on it stays sharp on any background" (seed: u64) {
  var rng = random.new(seed)
  (width, height) = (rng.between(8, 90), rng.between(8, 30))
  shapes = pictures.shapes(width, height, edit rng)

  // The rim is 2 pixels in from the frame's border, and the shapes on the panel start at 4.
  picture = paint(width, height, (x, y) => match depth(width, height, x, y) {
    0 | 1 => shapes.at(x, y) & 0x00ff_ffff
    2 | 3 => 0xff80_8080
    else => shapes.at(x, y) | 0xff00_0000
  })

  for i, color in picture.smoothed().pixels {
    inset = depth(width, height, i % width, i / width)
    expect color >> 24 == picture.pixels[i] >> 24 and (inset != 2 or color == 0xff80_8080)
  }
}

fn depth(width: Int, height: Int, x: Int, y: Int) -> Int {
  min(min(x, width - 1 - x), min(y, height - 1 - y))
}

test "no color crosses the sides of a see-through rectangle of any size" (seed: u64) {
  var rng = random.new(seed)
  (width, height) = (rng.between(1, 80), rng.between(1, 12))
  behind = if rng.chance(0.7) {
    pictures.thin_lines(width, height, edit rng)
  } else {
    pictures.shapes(width, height, edit rng)
  }

  for _ in 0..4 {
    (left, top) = (rng.below(width), rng.below(height))
    right = left + rng.between(1, [1, 8, width][rng.below(3)])
    bottom = top + rng.between(1, [1, 3, height][rng.below(3)])

    // Only the rectangle has any of the top channel, so that shows any color that crosses.
    level = paint(width, height, (x, y) => {
      is_inside = left <= x < right and top <= y < bottom
      if is_inside { behind.at(x, y) | 0xff00_0000 } else { behind.at(x, y) & 0x00ff_ffff }
    })

    for picture in [level, level.transposed()] {
      expect picture.smoothed().pixels.map(color => color >> 24)
        == picture.pixels.map(color => color >> 24)
    }
  }
}

test "bars of one color stay sharp side by side, unless their heights differ by one" (seed: u64) {
  var rng = random.new(seed)
  bar_width = rng.between(2, 20)
  tops = List.filled_by(6, _ => [2, 4, 7, 10, 12][rng.below(5)])
  chart = paint(6 * bar_width, 16, (x, y) => if y >= tops[x / bar_width] { 255 } else { 0 })
  expect chart.smoothed() == chart and chart.transposed().smoothed() == chart.transposed()
}

test "two bars whose heights differ by one pixel are a stair, unless it's protected" {
  bars = drawing(["............", "..####......", "..########..", "..########..", "..########.."])
  expect bars.smoothed() == bars.with_rows(1, [0, 0, 200, 200, 175, 125, 75, 25, 0, 0, 0, 0])

  var mask = Mask(12, 5)
  mask.protect_rectangle(2, 1, 8, 1)
  expect bars.smoothed(mask: mask) == bars
}

test "a pixel that sticks out of an edge is softened" {
  edge = drawing([".........", "....#....", "#########"])
  expect edge.smoothed() == edge.with_rows(1, [0, 0, 0, 50, 175, 50, 0, 0, 0])
}

test "a square stays sharp whatever touches its corner" {
  for bits in 0..1 << 12 {
    picture = paint(4, 4, (x, y) => {
      if x >= 2 and y >= 2 { return 0xff00 }
      u32(255 * ((bits >> (if y < 2 { 4 * y + x } else { 4 + 2 * y + x })) & 1))
    })

    expect picture.smoothed().pixels.map(color => color >> 8)
      == picture.pixels.map(color => color >> 8)
  }
}

test "upright letters, rules and dithering stay sharp with no mask" {
  rows = [
    "...............................",
    ".####.#..#.#...#####.####.#.#.#",
    ".#....#..#.#.....#...#..#......",
    ".###..####.#.....#...#..#.####.",
    ".#....#..#.#.....#...#..#......",
    ".####.#..#.###...#...####......",
    "...............................",
  ]

  letters = drawing(rows, ink: 255)
  expect letters.smoothed() == letters
  dither = paint(70, 70, (x, y) => u32(255 * ((x + y) % 2)))
  expect dither.smoothed() == dither
}

test "a letter with steps of one pixel needs the mask" {
  rows = [".....", ".###.", "..#..", "..#..", "..#..", "....."]
  letter = drawing(rows, ink: 255)
  var mask = Mask(5, 6)
  for i, color in letter.pixels {
    if color != 0 { mask.protect(i % 5, i / 5) }
  }

  expect letter.smoothed() != letter and letter.smoothed(mask: mask) == letter
}

test "premultiplied colors stay premultiplied" (seed: u64) {
  var rng = random.new(seed), picture = pictures.any_picture(edit rng)
  for edit color in picture.pixels {
    alpha = channel(color, 3)
    color = u32((alpha << 24) + [0, 1, 2].sum(k => (channel(color, k) * alpha / 255) << (8 * k)))
  }

  for color in picture.smoothed().pixels {
    expect [0, 1, 2].all(k => channel(color, k) <= channel(color, 3))
  }
}

test "opaque white beside a transparent 0 is blended to a premultiplied white" {
  step = paint(8, 3, (x, y) => if y + Int(x < 4) >= 2 { 0xffff_ffff } else { 0 })
  expect step.smoothed().at(4, 1) == 0x6060_6060
}

test "a mirrored or transposed frame gives the same result, mirrored or transposed" (seed: u64) {
  var rng = random.new(seed)
  picture = pictures.any_picture(edit rng)
  expect picture.mirrored().smoothed() == picture.smoothed().mirrored()
  expect picture.transposed().smoothed() == picture.smoothed().transposed()
}
