// A line that's one pixel thick only steps where its two pixels that touch at a corner look alike.
import destair { Record, Rectangle, Smoother }
import ./pictures { Picture, paint, two_lines }
import ./separate_bands { smooth_in_separate_bands }

test "a see-through panel's side stays straight where a thin road passes behind it" {
  panel = paint(16, 8, (x, y) => {
    behind: u32 = if y == 2 + x / 8 { 240 } else { 120 }
    if 2 <= x < 14 and 3 <= y < 7 { behind / 4 } else { behind }
  })

  check(panel, panel)
}

test "two level lines that don't look alike stay as they are where their ends touch" {
  lines = two_lines(each(0, 223, 0x1100_00f0))
  check(lines, lines)
}

test "two that look alike are one line" {
  check(
    two_lines(224),
    two_lines(224).with_rows(1, [
      240, 240, 240, 240, 233, 218, 203, 188, 166, 153, 140, 127, 120, 120, 120, 120,
      120, 120, 120, 120, 128, 143, 158, 173, 179, 192, 205, 218, 224, 224, 224, 224,
    ]),
  )
}

test "that goes by the threshold as it is now" {
  check(
    two_lines(223),
    two_lines(223).with_rows(1, [
      240, 240, 240, 240, 233, 218, 203, 188, 165, 152, 139, 126, 120, 120, 120, 120,
      120, 120, 120, 120, 128, 143, 158, 173, 178, 191, 204, 217, 223, 223, 223, 223,
    ]),
    threshold: 17,
  )
}

test "the colors on a thin line's two sides needn't match" {
  outlined = paint(16, 4, (x, y) => if y > 1 + x / 8 { 0 } else { two_lines(240).at(x, y) })
  check(outlined, outlined.with_rows(1, [
    240, 240, 240, 240, 233, 218, 203, 188, 173, 158, 143, 128, 120, 120, 120, 120,
    0,   0,   0,   0,   15,  45,  75,  105, 135, 165, 195, 225, 240, 240, 240, 240,
  ]))
}

test "a 1-pixel road with a 1-pixel casing stays as it's drawn" {
  road = pictures.drawing([
    "............",
    "oooooo......",
    "######oooooo",
    "oooooo######",
    "......oooooo",
    "............",
  ])

  check(road, road)
}

// Smooths a frame in every way, and also mirrored and with its rows and columns swapped.
fn check(drawn: Picture, expected: Picture, threshold: u8 = destair.default_threshold) {
  var turned = copy drawn, wanted = copy expected
  for _ in 0..4 {
    (turned, wanted) = (turned.mirrored(), wanted.mirrored())
    check_every_way(turned, wanted.pixels, threshold)
    (turned, wanted) = (turned.transposed(), wanted.transposed())
    check_every_way(turned, wanted.pixels, threshold)
  }
}

fn check_every_way(drawn: Picture, expected: [u32], threshold: u8) {
  (width, height) = (drawn.width, drawn.height)
  var smoother = Smoother(width, height), record = Record(width, height)
  smoother.set_threshold(threshold)

  var outputs = List.filled(6, drawn.pixels)
  smoother.smooth(edit outputs[0])
  smoother.smooth_in_bands(edit outputs[1], 1, (_, _) => {})
  smoother.smooth_into(drawn.pixels, edit outputs[2])
  smoother.refresh(drawn.pixels, edit outputs[3], edit record)
  smooth_in_separate_bands(edit smoother, drawn.pixels, edit outputs[4], height, width, 1)
  for y in 0..height {
    for x in 0..width {
      smoother.smooth_window(drawn.pixels, Rectangle(x, y, 1, 1), edit outputs[5][y * width + x..])
    }
  }

  for output in outputs { expect output == expected }
}
