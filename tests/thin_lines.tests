// A line that's one pixel thick only steps where its two pixels that touch at a corner look alike.
import ./every_way { check_every_way }
import ./pictures { paint, two_lines }

test "a see-through panel's side stays straight where a thin road passes behind it" {
  panel = paint(16, 8, (x, y) => {
    behind: u32 = if y == 2 + x / 8 { 240 } else { 120 }
    if 2 <= x < 14 and 3 <= y < 7 { behind / 4 } else { behind }
  })

  check_every_way(panel, panel)
}

test "two level lines that don't look alike stay as they are where their ends touch" {
  lines = two_lines(each(0, 223, 0x1100_00f0))
  check_every_way(lines, lines)
}

test "two level lines that look alike are one line where their ends touch" {
  check_every_way(
    two_lines(224),
    two_lines(224).with_rows(1, [
      240, 240, 240, 240, 233, 218, 203, 188, 166, 153, 140, 127, 120, 120, 120, 120,
      120, 120, 120, 120, 128, 143, 158, 173, 179, 192, 205, 218, 224, 224, 224, 224,
    ]),
  )
}

test "the colors on a thin line's two sides needn't match" {
  outlined = paint(16, 4, (x, y) => if y > 1 + x / 8 { 0 } else { two_lines(240).at(x, y) })
  check_every_way(outlined, outlined.with_rows(1, [
    240, 240, 240, 240, 233, 218, 203, 188, 173, 158, 143, 128, 120, 120, 120, 120,
    0,   0,   0,   0,   15,  45,  75,  105, 135, 165, 195, 225, 240, 240, 240, 240,
  ]))
}

test "a 1-pixel road with a 1-pixel casing stays as it's drawn" {
  road = pictures.drawing([
    "............",
    "oooooo......",
    "######oooooo",
    "oooooo######",
    "......oooooo",
    "............",
  ])

  check_every_way(road, road)
}
