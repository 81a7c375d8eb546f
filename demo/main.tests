test "the picture is a BMP, with its bottom row first" {
  file = bmp(List.filled(width, u32(1)) + List.filled(width, u32(2)))
  expect file.starts_with("BM") and file.size == 54 + 8 * width and file.le32(2) == u32(file.size)
  expect file.le32(18) == u32(width) and file.le32(22) == 2
  expect file.le32(54) == 2 and file.le32(54 + 4 * width) == 1
}

test "the dashboard's shapes are smoothed, and its text isn't" {
  (drawn, text) = dashboard.draw(320, 160)
  var smoother = Smoother(320, 160), frame = copy drawn, protected = 0
  smoother.smooth(edit frame, text)
  for i, color in frame {
    if text.is_protected(i % 320, i / 320) {
      expect color == drawn[i]
      protected += 1
    }
  }

  expect protected > 0 and frame != drawn
}
