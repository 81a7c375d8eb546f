test "setting a rectangle sets just its own bits, and none in the border around the grid" {
  x = each(Int.min_value(), -3, 0, 63, 64, 129, 130, Int.max_value())
  y = each(Int.min_value(), -1, 1, Int.max_value())
  width = each(0, 1, 64, 65, 1 << 40)
  var grid = BitGrid(130, 4)
  grid.set_rectangle(x, y, width, 2)
  for row in -1..5 {
    for column in -2..196 {
      is_inside = x <= column < i128(x) + width and y <= row < i128(y) + 2
      expected = is_inside and 0 <= column < 130 and 0 <= row < 4
      at = min(column, 192)
      expect ((grid.word(row, at >> 6) >> (at & 63)) & 1 == 1) == expected
    }
  }
}

test "setting a bit outside the grid sets none" {
  var grid = BitGrid(4, 1)
  for (x, y) in [(0, 0), (2, 0), (-1, 0), (4, 0), (1, -1), (1, 1)] { grid.set(x, y) }
  expect grid.tiles.sum(bits => bits.sum(word => word.count_ones())) == 2
}

test "the next bit that's set is found in any word of its row" {
  x = each(0, 1, 63, 64, 128, 129)
  var grid = BitGrid(130, 2)
  grid.set(x, 1)
  for left in 0..=130 {
    expect grid.next_set(left, 0) == 130
    expect grid.next_set(left, 1) == if left <= x { x } else { 130 }
  }
}
