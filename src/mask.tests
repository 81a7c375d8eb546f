test "a rectangle protects just its own pixels, and is clipped to the frame" {
  x = each(Int.min_value(), -3, 0, 63, 64, 129, 130, Int.max_value())
  y = each(Int.min_value(), -1, 1, Int.max_value())
  width = each(0, 1, 64, 65, 1 << 40)
  var mask = Mask(130, 4)
  mask.protect_rectangle(x, y, width, 2)
  for row in -1..5 {
    for column in -2..196 {
      is_inside = x <= column < i128(x) + width and y <= row < i128(y) + 2
      expected = is_inside and 0 <= column < 130 and 0 <= row < 4
      expect mask.is_protected(column, row) == expected
    }
  }
}

test "protection adds up until the mask is cleared" {
  var mask = Mask(4, 1)
  mask.protect(0, 0)
  mask.protect(2, 0)
  for (x, y) in [(-1, 0), (4, 0), (1, -1), (1, 1)] { mask.protect(x, y) }
  expect List.filled_by(4, x => mask.is_protected(x, 0)) == [true, false, true, false]
  mask.clear()
  expect not mask.is_protected(0, 0) and not mask.is_protected(2, 0)
}

test "a rectangle unprotects just its own pixels, and is clipped to the frame" {
  x = each(Int.min_value(), -3, 0, 63, 64, 129, 130, Int.max_value())
  y = each(Int.min_value(), -1, 7, Int.max_value())
  width = each(0, 1, 64, 65, 1 << 40)
  var mask = Mask(130, 10)
  mask.protect_rectangle(0, 0, 130, 8)
  mask.unprotect_rectangle(x, y, width, 2)
  for row in 0..10 {
    for column in 0..130 {
      is_inside = x <= column < i128(x) + width and y <= row < i128(y) + 2
      expect mask.is_protected(column, row) == (row < 8 and not is_inside)
    }
  }
}
