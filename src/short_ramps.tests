test "each code stands for one weight" {
  for tread in 1..=max_short {
    for distance in 0..max_short_ramp {
      expect weight_of[code_of[tread][distance]] == areas.weight(tread, distance)
    }
  }
}

test "the tip of an odd tread's ramp can be doubled" {
  tread = each(1, 3, 5)
  tip = code_of[tread][tread / 2]
  expect 1 <= tip <= 3
  expect weight_of[tip | (1 << doubling_bit)] == 2 * areas.weight(tread, tread / 2)
}
