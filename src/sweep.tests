import ./sketch { breaks_of }

test "each row meets the stairs that reach it, wherever the sweep starts" {
  // Column 1 has risers above rows 3 and 6, whose ramps share row 4.
  rows = breaks_of(["#..", "#..", "#..", "##.", "##.", "##.", "#..", "#..", "#..", "#.."])
  expected: List<List<Int>> = [[], [3], [3], [3], [3, 6], [6], [6], [6], [], []]
  var columns = Breaks(10, 3), sweep = Sweep(3, 10)
  columns.transpose_from(rows)

  // A sweep that was left unfinished has no effect on the next.
  sweep.start(columns, 0)
  top = each(0..10)
  sweep.start(columns, top)
  for y in top..10 {
    var risers = List<Int>()
    sweep.visit_row(columns, y, (x, stair) => {
      expect x == 1
      risers.push(stair.at)
    })

    expect risers == expected[y]
  }
}
