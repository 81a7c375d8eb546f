import ./sketch { trace_edges }

// Returns the rows of the risers that each of the first few strips meets in column 1.
fn risers_met(edit sweep: Sweep, edges: Edges, strips: Int) -> List<List<Int>> {
  var met = List<List<Int>>()
  sweep.restart(0)
  for strip in -lead..strips {
    if strip + lead < strips { sweep.find(edges, strip + lead) }
    var risers = List<Int>(), pass = sweep.start_pass(edges, strip)
    for i in 0..sweep.size() {
      (x, stair) = sweep.meet(edit pass, i, edges, strip) else continue
      expect x == 1
      risers.push(8 * strip + stair.at)
    }

    sweep.finish_pass(pass, edges, strip)
    if strip >= 0 { met.push(risers) }
  }

  met
}

test "each strip meets the stairs that reach it" {
  // Column 1 has risers above rows 20 and 39, whose ramps share row 29.
  middle = ".".repeat(20) + "#".repeat(19)
  edges = trace_edges(["#".repeat(64), middle, ""], :columns, (_, _, _) => {})

  // A sweep that was left unfinished has no effect on the next.
  var sweep = Sweep(3, 64)
  _ = risers_met(edit sweep, edges, each(0..8))
  expect risers_met(edit sweep, edges, 8) == [[], [20], [20], [20, 39], [39], [39], [39], []]
}
