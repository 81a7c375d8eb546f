import ./sketch { trace_edges }

// Returns the stairs in a drawing's second row.
fn stairs_in(rows: [Str]) -> List<Stair> {
  found = stairs_along(rows, :rows)
  expect stairs_along(rows, :columns) == found
  found
}

fn stairs_along(rows: [Str], axis: Axis) -> List<Stair> {
  var found = List<Stair>()
  _ = trace_edges(rows, axis, (edges, line, at) => {
    if line == 1 { found.push(measure(edges, axis, line, at)) }
  })

  found
}

test "a tread ends at the next turn, or at the frame's border" {
  expect stairs_in(["........", "...###..", "########"]) == [
    Stair { at: 3, direction: :rising, before: 3, after: 3 },
    Stair { at: 6, direction: :falling, before: 3, after: 2 },
  ]
}

test "a tread ends where another shape meets it" {
  expect stairs_in(["oo........", "#####.....", "#########o"])
    == [Stair { at: 5, direction: :falling, before: 3, after: 4 }]
}

test "a long tread is cut to twice its partner, or to the longest in the table" {
  before = each(1, 2, 31, 32, 63, 64, 65, 128, 150)
  after = each(1, 2, 31, 32, 63, 64, 65, 150)
  width = before + after
  rows = [".".repeat(width), "#".repeat(before).pad_end(width, '.'), "#".repeat(width)]
  [stair] = stairs_in(rows.map(row => row[..])) else panic("there should be one stair")
  expect stair.at == before
  expect stair.before == min(min(before, 2 * after), 64)
  expect stair.after == min(min(after, 2 * before), 64)
}
