import ./sketch { edges_of }

// Returns the stairs in a drawing's second row.
fn stairs_in(rows: [Str]) -> List<Stair> {
  (edges, flipped) = (edges_of(rows, :rows), edges_of(rows, :columns))
  var found = List<Stair>()
  for x in 0..rows[1].size {
    if not (edges.falling.has(1, x) or edges.rising.has(1, x)) { continue }
    stair = measure(edges, :rows, 1, x)
    expect measure(flipped, :columns, 1, x) == stair
    found.push(stair)
  }

  found
}

test "a tread ends at the next turn, or at the frame's border" {
  expect stairs_in(["........", "...###..", "########"]) == [
    Stair { at: 3, falls: false, before: 3, after: 3 },
    Stair { at: 6, falls: true, before: 3, after: 2 },
  ]
}

test "a tread ends where another shape meets it" {
  expect stairs_in(["oo........", "#####.....", "#########o"])
    == [Stair { at: 5, falls: true, before: 3, after: 4 }]
}

test "a long tread is cut to twice its partner, or to the longest in the table" {
  before = each(1, 2, 31, 32, 63, 64, 65, 128, 150)
  after = each(1, 2, 31, 32, 63, 64, 65, 150)
  width = before + after
  rows = [".".repeat(width), "#".repeat(before).pad_end(width, '.'), "#".repeat(width)]
  [stair] = stairs_in(rows.map(row => row[..])) else panic("there should be one stair")
  expect stair.at == before
  expect stair.before == min(min(before, 2 * after), 64)
  expect stair.after == min(min(after, 2 * before), 64)
}
