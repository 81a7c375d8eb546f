import ./sketch { trace_edges }

// Lists the risers in a drawing whose rows are separated by spaces.
fn risers_in(drawing: Str) -> Text {
  rows = drawing.words().list()
  found = risers_along(rows, :rows)
  expect risers_along(rows, :columns) == found
  found.map(((y, x, kind)) => "{kind} at {x},{y}").join(" and ")
}

fn risers_along(rows: [Str], axis: Axis) -> List<(Int, Int, Text)> {
  var found = List<(Int, Int, Text)>()
  _ = trace_edges(rows, axis, (edges, line, at) => {
    (y, x) = if axis is :rows { (line, at) } else { (at, line) }
    if edges.falling.has(y, x) { found.push((line, at, "falls")) }
    if edges.rising.has(y, x) { found.push((line, at, "rises")) }
  })

  found.sorted()
}

test "a step of one pixel is a riser" {
  expect risers_in("..... ##... #####") == "falls at 2,1"
  expect risers_in("..... ...## #####") == "rises at 3,1"
  expect risers_in("..... .###. #####") == "rises at 1,1 and falls at 4,1"
}

test "both sides of a thin line have risers, even between two different colors" {
  expect risers_in(".... ##.. ..## ....") == "falls at 2,1 and falls at 2,2"
  expect risers_in(".... ..## ##oo oooo") == "rises at 2,1 and rises at 2,2"
}

test "a riser is found on either side of a word's boundary" {
  x = each(63, 64, 65)
  rows = [".".repeat(70), "#".repeat(x).pad_end(70, '.'), "#".repeat(70)]
  expect risers_in(rows.join(" ")) == "falls at {x},1"
}

test "what's drawn upright has no risers" {
  drawing = each(
    "..... ##... ##... #####",        // A step of two pixels
    "..... .###. .....",              // A dash
    "... .#. ...",                    // A dot
    "#.#. .#.# #.#. .#.#",            // A checkerboard
    "##.. ##.. ..## ..##",            // Squares that touch
    "..... ##... ##ooo",              // Bars of two colors
    ".... ##.. ..oo ....",            // Level lines of two colors
    "..... .###. ..#.. ..#.. .....",  // The letter T
  )

  expect risers_in(drawing) == ""
}
