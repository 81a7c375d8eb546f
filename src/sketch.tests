// Lets a test draw a small frame as text, with a different character for each color. A short row is
// filled out with periods.
import ./breaks { Breaks }
import ./layout { Layout }
import ./tile { Axis }
import ./turns { Edges }

// To be read by columns, the drawing is first flipped so that its rows become the columns.
pub fn edges_of(rows: [Str], axis: Axis) -> Edges {
  length = rows.map(row => row.size).max() else 0
  (width, height) = if axis is :rows { (length, rows.size) } else { (rows.size, length) }
  pixels = List.filled_by(width * height, i => {
    (line, position) = if axis is :rows { (i / width, i % width) } else { (i % width, i / width) }
    u32(rows[line].get(position) else '.')
  })

  strips = height.ceil_div(8)
  var breaks = Breaks(width, strips + 2, 0), edges = Edges(width, strips + 2)
  for strip in 0..strips {
    breaks.scan(pixels, Layout { width, height, stride: width }, strip)
  }

  for strip in 0..strips { edges.find(breaks, axis, strip) }
  edges
}
