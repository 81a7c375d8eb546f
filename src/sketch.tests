// Lets a test draw a small frame as text, with a different character for each color. A short row is
// filled out with periods.
import ./breaks { Breaks }
import ./gaps { Gaps }
import ./layout { Layout }
import ./tile { Axis }
import ./turns { Edges }

// A strip's treads are known once the edges have been found this many strips further on.
const lead = 8

// Calls `visit` with the line and the position of each riser, and returns the edges of the last few
// strips. To be read by columns, the drawing is first flipped so that its rows become the columns.
pub fn trace_edges(rows: [Str], axis: Axis, visit: fn(Edges, Int, Int)) -> Edges {
  length = rows.map(row => row.size).max() else 0
  (width, height) = if axis is :rows { (length, rows.size) } else { (rows.size, length) }
  pixels = List.filled_by(width * height, i => {
    (line, position) = if axis is :rows { (i / width, i % width) } else { (i % width, i / width) }
    u32(rows[line].get(position) else '.')
  })

  layout = Layout { width, height, stride: width }
  strips = height.ceil_div(8)
  var breaks = Breaks(width, 4, 0), gaps = Gaps(width, 4), edges = Edges(width, 4 * lead)
  for strip in 0..=strips + lead {
    if strip < strips {
      breaks.scan(pixels, layout, strip)
      gaps.find(breaks, pixels, layout, strip)
    } else {
      breaks.clear(strip)
      gaps.clear(strip, edges.outline)
    }

    if strip > 0 { edges.find(breaks, gaps, axis, strip - 1) }
    if strip <= lead { continue }

    top = 8 * (strip - 1 - lead)
    for y in top..min(top + 8, height) {
      for x in 0..width {
        if not (edges.falling.has(y, x) or edges.rising.has(y, x)) { continue }
        if axis is :rows { visit(edges, y, x) } else { visit(edges, x, y) }
      }
    }
  }

  edges
}
