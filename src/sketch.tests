// Lets a test draw a small frame as text, with a different character for each color. A short row is
// filled out with periods.
import ./breaks { Breaks }
import ./layout { Layout }

pub fn breaks_of(rows: [Str]) -> Breaks {
  width = rows.map(row => row.size).max() else 0
  layout = Layout { width, height: rows.size, stride: width }
  var breaks = Breaks(layout.width, layout.height)
  var pixels = List<u32>()
  for y, row in rows {
    for symbol in row.bytes { pixels.push(symbol) }
    pixels.grow_to((y + 1) * width, '.')
  }

  breaks.scan(pixels, layout, 0)
  breaks
}
