// Lets a test draw a small frame as text, with a different character for each color.
import ./breaks { Breaks }
import ./layout { Layout }

pub fn breaks_of(rows: [Str]) -> Breaks {
  layout = Layout { width: rows[0].size, height: rows.size, stride: rows[0].size }
  var breaks = Breaks(layout.width, layout.height)
  breaks.scan(rows.flat_map(row => row.bytes.map(symbol => u32(symbol))), layout, 0)
  breaks
}
