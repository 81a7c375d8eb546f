// Lets a test redraw a frame, and refresh one output.
import destair { Mask, Record, Rectangle, Smoother }
import ./pictures { Picture }

// A frame as it's drawn, with all that it takes to refresh one output.
pub data Screen {
  drawn: Picture,
  mask: Mask,
  smoother: Smoother,
  record: Record,
  output: List<u32>,
}

pub fn Screen.new(take drawn: Picture) -> Screen {
  (width, height) = (drawn.width, drawn.height)
  Screen {
    drawn,
    mask: Mask(width, height),
    smoother: Smoother(width, height),
    record: Record(width, height),
    output: List.filled(width * height, u32(0)),
  }
}

pub fn Screen.refresh(edit self) -> List<Rectangle> {
  @smoother.refresh(@drawn.pixels, edit @output, edit @record, @mask)
  copy @record.changes()
}

// Fills a rectangle, and marks it.
pub fn Screen.fill(edit self, area: Rectangle, color: u32) {
  for y in area.y..area.y + area.height {
    @drawn.pixels[y * @drawn.width + area.x..][..area.width].fill(color)
  }

  @record.mark(area)
}
