// A refresh keeps an output buffer, and a display, the same as the whole frame smoothed.
import destair { Mask, Record, Rectangle, Smoother }
import ./pictures { Picture }
import ./screen as screens { Screen }

test "the first refresh lists the whole frame, and the next just what changed" {
  var screen = Screen(pictures.one_step(8))
  expect screen.record.changes() == []
  expect screen.refresh() == [Rectangle(0, 0, 8, 3)]
  expect screen.output == screen.drawn.smoothed().pixels
  expect screen.output[8..16] == [200, 200, 175, 125, 75, 25, 0, 0]

  screen.fill(Rectangle(4, 1, 1, 1), 200)
  expect screen.record.changes() == [Rectangle(0, 0, 8, 3)]
  expect screen.refresh() == [Rectangle(2, 1, 5, 1)]
  expect screen.output[8..16] == [200, 200, 195, 160, 120, 66, 9, 0]
}

test "one redrawn pixel changes another that's 63 away" {
  var level = Screen(pictures.one_step(200)), steep = Screen(pictures.one_step(200).transposed())
  _ = (level.refresh(), steep.refresh())
  expect level.output[200 + 131] == 2 and steep.output[3 * 131 + 1] == 2

  level.fill(Rectangle(68, 0, 1, 1), 100)
  steep.fill(Rectangle(0, 68, 1, 1), 100)
  expect level.refresh() == [Rectangle(68, 0, 64, 2)]
  expect steep.refresh() == [Rectangle(0, 68, 2, 64)]
  expect level.output[200 + 131] == 0 and steep.output[3 * 131 + 1] == 0
}

test "a refresh smooths a pixel's neighbor once that pixel is no longer protected" {
  var screen = Screen(pictures.one_step(8))
  screen.mask.protect(4, 2)
  _ = screen.refresh()
  expect screen.output[8..16] == [200, 200, 175, 125, 0, 25, 0, 0]

  screen.mask.unprotect_rectangle(4, 2, 50, 50)
  screen.record.mark(Rectangle(4, 2, 1, 1))
  expect screen.refresh() == [Rectangle(4, 1, 1, 1)]
  expect screen.output[8..16] == [200, 200, 175, 125, 75, 25, 0, 0]
}

test "a thin line's step is sharp again once half of it is redrawn in another color" {
  var screen = Screen(pictures.two_lines(224))
  _ = screen.refresh()
  screen.fill(Rectangle(8, 2, 8, 1), 0)
  expect screen.refresh() == [Rectangle(4, 1, 12, 2)]
  expect screen.output == pictures.two_lines(0).pixels
}

test "a refresh leaves alone the pixels between two distant marks" {
  var screen = Screen(Picture { width: 1920, height: 720, pixels: List.filled(1920 * 720, u32(0)) })
  expect screen.refresh() == [Rectangle(0, 0, 1920, 720)]
  screen.output[360 * 1920 + 960] = 7
  squares = [Rectangle(20, 20, 10, 10), Rectangle(1880, 680, 10, 10)]
  for square in squares { screen.fill(square, 200) }
  expect screen.refresh() == squares

  screen.drawn.pixels[360 * 1920 + 960] = 7
  expect screen.output == screen.drawn.pixels
}

test "a refresh lists nothing if nothing was redrawn, whatever was marked" {
  var screen = Screen(pictures.one_step(8))
  _ = screen.refresh()
  expect screen.refresh() == []
  screen.record.mark(Rectangle(-5, -5, 100, 100))
  expect screen.refresh() == []
  expect screen.output == screen.drawn.smoothed().pixels
}

test "a refresh clears the marks, and those outside the frame are ignored" {
  var screen = Screen(pictures.one_step(8))
  for _ in 0..2 {
    screen.record.mark(Rectangle(0, 0, 8, 3))
    _ = screen.refresh()
    screen.output[0] = 7
    screen.record.mark(Rectangle(8, 0, 5, 5))
    screen.record.mark(Rectangle(1, 1, 0, 1))
    screen.record.mark(Rectangle(Int.max_value(), Int.min_value(), 1 << 56, 1 << 56))
    expect screen.refresh() == [] and screen.output[0] == 7
  }
}

test "a refresh that's refused keeps the marks and the list" {
  var screen = Screen(pictures.one_step(8))
  for listed in [List<Rectangle>(), [Rectangle(0, 0, 8, 3)]] {
    (frame, before) = (copy screen.drawn.pixels, copy screen.output)
    edit smoother = screen.smoother
    edit output = screen.output
    edit record = screen.record
    expect smoother.refresh(frame, edit output[..23], edit record) fails :output_too_small
    expect smoother.refresh(frame[..23], edit output, edit record) fails :frame_too_small
    expect smoother.refresh(frame, edit output, edit record, Mask(8, 4)) fails :wrong_mask_size
    var other = each(Smoother(7, 3), Smoother(8, 2))
    expect other.refresh(frame, edit output, edit record) fails :wrong_record_size
    expect record.changes() == listed and output == before

    if listed == [] {
      expect screen.refresh() == [Rectangle(0, 0, 8, 3)]
      screen.fill(Rectangle(4, 1, 1, 1), 200)
    }
  }

  expect screen.refresh() == [Rectangle(2, 1, 5, 1)]
  expect screen.output[8..16] == [200, 200, 195, 160, 120, 66, 9, 0]
}

test "a record can't tell that it's been given another smoother or another output" {
  var screen = Screen(pictures.one_step(8))
  _ = screen.refresh()
  screen.output[0] = 7
  screen.smoother = Smoother(8, 3)
  expect screen.refresh() == [] and screen.output[0] == 7

  screen.output = List.filled(8 * 3, u32(9))
  expect screen.refresh() == [] and screen.output == List.filled(8 * 3, u32(9))
}

test "each of two outputs lists what changed since its own last refresh" {
  var a = Screen(pictures.one_step(8)), b = Screen(pictures.one_step(8))
  _ = (a.refresh(), b.refresh())
  pixel = Rectangle(4, 1, 1, 1)

  a.fill(pixel, 200)
  b.fill(pixel, 200)
  expect a.refresh() == [Rectangle(2, 1, 5, 1)]

  a.fill(pixel, 0)
  b.fill(pixel, 0)
  expect b.refresh() == []
  expect a.refresh() == [Rectangle(2, 1, 5, 1)]

  expected = pictures.one_step(8).with_rows(1, [200, 200, 175, 125, 75, 25, 0, 0]).pixels
  expect a.output == expected and b.output == expected
}

test "refreshing a frame with no pixels lists nothing, and costs nothing" {
  (width, height) = each((0, 0), (0, 1 << 56), (1 << 56, 0))
  var smoother = Smoother(width, height), record = Record(width, height), output = List<u32>()
  for _ in 0..2 {
    smoother.refresh([], edit output, edit record)
    expect record.changes() == []
    record.mark(Rectangle(0, 0, 1 << 56, 1 << 56))
  }
}

fn mark_the_changes(edit record: Record) {
  claim never allocates

  for i in 0..record.changes().size { record.mark(record.changes()[i]) }
}

test "a record's list can be read while new marks are made" {
  var screen = Screen(pictures.one_step(8))
  _ = screen.refresh()
  screen.drawn.pixels[12] = 200
  mark_the_changes(edit screen.record)
  expect screen.record.changes() == [Rectangle(0, 0, 8, 3)]
  expect screen.refresh() == [Rectangle(2, 1, 5, 1)]
}
