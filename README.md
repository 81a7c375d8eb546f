# destair
This package smooths the stair-step edges in a finished frame. It's for a software renderer that can afford only one sample per pixel, such as a dashboard's. Needles, roads and curves get the shades that the lines behind their steps imply. Upright corners stay sharp, and so does whatever you protect with a mask.

Add it to your program with `stet add PATH/TO/destair gfx/destair`. To see a dashboard before and after, run this in the package's folder:

    stet build demo/main.stet -o tmp/demo && tmp/demo > tmp/dashboard.bmp

## Smoothing a frame
A frame is a buffer of rows, and a pixel is a `u32` with four 8-bit channels in any order. Draw the frame, protect its text, and then smooth it once.

```stet
import gfx/destair { Mask, Smoother }

fn main() {
  var frame: List<u32> = [
    0,   0,   0,   0,   0,   0,   0,   0,
    200, 200, 200, 200, 0,   0,   0,   0,
    200, 200, 200, 200, 200, 200, 200, 200,
  ]

  // Make these once, and use them for every frame.
  var smoother = Smoother(8, 3), text = Mask(8, 3)
  text.protect_rectangle(5, 0, 3, 2)

  smoother.smooth(edit frame, text)
  Console.print("{frame[8..16]}")  // Prints [200, 200, 175, 125, 75, 0, 0, 0]
}
```

There are other ways to get the same picture. The mask is optional in all of them.

| Call | What it does |
|-|-|
| `smooth_into(frame, edit output, mask)` | Writes the result to another buffer. |
| `smooth_in_bands(edit frame, band_height, handler, mask)` | Smooths in place from the top down. It calls `handler(top, pixels)` with each band as soon as that's final. |
| `smooth_band(frame, top, bottom, edit output, mask)` | Writes just those rows to the start of `output`. Several threads can do this at once, with a Smoother for each. |
| `smooth_window(frame, window, edit output, mask)` | Writes just one `Rectangle(x, y, width, height)` to the start of `output`. |

If your rows have padding, give the Smoother their `stride` in pixels. An output has that stride too, except for a window's, which can be given its own. A call fails with a `destair.Error`, and changes nothing, if a buffer, a stride, a mask, a record, a band or a window doesn't fit.

## Refreshing only what was redrawn
Keep the frame as you drew it, and an output buffer beside it. Mark what you redraw in a record, and refresh the output. Then send the display the rectangles that the record lists.

```stet
import gfx/destair { Record, Rectangle, Smoother }

fn main() {
  var frame: List<u32> = [
    0,   0,   0,   0,   0,   0,   0,   0,
    200, 200, 200, 200, 0,   0,   0,   0,
    200, 200, 200, 200, 200, 200, 200, 200,
  ]

  // Make these once. The first refresh writes and lists the whole frame.
  var smoother = Smoother(8, 3), output = List.filled(8 * 3, u32(0)), record = Record(8, 3)
  smoother.refresh(frame, edit output, edit record)
  send(output, record)  // Prints 8 by 3 at (0, 0), starting [0, 0, 0, 0, 0, 0, 0, 0]

  // Do this for each later frame.
  frame[1 * 8 + 4] = 200
  record.mark(Rectangle(4, 1, 1, 1))
  smoother.refresh(frame, edit output, edit record)
  send(output, record)  // Prints 5 by 1 at (2, 1), starting [195, 160, 120, 66, 9]
}

// This stands in for your display.
fn send(output: [u32], record: Record) {
  for area in record.changes() {
    first_row = output[area.y * 8 + area.x..][..area.width]
    Console.print("{area.width} by {area.height} at ({area.x}, {area.y}), starting {first_row}")
  }
}
```

Mark every rectangle where you changed the pixels or their protection, including the place that something moved from. Use the same smoother each time, and don't write to the output yourself. If you have two output buffers, give each its own record, and make every mark in both. If you use a mask, pass it as the last argument of `refresh`.

If you'd rather do this yourself, `smoother.affected_window(redrawn)` returns the window to smooth again.

## Choosing the threshold
Two pixels *look alike* if no channel differs by more than the threshold. Otherwise, if they're neighbors, there's an edge between them. The threshold is 16 unless you choose another from 0 to 255. Dimmed colors need a lower one, which you can set between frames.

```stet
import gfx/destair { Smoother }

fn follow_light(edit smoother: Smoother, is_night: Bool) {
  smoother.set_threshold(if is_night { 8 } else { destair.default_threshold })
}

fn main() {
  var smoother = Smoother(8, 3)
  follow_light(edit smoother, is_night: true)
  Console.print("{smoother.threshold()}")  // Prints 8
}
```

## Limits and advice
- **Protect your text,** since a letter's diagonal looks like any other stair. A mask has `protect`, `protect_rectangle`, `unprotect_rectangle`, `is_protected` and `clear`. It only stops blending, so the pixels under it still count when steps are measured.
- **Thin lines have two limits.** A line that's one pixel thick steps only where its two pixels that touch at a corner look alike. So a line that changes color right at a step keeps that step. And shapes that look alike and touch at a corner are blended there as one line, unless you protect them.
- **Premultiply your alpha,** since all four channels are blended alike. Otherwise see-through colors get a dark fringe. If your format has an unused channel, keep it the same in every pixel.
- **If your band handler fails, don't smooth the frame again.** The handler gets no more bands and the call fails with its failure, but the whole frame is smoothed by then. Send the remaining rows yourself, from the top of the band that failed.
- **Don't follow every flicker of a light sensor.** A new threshold needs no mark, but it makes each record's next refresh take a whole frame's time. So wait until the light has really changed. Setting the same threshold again costs nothing.

## Speed
These times are for a car's instrument cluster of 1920 by 720 pixels, half of which is a busy street map. They're from one core of a recent x86-64 server.

| Job | With AVX-512 | With AVX2 |
|-|-|-|
| Smoothing in place | 0.6 ms | 1.1 ms |
| Smoothing into another buffer | 0.8 ms | 1.3 ms |
| Making separate bands of 48 rows | 1.1 ms | 1.7 ms |
| Refreshing after both needles have moved | 0.15 ms | 0.24 ms |

The time grows with the area that has stairs, and the slowest frame of this size that was tried takes 4.8 ms with AVX-512. Even a mark of one pixel has about 160 by 160 pixels smoothed again, so if you have more than about 30 scattered marks, mark the whole frame instead. Very small bands and windows are slow too, since each looks at its surroundings.

A smoother takes about 220 bytes for each column, and a record takes about a byte for every 32 pixels. The package starts no threads.

## What's proved, and what's only tested
### Proved
These hold for every frame, size, stride, threshold and mask.

- **Every call gives the same picture,** which is the one that src/model.stet defines for the threshold that was last set. Nothing else in a buffer changes or affects the result.
- **A call is refused exactly when something doesn't fit,** and then it changes no pixel, mark or list.
- **Smoothing, marking and refreshing never panic, and always end.** Apart from `smooth_in_bands`, whose handler may allocate, they're also proved never to allocate.
- **Each band is handed over once, in order, with its final pixels.** If the handler fails, it isn't called again, and the frame is still wholly smoothed.
- **A refresh gives exactly the whole frame smoothed,** if you mark your changes, keep each record with one output, and leave that output alone. Its list holds every pixel that changed, in rectangles that don't overlap.
- **Redrawing only has a local effect.** No result changes outside the affected window, which reaches 64 pixels beyond what you redrew. After the first refresh, one with the same threshold neither changes nor lists a pixel that's more than 160 from every mark.
- **A mask protects exactly the pixels that you asked for.** A protected pixel never changes, and its color isn't mixed into any other.
- **A flat area never changes, and no color is invented.** A pixel that looks like its four neighbors stays as it is, and any other stays within their range and its own in each channel.
- **An upright rectangle of one color stays as it's drawn, and doesn't spread.** It has to be at least 2 by 2 pixels, and look unlike every pixel along its sides.
- **No color crosses the sides of any upright rectangle that stands out,** such as a see-through panel or a level line. None of its pixels may look like an outside pixel that it touches, even at a corner.
- **The pixel at a square corner never changes,** in any shape, if both of the corner's sides are at least 2 pixels long.

The proofs stop short in these places:
- They don't cover a rectangle with several colors along its sides, if one of those pixels looks like an outside one that it touches. Its side can be blurred there.
- `smooth_in_bands` is proved for the handlers that the package itself gives it. The order of its bands and what a failure leaves are proved for a new smoother with a mask, and one of those handlers fails at any band. Nothing is promised if your handler panics.
- A negative size or stride panics before the call starts, and a size that's too large for any memory may panic too.
- Some checks of indexes are still compiled in, so a file with `must not panic` can't call the package. Put `claim never panics` on your own function instead.

### Only tested
- **Slanted edges get closer to their lines.** On a fixed set of edges, lines and discs, smoothing removes over half of the squared error, and usually over 70%. On generated edges and lines from 3 to 45 degrees, it removes over a quarter.
- **The model picks the right shapes as stairs.** The results match drawn examples, and a slow, plain version that shares no code with the package or the model.
- **One marked rectangle gives one listed rectangle at most.**
- **The built code does what the source says.** The proofs trust the compiler, so the results are also compared with and without AVX-512, on 4K frames and on several threads.
- **Windows and marks are about as quick in a very wide frame as in a narrow one.** No proof is about time.

DEVELOPING.md explains how the package works, and how to test and time it.
