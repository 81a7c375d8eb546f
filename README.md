# destair
Smooths the stair-step edges in a finished frame, for a renderer that can afford only one sample per pixel. Needles, roads and curves get the shades that the lines behind their steps imply. Upright corners stay sharp, and so does whatever you protect with a mask.

Add it to your program with `stet add PATH/TO/destair gfx/destair`.

```stet
import gfx/destair { Mask, Smoother }

fn main() {
  // A pixel is a u32 with four 8-bit channels, in any order.
  var frame: List<u32> = [
    0,   0,   0,   0,   0,   0,   0,   0,
    200, 200, 200, 200, 0,   0,   0,   0,
    200, 200, 200, 200, 200, 200, 200, 200,
  ]

  // Make these once, and use them for every frame.
  var smoother = Smoother(8, 3), text = Mask(8, 3)
  text.protect_rectangle(5, 0, 3, 2)

  smoother.smooth(edit frame, text)
  Console.print("{frame[8..16]}")  // [200, 200, 175, 125, 75, 0, 0, 0]
}
```

| Call | What it does |
|-|-|
| `Smoother(width, height, threshold: 16, stride: width)` | Allocates the working memory, which is about 220 bytes for each column, however tall the frame is. Neighbors have an edge between them if a channel differs by more than `threshold`. `stride` counts pixels. |
| `set_threshold(threshold)`, `threshold()` | Change the threshold to any from 0 to 255, from the next call on, and return what it is now. Neither allocates or fails. |
| `smooth(edit frame, mask)` | Smooths a frame in place. |
| `smooth_in_bands(edit frame, band_height, (top, pixels) => …, mask)` | Does the same from the top down, and hands you each band as soon as it's final, such as to send it to a display. |
| `smooth_into(frame, edit output, mask)` | Writes the result to another buffer, with the same stride. |
| `smooth_band(frame, top, bottom, edit output, mask)` | Writes just the rows `top..bottom` of that result, to the start of `output`. Bands can be made in any order, or on several threads with a Smoother for each. Each call also scans about 8 rows on either side, and follows steep edges for up to 64. Bands are quickest when they start at a multiple of 8. |
| `smooth_window(frame, window, edit output, mask, stride: window.width)` | Writes just one `Rectangle(x, y, width, height)` of that result, to the start of `output`, which has its own stride. The pixels and the mask outside the window still count. |
| `affected_window(redrawn)` | Returns the Rectangle whose result could change if another is redrawn. It reaches 64 pixels farther on each side, within the frame. |
| `refresh(frame, edit output, edit record, mask)` | Brings `output`, which has the frame's stride, up to date with a record's marks, and clears them. |
| `Record(width, height)` | Has `mark(redrawn)` and `changes()`. It takes about a byte for every 32 pixels. |
| `Mask(width, height)` | Has `protect(x, y)`, `protect_rectangle(x, y, width, height)`, `unprotect_rectangle(x, y, width, height)`, `is_protected(x, y)` and `clear()`. |

The mask is always optional. A buffer that's too short, a stride below the width, a mask or record of another size, or a band or window outside the frame fails with a `destair.Error`.

Smooth a frame only once, and protect its text, since a letter's diagonal looks like any other stair. If your format has an unused channel, keep it the same in every pixel.

Colors with alpha have to be premultiplied, since all four channels are blended alike. Otherwise see-through colors get a dark fringe. Opaque white beside a transparent 0 gives pixels such as 0x60606060, which is a see-through white only if it's premultiplied.

If the closure that you give `smooth_in_bands` fails, it's given no more bands, and the call fails with its failure. But the whole frame is smoothed by then. So send the remaining rows yourself, from the top of the band that failed, and don't smooth the frame again.

Two pixels *look alike* if no channel differs by more than the threshold. A line that's one pixel thick only steps where its two pixels that touch at a corner look alike. The colors on its two sides needn't match. Pixels can't always say what you meant, so that rule has two limits:
- Shapes that look alike and touch at a corner are still taken for one line, and are blended there unless you protect them.
- A line that changes color right at a step keeps that step.

Dimmed colors need a lower threshold, which you can set between frames:

```stet
smoother.set_threshold(if is_night { 8 } else { destair.default_threshold })
Console.print("{smoother.threshold()}")  // 8 at night, and 16 by day
```

## Smoothing only what was redrawn
Keep the frame as you drew it, and an output buffer beside it. Mark what you redraw, refresh, and send the display the rectangles that the record lists.

```stet
import gfx/destair { Record, Rectangle, Smoother }

fn main() {
  var frame: List<u32> = [
    0,   0,   0,   0,   0,   0,   0,   0,
    200, 200, 200, 200, 0,   0,   0,   0,
    200, 200, 200, 200, 200, 200, 200, 200,
  ]

  // Make these once. A new record has the whole frame marked.
  var smoother = Smoother(8, 3), output = List.filled(8 * 3, u32(0)), record = Record(8, 3)
  smoother.refresh(frame, edit output, edit record)
  send(output, record)  // 8 by 3 at (0, 0), starting [0, 0, 0, 0, 0, 0, 0, 0]

  // Do this for each later frame.
  frame[1 * 8 + 4] = 200
  record.mark(Rectangle(4, 1, 1, 1))
  smoother.refresh(frame, edit output, edit record)
  send(output, record)  // 5 by 1 at (2, 1), starting [195, 160, 120, 66, 9]
}

// This stands in for your display.
fn send(output: [u32], record: Record) {
  for area in record.changes() {
    first_row = output[area.y * 8 + area.x..][..area.width]
    Console.print("{area.width} by {area.height} at ({area.x}, {area.y}), starting {first_row}")
  }
}
```

- Mark every rectangle where you changed the pixels or their protection, including the place that something moved from. Marks may overlap or leave the frame, and there can be any number of them.
- Use the same smoother each time, and don't write to the output yourself.
- A new threshold needs no mark. Each record's next refresh takes the whole frame as marked, and so takes about a whole frame's time. So don't follow every flicker of a light sensor, but wait until the light has really changed. Setting the same threshold again costs nothing.
- Each output buffer needs its own record. With two, make every mark in both. A list says what changed since that same buffer's last refresh, so it suits a display that has a copy of each.
- The list stays as it is until the next refresh. To make marks while you go through it, loop over `0..record.changes().size`, since a `for` over the list itself would need a copy.

## Demo and speed
The demo draws a dashboard, and prints a picture of it before and after.

    stet build demo/main.stet -o tmp/demo && tmp/demo > tmp/dashboard.bmp
    stet build bench/main.stet -o tmp/bench && tmp/bench
    stet build bench/drive.stet -o tmp/drive && tmp/drive

The last times a car's instrument cluster of 1920 by 720 pixels, half of which is a busy street map. These are for one frame and its mask, on one core of a recent x86-64 server, and vary by about a tenth from run to run:

| Call | With AVX-512 | With AVX2 |
|-|-|-|
| `smooth`, or `smooth_in_bands` of 48 rows | 0.6 ms | 1.1 ms |
| `smooth_into` | 0.8 ms | 1.3 ms |
| `smooth_band`, 48 rows at a time | 1.1 ms | 1.7 ms |

With AVX-512, the demo's simpler dashboard takes 0.1 ms at 800 by 480, 0.4 ms at 1920 by 1080 and 2.3 ms at 3840 by 2160. The time grows with the area that has stairs, and with the number of long ones. The slowest frame tried is all thin, steep lines with steps of 7 pixels, and takes 4.8 ms at 1920 by 720. The package starts no threads, since that would allocate.

    stet build bench/refresh.stet -o tmp/refresh && tmp/refresh

That times refreshes of the same cluster, including their marks. Each is beside the time for `smooth_into` of the same frames:

| What's marked | With AVX-512 | With AVX2 |
|-|-|-|
| Both needles' old and new boxes, over a still map | 0.15 of 0.66 ms (23%) | 0.24 of 1.2 ms (20%) |
| The same, with two output buffers in turn | 0.18 of 0.67 ms (27%) | 0.28 of 1.2 ms (23%) |
| Everything, with the map still | 0.71 of 0.64 ms (110%) | 1.3 of 1.2 ms (111%) |
| Everything, with the map turning | 0.84 of 0.73 ms (114%) | 1.3 of 1.2 ms (109%) |

Even a mark of one pixel has about 160 by 160 smoothed again. So about 30 scattered marks cost as much as the whole cluster. The worst scattering tried took 2.3 times the whole frame's time there, and 2.5 times at 3840 by 2160. If you have that many, mark the whole frame.

    stet build test/programs/wide_frames.stet -o tmp/wide && tmp/wide

A window's time doesn't grow with the frame's width, and nor does a mark's. With AVX-512, a window of 16 by 16 takes 2.5 microseconds whether the frame is 320 or 200,000 wide. At 200,000 by 5, a refresh of 1,000 scattered marks takes 0.6 ms, and one of the whole frame 0.45 ms. Each refresh also looks through its record once, which is one word for every 2,048 by 32 pixels.

## What's proved, and what's tested
### Proved
These hold for every frame, size, stride, threshold and mask, and whatever the Smoother was used for before.

Of the calls (src/smoother.stet):
- **They all give the same picture,** which is the one that src/model.stet defines. `smooth_band` gives exactly the rows that it's asked for, and `smooth_window` exactly the window.
- **Nothing else in a buffer changes or affects the result,** such as the padding between rows.
- **They never panic, and always end,** unless the closure that you give `smooth_in_bands` does otherwise.
- **A valid call is accepted.** One is refused exactly when a buffer, a stride, the mask, the record, the band or the window doesn't fit. It then changes no pixel, mark or list, and its `Error` names one of the things that are wrong.
- **`smooth_in_bands` hands over every band once,** in order, at the height that you asked for, and with its final pixels. If your closure fails, it isn't called again, and the call fails with that failure.
- **Smoothing in place leaves the frame wholly smoothed,** even if your closure fails, or else untouched if the call is refused.
- **After `set_threshold`, you get the picture of a smoother that was made with that threshold.** It never fails, keeps the size and stride, and changes nothing if the threshold is the same. `threshold()` returns the last one that was given, and no other call changes it.
- **These calls never allocate:** `set_threshold`, `threshold`, `smooth`, `smooth_into`, `smooth_band`, `smooth_window`, `affected_window`, `refresh`, `mark`, `changes`, `protect_rectangle` and `unprotect_rectangle`. The compiler checks this itself.

Of redrawing (src/smoother.stet, src/record.stet and proved_redrawing.stet):
- **Redrawing a rectangle changes no result outside its affected window,** as long as the threshold stays the same. That window is inside the frame, and reaches 64 pixels beyond the rectangle.
- **A refresh gives exactly the whole frame smoothed,** frame after frame, even if the threshold changes. You have to mark all that you redrew or whose protection you changed, keep each record with one output buffer and stride, and leave that output alone. A refresh can't tell if you don't.
- **The list holds every pixel that changed in that output,** so a display that's sent each of its lists keeps up with it. The rectangles don't overlap, and each has a changed pixel in its first and last row and column. A first refresh lists the whole frame instead.
- **A pixel that's more than 160 from every marked one is neither changed nor listed,** unless the threshold differs from that of the record's last refresh. A refresh clears the marks, and a mark leaves the list as it is.

Of that picture (proved.stet):
- **A protected pixel never changes, and its color isn't mixed into any other.** It still counts when steps are found and measured, so it can affect how the pixels near it are blended.
- **A flat area never changes.** That's any pixel that looks like each of its four neighbors.
- **No color is invented.** Each channel stays within those of the pixel and its neighbors that aren't protected.
- **No color crosses the sides of an upright rectangle that stands out,** such as a see-through panel, a map or a level line. It can be of any size, with anything in it or behind it. None of its pixels may look like an outside pixel that it touches, even at a corner.
- **An upright rectangle of one color stays exactly as drawn,** and its color doesn't spread. It has to be at least 2 by 2 pixels, and look unlike every pixel that touches its sides. It may be shaded, if its own neighboring pixels look alike. You may draw anything on it that stays 2 pixels in from its sides, and then only the pixels along those shapes' edges can change.
- **The pixel at a square corner never changes,** in any shape, such as bars that join or a panel that's partly hidden. Both of the corner's sides have to be at least 2 pixels long. The pixels next to it may still change.

Of the parts:
- Mixing gives the rounded weighted mean of each channel, and none of its sums overflows (src/color.stet).
- A mask protects exactly the pixels in the frame that it was asked to, and hasn't since been asked to unprotect or clear. Its methods never panic (src/mask.stet).
- Making a Smoother, a Mask or a Record of up to 16 million pixels each way never panics, though it may run out of memory. A size that's too large for any memory may panic.

### Where the proofs stop
- They don't say that the picture looks good. That a slanted edge is smoothed, and gets closer to its line, is only tested. So is which shapes count as stairs.
- They don't cover a rectangle that has several colors along its sides, if one of those pixels looks like an outside one that it touches. Its side can be blurred there.
- A negative width, height or stride isn't refused with an `Error`. It panics in your own code, before the call starts.
- `smooth_in_bands` is proved for the closures that the package itself gives it, and not for every closure. The order of its bands, and what a failure leaves, are proved for a new Smoother with a mask, and for two closures in proved.stet. One follows the bands' order, and the other fails at any band you like. Nothing is promised of the frame if your closure panics.
- No proof is about time. That windows and marks are no slower on wide frames is only tested.
- That one marked rectangle gives one listed rectangle at most is only tested.
- The proofs are about the source, and trust the compiler and std. The vector instructions that it becomes are only tested, on the processor that runs the tests, with and without AVX-512 (test/vectors.sh).
- Many checks of indexes and sums are still compiled in, and `stet add` counts them as unproved guards. It's proved that none can fail in a smoother's, a record's or a mask's methods. But `must not panic` goes by those guards, so a file with that line can't call the package. Put `claim never panics` on your own function instead, or use `must only panic explicitly`.

### Tested
- On generated frames, the calls for whole frames, bands and windows give the pixels of a slow, plain version that shares no code with the package or the model (tests/plain.tests). Parts of the instrument cluster are compared with it too, and the promises above are also tested directly.
- On a fixed set of edges, lines and discs, smoothing removes over half of the squared error against the shapes' true coverage, and usually over 70%. On generated edges and lines that are at least a pixel thick, at any offset and any angle from 3 to 45 degrees, it removes over a quarter.
- Every rule of a refresh is checked on generated redrawings (tests/redrawing.tests), and two outputs and their displays follow the cluster's needles for 30 frames (test/needles.stet). Both are also run with a threshold that keeps changing.
- Generated windows and marks take at most three times as long in a frame 200,000 wide as in a narrow one (test/wide_frames.sh).
- Several threads can make the bands of one frame at once, and 4K frames come out the same in place, in a separate buffer, in bands, in windows and by a refresh.
- A program that imports the package can prove that its own calls of `smooth`, `set_threshold`, `mark` and `refresh` never panic (test/importer.sh). One that makes no such claim has nothing to prove.

`stet prove` takes about a minute on four cores the first time, and a few seconds after a small change.
