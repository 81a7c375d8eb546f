# destair
Smooths the stair-step edges in a finished frame, for a renderer that can afford only one sample per pixel. Needles, roads and curves get the shades that the lines behind their steps imply. Upright corners stay sharp, and so does whatever you protect with a mask.

Add it to your program with `stet add PATH/TO/destair gfx/destair`.

```stet
import gfx/destair { Mask, Smoother }

fn main() {
  // A pixel is a u32 with four 8-bit channels, in any order.
  var frame: List<u32> = [
    0,   0,   0,   0,   0,   0,   0,   0,
    200, 200, 200, 200, 0,   0,   0,   0,
    200, 200, 200, 200, 200, 200, 200, 200,
  ]

  // Make these once, and use them for every frame.
  var smoother = Smoother(8, 3), text = Mask(8, 3)
  text.protect_rectangle(5, 0, 3, 2)

  smoother.smooth(edit frame, text)
  Console.print("{frame[8..16]}")  // [200, 200, 175, 125, 75, 0, 0, 0]
}
```

| Call | What it does |
|-|-|
| `Smoother(width, height, threshold: 16, stride: width)` | Allocates the working memory, which is about half a byte per pixel. Neighbors have an edge between them if a channel differs by more than `threshold`. `stride` counts pixels. |
| `smooth(edit frame, mask)` | Smooths a frame in place. |
| `smooth_in_bands(edit frame, band_height, (top, pixels) => …, mask)` | Does the same from the top down, and hands you each band as soon as it's final, such as to send it to a display. |
| `smooth_into(frame, edit output, mask)` | Writes the result to another buffer, with the same stride. |
| `smooth_band(frame, top, bottom, edit output, mask)` | Writes just the rows `top..bottom` of that result, to the start of `output`. Bands can be made in any order, or on several threads with a Smoother for each. Each call also scans 64 rows on either side. |
| `Mask(width, height)` | Has `protect(x, y)`, `protect_rectangle(x, y, width, height)`, `is_protected(x, y)` and `clear()`. |

The mask is always optional. A buffer that's too short, a mask of another size or a band outside the frame fails with a `destair.Error`.

Smooth a frame only once, and protect its text, since a letter's diagonal looks like any other stair. If your format has an unused channel, keep it the same in every pixel.

## Demo and speed
The demo draws a dashboard, and prints a picture of it before and after.

    stet build demo/main.stet -o tmp/demo && tmp/demo > tmp/dashboard.bmp
    stet build bench/main.stet -o tmp/bench && tmp/bench

On one core of a recent x86-64 server, that dashboard takes 0.2 ms at 800 by 480, 0.8 ms at 1920 by 1080 and 4 ms at 3840 by 2160. The time grows with the number of stairs. The slowest frame tried is all diagonal stripes, and takes about 45 ms at 1920 by 1080.

## How it works
| File in src/ | Its step |
|-|-|
| breaks.stet | Records the color breaks in packed bitmaps, and transposes them so that columns can be read like rows. |
| turns.stet | Classifies the turns at both ends of each step, 64 pixels at a time. An edge that moves over by one pixel and carries on is a stair. |
| stairs.stet | Measures the treads on both sides of a stair with word scans. |
| areas.stet | Looks up how much of each pixel the implied line cuts off. |
| sweep.stet, blender.stet | Gather a row's weights from both directions, and mix its original colors. |
| saved_row.stet | Holds a row's new colors until the next row has read the old ones. |

## What's proved, and what's tested
Proved:
- `smooth`, `smooth_into` and `smooth_band` never allocate. They're refused exactly when a buffer, the mask or the band doesn't fit, and then they change no pixel. `smooth_in_bands` refuses a frame or a mask that doesn't fit too, and changes no pixel.
- Mixing a pixel with four neighbors gives the rounded weighted mean of each channel, which is within the range of those five. Choosing the neighbors and their weights is only tested.

Tested, on generated frames:
- Protected pixels and flat areas never change, and a protected color doesn't spread.
- A solid upright rectangle of at least 2 by 2 pixels stays exactly as drawn, on any background that it has an edge with all around.
- All four calls give the same pixels, which are those of a slow, plain version (tests/plain.tests). The padding between rows is left alone.

On a fixed set of edges, lines and discs, tests also show that smoothing removes over half of the squared error against the shapes' true coverage, and usually over 70%.

Indexes and arithmetic that the compiler can't prove safe are checked at run time. It isn't proved that those checks never fail, or that every loop ends.
