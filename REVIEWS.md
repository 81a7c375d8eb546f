# Reviews

## 2027-01-09, of 8bd5637
One small bug was found.

### Bug: a see-through panel's straight side is blurred where a 1-pixel road passes behind it
**Input.** This 16 by 8 frame, with the default threshold and no mask. The ground is 120 and the road is 240. The panel (2, 3, 12, 4) dims what's behind it to a quarter, so all around it differs from the pixels outside by at least 60.

    120 120 120 120 120 120 120 120 120 120 120 120 120 120 120 120   rows 0 and 1
    240 240 240 240 240 240 240 240 120 120 120 120 120 120 120 120   row 2
    120 120  30  30  30  30  30  30  60  60  60  60  60  60 240 240   row 3
    120 120  30  30  30  30  30  30  30  30  30  30  30  30 120 120   rows 4 to 6
    120 120 120 120 120 120 120 120 120 120 120 120 120 120 120 120   row 7

**Right answer.** No color crosses the panel's top side, so its pixels stay within 30 to 60, and row 2 stays within 120 to 240. Rule 3 of NOTES.md says that an upright rectangle keeps its "straight sides, whatever is behind it, as long as it stands out from that by more than the threshold".

**What it did.** `smooth_into` put a bright notch in the panel, and a dark one above it:

    240 240 240 240 233 218 203 188  95 105 115 120 120 120 120 120   row 2
    120 120  30  30  30  47  83 118  47  53  58  60  60  60 240 240   row 3

With a road whose steps are 64 pixels long, 64 pixels of the side are blurred, and the panel reaches 133, which is brighter than the ground. With such a panel at (600, 500, 720, 160) over the benchmark's cluster, color crossed its sides in all 30 frames, at about 60 pixels in each. No claim is false, since the one on rectangles needs a rim of one color. If rule 3 was only meant for those, then it's the rule that says too much.

### For the owner to decide
These are gaps that README.md or NOTES.md names, and that could hurt.
- **A flickering light sensor undoes the saving of a refresh.** With one small mark on a 1920 by 720 frame, a refresh took 0.04 ms. With the threshold going between 15 and 16, each took 1.0 ms, though the picture was the same. This is the open question in NOTES.md.
- **A record that's given the wrong output buffer says nothing.** After a first refresh into one buffer, a refresh into another succeeded, wrote nothing and listed nothing.
- **A night threshold can leave a bright road jagged.** Along an edge over a grain of 0 to 12, a threshold of 16 blended 195 of the road's pixels, and one of 8 blended 88.
- **Alpha that isn't premultiplied gets a dark fringe.** White over a transparent 0 gave 0x60606060, which is a see-through gray. README.md doesn't ask for premultiplied colors.
- **Scattered marks are slow on very wide frames.** About 1,000 took 0.2 s at 200,000 by 5, and 46 s at 16,777,216 by 2, where the whole frame takes under 0.6 s. Marks as far apart took only 1.6 times the whole frame at 1920 by 720, and 2.6 times at 7680 by 4320.

### Tried, with nothing wrong
- 32,000 generated frames of up to 420 by 420, half with AVX-512 and half without, against tests/plain.tests. Each was redrawn three times, with changing masks and thresholds, and went through every call and a display that got only the listed rectangles.
- About 4,000 edges and lines at any angle, from half a pixel thick and with or without a casing, and 1,400 small discs, against their true coverage. None got worse.
- Outlined, beveled and steeply shaded rectangles over 20,000 busy backgrounds each. Their corners and sides stayed sharp. Ordered dithering changed only at the border of a patch.
- The largest and smallest Ints as positions and band heights, empty frames with a side of 2^56, frames of 33 million pixels, and a `finished` that fails.
- The README's examples, demo and sizes of memory, the cluster's benchmarks, and a new program that adds the package and claims that its whole frame loop never allocates.

## 2027-01-09, of 8eec7f7
This looked where the review above didn't, and found one more small bug. The code hasn't changed since that review, so its bug and its questions are still open.

### Bug: two level lines of different colors are smeared where their ends touch at a corner
**Input.** This 16 by 4 frame, with the default threshold and no mask. It has a light line and a dark one on a gray ground, and nothing in it is slanted.

    120 120 120 120 120 120 120 120 120 120 120 120 120 120 120 120
    240 240 240 240 240 240 240 240 120 120 120 120 120 120 120 120
    120 120 120 120 120 120 120 120   0   0   0   0   0   0   0   0
    120 120 120 120 120 120 120 120 120 120 120 120 120 120 120 120

**Right answer.** The frame stays as it is. NOTES.md says that "level or upright lines" aren't stairs. Two lines of one color would be a step of a slanted line, but these differ from each other by more than from the ground. The same shapes 2 pixels thick are left alone.

**What it did.** `smooth` faded half of each line, and put a ghost of it in the other's row:

    240 240 240 240 233 218 203 188  68  83  98 113 120 120 120 120   row 1
    120 120 120 120 128 143 158 173  53  38  23   8   0   0   0   0   row 2

With a red line and a green one of 100 pixels each, 128 pixels changed, and both ends fell to half their brightness. Upright lines do the same. It also happens where a line's end touches a thin road or a road's casing. Of 16,686 level magenta lines, 80 by 1, that were drawn over the benchmark's map and clear of its labels, 452 changed. Most lost just one pixel's color, but the one at (505, 260) in `cluster.draw(23.0 / 30.0)` had 18 blurred. No claim is false, since none covers a line that's 1 pixel thick. If such a pair is meant to count as one line that changes color, then it's NOTES.md that says too much.

### For the owner to decide
These are gaps that README.md names, and that could hurt.
- **A frame can't be finished after a band's closure fails.** With a display that was busy at row 336 of the cluster, calling `smooth_in_bands` again succeeded, but smoothed the top half twice. About 19,000 pixels were wrong, by up to 93. Making the rest with `smooth_band` left 256 wrong. To get the right picture, the caller has to draw the frame again, or retry inside the closure.
- **Very small bands and windows are slow.** The cluster took 1.6 ms whole, 23 ms in separate bands of one row, and 83 ms in windows of 16 by 16. That matters for a display that's fed by scanlines or small tiles.

### Tried, with nothing wrong
- 7,600 scenes of 19 kinds against their true coverage, including outlined shapes, parallel and crossing roads, hatching, dashes, tapered needles, arrows, rings, bends, waves and soft edges. None had over 2% more error than it was drawn with.
- 3,000 frames that were mirrored, transposed and had their channels rotated. Each result changed in just the same way.
- 6,000 frames through a C caller, with and without AVX-512, whose padding and drawn frame were in read-only memory and whose buffers ended at pages that can't be read. Nothing was written or read where it shouldn't be. The proofs only say that the padding ends up unchanged.
- A release of an importing program under `must only panic explicitly`, which claims that bands, windows and a mask's methods never panic or allocate. A band's closure that writes to a pipe, or that fails with the package's own `Error`.
- The tests as Wasm, which all pass, and as JavaScript, where one ran out of time and none failed. tests/checksums.stet prints the same with `--min`, and under valgrind, which reports nothing. It builds for ARM and RISC-V, but wasn't run there.
- Times for a portrait frame, for a mark on every pixel, and for 400 patterns of stripes and noise. The slowest pattern took about 6.5 times as long as the cluster, which is near what README.md gives.
