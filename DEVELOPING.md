# Working on the package
README.md is for its users, and says what's proved and what's tested. NOTES.md has the rules that a change has to keep.

## How it works
The frame is worked through in strips of 8 rows, and no more than the last 16 strips of each bitmap are kept. A bitmap is made of tiles of 64 by 8 pixels, so one vector operation answers a question about 512 of them. For a window, the tiles within 64 columns of it are taken as a narrower frame, called the crop, and no step sees the rest.

| File in src/ | Its part in a call |
|-|-|
| smoother.stet, refusals.stet | Take each call, and check its arguments. |
| in_place.stet, saved_row.stet | Smooth in place, holding a row's new colors until the next row has read the old ones. |
| windows.stet | Writes a window, a band or a whole frame to a separate buffer. |
| refresher.stet, changes.stet | Smooth a record's stale windows again, and find the box of what changed in each. |
| record.stet, rectangle.stet | Find the cells of 32 by 32 pixels that a mark could affect, and gather them into windows. |
| mask.stet, bit_grid.stet | Keep a bit for each protected pixel. A record keeps its stale cells in such a grid too. |
| blender.stet | Crops the frame, and runs the steps below in order, each far enough ahead of the next. |

| File in src/ | Its step |
|-|-|
| breaks.stet | Records the color breaks in packed bitmaps. |
| margin.stet | Chooses which tiles to scan above and below a band. |
| gaps.stet | Compares the pixels that touch at a corner, wherever a thin line seems to step. |
| turns.stet | Classifies the turns at both ends of each step, along the rows and down the columns. An edge that moves over by one pixel and carries on is a stair. |
| areas.stet | Tabulates how much of each pixel the implied line cuts off. |
| short_ramps.stet, spread.stet | Measure all of a tile's treads of up to 6 pixels at once, and look up their weights. |
| stairs.stet, sweep.stet, long_ramps.stet | Measure each longer tread with word scans, and look up its weights. |
| weights.stet | Gathers a strip's weights, and drops those that the mask rules out. |
| mixing.stet, color.stet | Mix a row's original colors, 16 pixels at a time. |

## Where the proofs are
| File | What it says |
|-|-|
| src/model.stet | What the result should be, a pixel at a time. A reader has to trust this file. |
| src/job.stet | What a call should leave in a buffer. The claims in src/smoother.stet are written in its terms. |
| proved.stet, proved_picture.stet, proved_redrawing.stet | The promises about the calls, about the picture and about redrawing. |
| src/scene.stet, src/layers.stet, src/proofs/ | What each step should hold, and why it does. |
| proofs/found/ | The proofs that took a long search. `stet prove` writes these, and they're committed. |

Keep the model, the other spec functions and tests/plain.tests apart from the code that they check, however alike they look. Otherwise one slip would change both.

`stet prove` takes about two minutes on four cores the first time, and some seconds after a small change.

## Where a test goes
| Place | What belongs there |
|-|-|
| src/NAME.tests | A test of one module's insides. |
| destair.tests | The first examples of the calls, their errors, and frames with no pixels. |
| tests/ | Any other test of the public calls, with a file for each subject. The helpers that they share are in pictures.tests, plain.tests, every_way.tests, screen.tests and separate_bands.stet. |
| test/ | A script, for what only a built program shows, such as real vector instructions, large frames and times. `stet test --scripts` runs each file that's directly in this folder. |
| tests/programs/ | A program that one of those scripts builds. It would be taken for a script if it were under test/. |
| bench/ | A program that only reports times, and is run by hand. Tests also use the frames that bench/cluster.stet and demo/dashboard.stet draw. |

A test's name should say what's expected without help from the test above it.

## Timing a change
    stet build bench/main.stet -o tmp/bench && tmp/bench
    stet build bench/drive.stet -o tmp/drive && tmp/drive
    stet build bench/refresh.stet -o tmp/refresh && tmp/refresh
    sh test/wide_frames.sh

The first times a dashboard, and frames that are nothing but edges. The next two time an instrument cluster, whole and by refreshes, and the last times windows and marks in very wide frames. Build with `--no-avx512` to time the code for AVX2.
