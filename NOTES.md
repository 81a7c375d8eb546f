# Notes

## Open questions about the spec
None.

## What must always hold
1. A pixel that I protected never changes, and its color doesn't spread.
2. A flat area never changes: a pixel that looks like its four neighbors stays as it is.
3. An upright rectangle keeps its square corners and straight sides, whatever is behind it, as long as it stands out from that by more than the threshold. No color crosses the sides of one of any size, whatever is in it or behind it, if none of its pixels looks like an outside pixel that it touches, even at a corner.
4. A slanted edge that's smoothed ends up closer to the line that I meant to draw.
5. Smoothing invents no color: each channel stays within those of the pixel and its four neighbors.
6. I get exactly the same picture in place or in a separate buffer, and a band or a window is exactly its part of that picture. That's so whether the smoother was made with its threshold or was given it later.
7. A call writes only the pixels that I asked for, and nothing outside my frame affects the result. A call that's refused changes nothing.
8. Smoothing in place never leaves my frame half smoothed, even if my handler fails.
9. If I use the same smoother, mark everything that I changed and leave the output alone, each refresh gives exactly the picture that smoothing the whole frame would. A new threshold needs no mark, since a refresh takes the whole frame as marked exactly when its threshold isn't that of its record's last refresh.
10. A refresh never writes the drawn frame. It neither writes nor lists a pixel that's more than 160 pixels, across or down, from every pixel that it takes as marked.
11. A display that's sent only the listed rectangles always shows the output. They don't overlap, and each has a changed pixel in its first and last row and column. One marked rectangle gives one at most. But a record's first refresh lists the whole frame as one rectangle, if it has any pixels.
12. The window that a redrawn rectangle could affect is inside the frame, holds every pixel whose result could change, and reaches at most 160 pixels beyond the rectangle.
13. Windows, marks, refreshes and changes to a mask never allocate. Nor does changing the threshold or asking for it, and those two never fail.

## Other rules that a user would notice
Of the picture:
- A line that's made of one-pixel stripes, such as a 1-pixel road with a 1-pixel casing, stays as jagged as it was drawn.
- The colors on a thin line's two sides needn't match.
- A rectangle of one color may be shaded, if its own neighboring pixels look alike. I may draw anything on it that stays 2 pixels in from its sides, and then only the pixels along those shapes' edges can change.
- Two bars of one color whose heights differ by one pixel are a stair, so the corner where they join is blended unless it's protected.
- All four channels are compared and blended as they're stored, with no gamma curve.
- A step is blended for half its length, and for at most 32 pixels on each side, so a line within about one degree of level keeps some flat stretches.
- A step is also blended no farther than the step next to it is long, so a rounded button's flat sides stay flat.
- A step that another shape's edge runs into is left as it is, so an edge over a busy texture is only partly smoothed. A higher threshold helps.
- Single dots, level or upright lines, and checkerboard dithering aren't stairs. But dithering that's only 2 pixels across is taken for a zigzag line, and a single pixel that sticks out of an edge is softened.
- A line that's much thinner than a pixel is drawn as separate dashes, and stays that way.
- The frame's border isn't an edge.

Of the calls:
- The parts of a rectangle that are outside the frame are ignored when it's protected, unprotected or marked, and when I ask what it could affect. If that leaves no pixels, it affects an empty window.
- The rest of the buffer, such as the padding between rows, may be read, and its colors are ignored.
- A frame with no pixels is accepted with any buffer, even if it has a stride, and takes no time or memory however long its other side is. If it has rows but no columns, its bands are still handed over, with no pixels.
- An empty range of rows is accepted with any output buffer. So is an empty window that's inside the frame or on its border. But its stride still can't be less than its width, and the frame and the mask still have to fit.
- A band's height has to be at least 1, and the last band may be shorter.
- An `Error` names one of the things that are wrong with a call.
- If my handler fails with the package's own `Error`, that isn't a refusal, and the frame is smoothed.

Of refreshing:
- A record lists nothing until its first refresh. A refresh that's refused doesn't count as the first, and doesn't use up a change of threshold.
- There can be any number of marks, and they may overlap. A refresh clears them.
- The list stays as it is until the next refresh. To make marks while I go through it, I loop over its indexes, since a `for` over the list itself would need a copy.
- A record fits any smoother of its width and height. It can't tell that it's been given another output buffer, or another smoother with the same threshold. One with a different threshold counts as a change of threshold.
- A list says what changed in its own output buffer. One display that's fed from two buffers in turn can be left with a pixel that changed and then changed back.
