# Notes

## Open questions about the spec
- **Should a line that's made of one-pixel stripes be smoothed?** A 1-pixel road with a 1-pixel casing, or a needle of two 1-pixel tones, stays as jagged as it was drawn. Its steps have the same breaks as a narrow band of dithering, which would be blurred if they counted as stairs.
- **Are two bars of one color, whose heights differ by one pixel, rectangles or a stair?** Here they're a stair unless they're protected, so the corner where they join is blurred. One shape with a slightly slanted top has the same pixels, and would stay jagged otherwise.
- **How large is a "large" rectangle?** Here, 2 by 2 pixels is enough. A straight line never rises by more than one pixel at a step, so any taller turn is taken as a corner.
- **May a protected pixel's color spread to its neighbors?** Here it may not, or a mask that fits the letters tightly would still leave a blur around them.
- **What is a pixel?** Here it's a u32 with four 8-bit channels, in any order. All four are compared and blended alike, as they're stored, with no gamma curve.

## What must always hold
1. A pixel that I protected never changes, and its color doesn't spread.
2. A flat area never changes: a pixel that looks like its four neighbors stays as it is.
3. An upright rectangle keeps its square corners and straight sides, whatever is behind it, as long as it stands out from that by more than the threshold.
4. I get exactly the same picture in place, in bands or in a separate buffer.
5. A slanted edge that's smoothed ends up closer to the line that I meant to draw.
6. Smoothing invents no color: each channel stays within those of the pixel and its four neighbors.
7. Nothing outside my frame is written or affects the result, and a call that's refused changes nothing.

## Other rules that a user would notice
- A step is blended for half its length, and for at most 32 pixels on each side, so a line within about one degree of level keeps some flat stretches.
- A step is also blended no farther than the step next to it is long, so a rounded button's flat sides stay flat.
- A step that another shape's edge runs into is left as it is, so an edge over a busy texture is only partly smoothed. A higher threshold helps.
- Single dots, level or upright lines, and checkerboard dithering aren't stairs. But dithering that's only 2 pixels across is taken for a zigzag line, and a single pixel that sticks out of an edge is softened.
- A line that's much thinner than a pixel is drawn as separate dashes, and stays that way.
- The frame's border isn't an edge.
- A mask only stops blending. The pixels under it still count when steps are found and measured.
- The parts of a protected rectangle that are outside the frame are ignored.
- The rest of the buffer, such as the padding between rows, may be read, and its colors are ignored.
- A frame with no pixels is accepted with any buffer, even if it has a stride, and takes no time or memory however long its other side is. If it has rows but no columns, its bands are still handed over, with no pixels.
- An empty range of rows is accepted with any output buffer.
