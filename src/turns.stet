// Tells stairs from corners, by how an edge turns.
//
// A slanted edge is drawn as treads that run along the lines, joined by risers that cross one line.
// A break across a line is a riser if the edge arrives at one of its ends and carries on in the
// same direction from the other:
//
//     ___                ___            ___             ___           ___
//        |___        ___|              |___|__             |         |___|
//                                          |__|            |
//     falling        rising        a thin line, falling   a corner    a dash
//
// The comments describe rows, and the same code reads columns.
import ./bitmap { Bitmap }
import ./breaks { Breaks }
import ./tile { Axis, Patch, Tile, blank, each_row, either, is_blank }

// The treads and risers of one axis.
pub data Edges {
  straight: Bitmap,  // A tread passes the pixel's top left corner, and nothing joins it there.
  falling: Bitmap,   // The pixel's left side is a riser of this kind.
  rising: Bitmap,
}

// Makes room for so many strips at a time.
pub fn Edges.new(width: Size, strips: Size) -> Edges {
  Edges {
    straight: Bitmap(width, strips),
    falling: Bitmap(width, strips),
    rising: Bitmap(width, strips),
  }
}

pub fn Edges.clear(edit self, strip: Int) {
  @straight.strip(strip).fill(blank)
  @falling.strip(strip).fill(blank)
  @rising.strip(strip).fill(blank)
}

// Finds a strip's edges, from its breaks and those of the strip above. Rows need the one below too.
pub simd fn Edges.find(edit self, breaks: Breaks, axis: Axis, strip: Int) {
  match axis {
    :rows => @find_with(breaks.top, breaks.left, :rows, strip)
    :columns => @find_with(breaks.left, breaks.top, :columns, strip)
  }
}

inline fn Edges.find_with(edit self, along: Bitmap, across: Bitmap, axis: Axis, strip: Int) {
  words = along.words()
  (along_strips, across_strips) = (along.around(strip, words), across.around(strip, words))
  edit straight = @straight.strip(strip)[..words]
  edit falling = @falling.strip(strip)[..words]
  edit rising = @rising.strip(strip)[..words]
  for word in 0..words {
    (lengthwise, crosswise) = (along_strips.at(word), across_strips.at(word))
    if is_blank(either(lengthwise.center(), crosswise.center())) {
      (straight[word], falling[word], rising[word]) = (blank, blank, blank)
      continue
    }

    straight[word] = turns(lengthwise, crosswise, axis, 0).straight
    (falling[word], rising[word]) = risers(lengthwise, crosswise, axis)
  }
}

// Returns the pixels whose line has a tread that passes straight by on either side, or a riser.
pub inline fn carries_on(along: Patch, across: Patch, axis: Axis) -> Tile {
  (falling, rising) = risers(along, across, axis)
  treads = either(turns(along, across, axis, 0).straight, turns(along, across, axis, 1).straight)
  either(treads, either(falling, rising))
}

// Returns a tile's falling risers and its rising ones.
inline fn risers(along: Patch, across: Patch, axis: Axis) -> (Tile, Tile) {
  (higher, top) = (turns(along, across, axis, -1), turns(along, across, axis, 0))
  (bottom, lower) = (turns(along, across, axis, 1), turns(along, across, axis, 2))

  // The two sides of a line that's one pixel thick touch at each step, so they appear to cross.
  // That counts only if both sides bend right away, which a checkerboard's and a rectangle's don't.
  falling = each_row(y => {
    (top.left_down[y] & (bottom.right_up[y] | (bottom.crossing[y] & lower.right_up[y])))
      | (higher.left_down[y] & top.crossing[y] & bottom.right_up[y])
  })

  rising = each_row(y => {
    (top.right_down[y] & (bottom.left_up[y] | (bottom.crossing[y] & lower.left_up[y])))
      | (higher.right_down[y] & top.crossing[y] & bottom.left_up[y])
  })

  (falling, rising)
}

// How the edges turn at the top left corners of a tile's pixels. The first four are bends, where
// only those two breaks meet. A point where three meet is in none of these, since it's where one
// shape passes behind another, and not a step of either.
type Turns {
  left_down: Tile,
  right_down: Tile,
  left_up: Tile,
  right_up: Tile,
  crossing: Tile,
  straight: Tile,
}

// Returns the turns that are some lines on from a tile's pixels.
inline fn turns(along: Patch, across: Patch, axis: Axis, line: Int) -> Turns {
  (left, right) = (along.look(axis, line, -1), along.look(axis, line, 0))
  (up, down) = (across.look(axis, line - 1, 0), across.look(axis, line, 0))
  Turns {
    left_down: each_row(y => left[y] & down[y] & ~(right[y] | up[y])),
    right_down: each_row(y => right[y] & down[y] & ~(left[y] | up[y])),
    left_up: each_row(y => left[y] & up[y] & ~(right[y] | down[y])),
    right_up: each_row(y => right[y] & up[y] & ~(left[y] | down[y])),
    crossing: each_row(y => left[y] & right[y] & up[y] & down[y]),
    straight: each_row(y => left[y] & right[y] & ~(up[y] | down[y])),
  }
}
