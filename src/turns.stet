// Tells stairs from corners, by how an edge turns.
//
// A slanted edge is drawn as treads that run along the lines, joined by risers that cross one line.
// A break across a line is a riser if the edge arrives at one of its ends and carries on in the
// same direction from the other:
//
//     ___                ___            ___             ___           ___
//        |___        ___|              |___|__             |         |___|
//                                          |__|            |
//     falling        rising        a thin line, falling   a corner    a dash
//
// A thin line doesn't step where there's a gap in it (gaps.stet).
//
// The comments describe rows, and the same code reads columns.
part proofs/turns

import ./bitmap { Bitmap }
import ./breaks { Breaks }
import ./gaps { Gaps, gap_layer }
import ./layers { Kind, Layer }
import ./model { Corner, Outline }
import ./tile {
  Axis, Patch, Tile, blank, each_row, either, has_pixel, is_blank, line_of, position_of,
  tile_height, tile_width,
}

// The treads and risers of one axis.
pub data Edges {
  straight: Bitmap,  // A tread passes the pixel's top left corner, and nothing joins it there.
  falling: Bitmap,   // The pixel's left side is a riser that goes in this direction.
  rising: Bitmap,
  outline: ProofOnly<Outline> = proof_only(Outline { width: 0, height: 0 }),
}

// Makes room for so many strips at a time.
internal fn Edges.new(width: Size, strips: Size) -> Edges {
  proved require 1 <= strips <= 256
  claim result.can_hold(width, strips)

  Edges {
    straight: Bitmap(width, strips),
    falling: Bitmap(width, strips),
    rising: Bitmap(width, strips),
  }
}

internal fn Edges.set_width(edit self, width: Size) {
  proved require @can_hold(width, 1)
  claim never panics
  claim terminates
  claim @straight.is_resized(old @straight, width)
    and @falling.is_resized(old @falling, width)
    and @rising.is_resized(old @rising, width)

  @straight.set_width(width)
  @falling.set_width(width)
  @rising.set_width(width)
}

// Stands in for `find` in a strip that has no breaks.
internal fn Edges.clear(edit self, strip: Int) {
  proved require @has_width(@outline.width), layers.is_empty(@outline, strip)
  claim never panics
  claim terminates
  claim @keeps_all_but(old self, strip)
  claim every axis: Axis { @holds(axis, strip, strip + 1) }

  @straight.clear(strip)
  @falling.clear(strip)
  @rising.clear(strip)
  prove every axis: Axis { @holds(axis, strip, strip + 1) } by {
    bitmap.blank_strip_has_layer(@straight, @layer(axis, :straight), strip)
    bitmap.blank_strip_has_layer(@falling, @layer(axis, :risers(:falling)), strip)
    bitmap.blank_strip_has_layer(@rising, @layer(axis, :risers(:rising)), strip)
  }
}

// Finds a strip's edges, from its breaks and gaps, and the breaks of the strip above. Rows need the
// strip below too.
internal simd fn Edges.find(edit self, breaks: Breaks, gaps: Gaps, axis: Axis, strip: Int) {
  proved require @outline == breaks.scene.seen(), is_near(strip)
  proved require @has_width(@outline.width), breaks.has_width(@outline.width)
  proved require breaks.holds(strip - 1, strip + 1 + Int(axis is :rows))
  proved require gaps.has_width(@outline.width),
    gaps.holds(@outline, strip, strip + 1 + Int(axis is :rows))
  claim never panics
  claim terminates
  claim @keeps_all_but(old self, strip) and @holds(axis, strip, strip + 1)

  match axis {
    :rows => @find_with(breaks.top, breaks.left, gaps, :rows, strip)
    :columns => @find_with(breaks.left, breaks.top, gaps, :columns, strip)
  }
}

inline fn Edges.find_with(
  edit self,
  along: Bitmap,
  across: Bitmap,
  gaps: Gaps,
  axis: Axis,
  strip: Int,
) {
  spec bottom = if axis is :rows { 2 * tile_height } else { tile_height }
  proved require is_near(strip), @has_width(@outline.width)
  proved require along.has_width(@outline.width), across.has_width(@outline.width)
  proved require along.holds(@layer(axis, :breaks), strip - 1, strip + bottom / tile_height)
  proved require across.holds(@layer(other(axis), :breaks), strip - 1, strip + bottom / tile_height)
  proved require gaps.has_width(@outline.width),
    gaps.holds(@outline, strip, strip + bottom / tile_height)
  claim never panics
  claim @keeps_all_but(old self, strip) and @holds(axis, strip, strip + 1)

  words = along.words()
  (along_strips, across_strips) = (along.around(strip, words), across.around(strip, words))
  (falling_gaps, rising_gaps) =
    (gaps.falling.around(strip, words), gaps.rising.around(strip, words))
  proof {
    bitmap.patch_has_layer(
      gaps.falling,
      gap_layer(@outline, :falling),
      falling_gaps,
      strip,
      0,
      bottom,
    )
    bitmap.patch_has_layer(gaps.rising, gap_layer(@outline, :rising), rising_gaps, strip, 0, bottom)
    bitmap.patch_has_layer(along, @layer(axis, :breaks), along_strips, strip, -tile_height, bottom)
    bitmap.patch_has_layer(
      across,
      @layer(other(axis), :breaks),
      across_strips,
      strip,
      -tile_height,
      bottom,
    )
  }

  fill_strip(
    along_strips,
    across_strips,
    falling_gaps,
    rising_gaps,
    axis,
    edit @straight.strip(strip)[..words],
    edit @falling.strip(strip)[..words],
    edit @rising.strip(strip)[..words],
    proof_only(@outline),
    strip,
  )
  proof {
    bitmap.strip_was_written(@straight, old @straight, strip)
    bitmap.strip_was_written(@falling, old @falling, strip)
    bitmap.strip_was_written(@rising, old @rising, strip)
    unfold @layer(axis, :straight).is_in_strip(@straight.tiles_of(strip), strip)
    unfold @layer(axis, :risers(:falling)).is_in_strip(@falling.tiles_of(strip), strip)
    unfold @layer(axis, :risers(:rising)).is_in_strip(@rising.tiles_of(strip), strip)
  }
}

inline fn fill_strip(
  along: Patch,
  across: Patch,
  falling_gaps: Patch,
  rising_gaps: Patch,
  axis: Axis,
  edit straight: [Tile],
  edit falling: [Tile],
  edit rising: [Tile],
  outline: ProofOnly<Outline>,
  strip: Int,
) {
  spec bottom = if axis is :rows { 2 * tile_height } else { tile_height }
  proved require along.spans(straight.size),
    across.spans(straight.size),
    straight.size == falling.size == rising.size
  proved require show_breaks(along, across, outline, axis, strip, 0, -tile_height, bottom)
  proved require falling_gaps.spans(straight.size), rising_gaps.spans(straight.size)
  proved require show_gaps(falling_gaps, rising_gaps, outline, strip, 0, bottom)
  claim never panics
  claim every word in 0..straight.size {
    are_edges(straight[word], falling[word], rising[word], outline, axis, strip, word)
  }

  for word in 0..straight.size {
    (lengthwise, crosswise) = (along.at(word), across.at(word))
    proof {
      layers.patch_moves(
        Layer { outline, axis, kind: :breaks },
        along,
        lengthwise,
        strip,
        word,
        -tile_height,
        bottom,
      )
    }

    if is_blank(either(lengthwise.center(), crosswise.center())) {
      proof blank_tile_has_no_edges(lengthwise, crosswise, outline, axis, strip, word, bottom)
      (straight[word], falling[word], rising[word]) = (blank, blank, blank)
      continue
    }

    straight[word] = turns(lengthwise, crosswise, axis, 0).straight
    (falls, rises) = steps(lengthwise, crosswise, axis)
    falling[word] = without_gaps(falls, falling_gaps.at(word), axis)
    rising[word] = without_gaps(rises, rising_gaps.at(word), axis)
    proof tile_has_edges(
      lengthwise,
      crosswise,
      falling_gaps.at(word),
      rising_gaps.at(word),
      straight[word],
      falling[word],
      rising[word],
      outline,
      axis,
      strip,
      word,
    )
  }
}

// Returns the pixels whose line has a tread that passes straight by on either side, or seems to
// step.
internal inline fn carries_on(along: Patch, across: Patch, axis: Axis) -> Tile {
  proved require along.spans(1), across.spans(1)
  claim every y in 0..tile_height {
    every x in 0..tile_width {
      has_pixel(result, x, y) == carries_on_in(along, across, axis, x, y)
    }
  }

  (falling, rising) = steps(along, across, axis)
  treads = either(turns(along, across, axis, 0).straight, turns(along, across, axis, 1).straight)
  either(treads, either(falling, rising))
}

// Drops the steps that have a gap at either end.
inline fn without_gaps(seeming: Tile, gaps: Patch, axis: Axis) -> Tile {
  proved require gaps.spans(1)
  claim every y in 0..tile_height {
    every x in 0..tile_width {
      has_pixel(result, x, y) == (has_pixel(seeming, x, y) and not has_gap_in(gaps, axis, x, y))
    }
  }

  (top, bottom) = (gaps.center(), gaps.look(axis, 1, 0))
  each_row(y => seeming[y] & ~(top[y] | bottom[y]))
}

// Returns the pixels whose left side seems to be a falling riser, and those where it seems to rise.
inline fn steps(along: Patch, across: Patch, axis: Axis) -> (Tile, Tile) {
  proved require along.spans(1), across.spans(1)
  claim every y in 0..tile_height {
    every x in 0..tile_width {
      has_pixel(result.0, x, y) == falls_in(along, across, axis, x, y)
    }
  }

  claim every y in 0..tile_height {
    every x in 0..tile_width {
      has_pixel(result.1, x, y) == rises_in(along, across, axis, x, y)
    }
  }

  (higher, top) = (turns(along, across, axis, -1), turns(along, across, axis, 0))
  (bottom, lower) = (turns(along, across, axis, 1), turns(along, across, axis, 2))

  // The two sides of a line that's one pixel thick touch at each step, so they appear to cross.
  // That counts only if both sides bend right away, which a checkerboard's and a rectangle's don't.
  falling = each_row(y => {
    (top.left_down[y] & (bottom.right_up[y] | (bottom.crossing[y] & lower.right_up[y])))
      | (higher.left_down[y] & top.crossing[y] & bottom.right_up[y])
  })

  rising = each_row(y => {
    (top.right_down[y] & (bottom.left_up[y] | (bottom.crossing[y] & lower.left_up[y])))
      | (higher.right_down[y] & top.crossing[y] & bottom.left_up[y])
  })

  (falling, rising)
}

// How the edges turn at the top left corners of a tile's pixels. The first four are bends, where
// only those two breaks meet. A point where three meet is in none of these, since it's where one
// shape passes behind another, and not a step of either.
type Turns {
  left_down: Tile,
  right_down: Tile,
  left_up: Tile,
  right_up: Tile,
  crossing: Tile,
  straight: Tile,
}

// Returns the turns that are some lines on from a tile's pixels.
inline fn turns(along: Patch, across: Patch, axis: Axis, line: Int) -> Turns {
  proved require along.spans(1), across.spans(1), -1 <= line <= 2
  claim every y in 0..tile_height {
    every x in 0..tile_width { result.has(x, y, corner_in(along, across, axis, x, y, line)) }
  }

  (left, right) = (along.look(axis, line, -1), along.look(axis, line, 0))
  (up, down) = (across.look(axis, line - 1, 0), across.look(axis, line, 0))
  Turns {
    left_down: each_row(y => left[y] & down[y] & ~(right[y] | up[y])),
    right_down: each_row(y => right[y] & down[y] & ~(left[y] | up[y])),
    left_up: each_row(y => left[y] & up[y] & ~(right[y] | down[y])),
    right_up: each_row(y => right[y] & up[y] & ~(left[y] | down[y])),
    crossing: each_row(y => left[y] & right[y] & up[y] & down[y]),
    straight: each_row(y => left[y] & right[y] & ~(up[y] | down[y])),
  }
}
