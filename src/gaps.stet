// Finds the gaps in what look like thin lines.
//
// Four breaks cross where a line that's one pixel thick steps, and its two pixels touch at that
// corner. The breaks are just the same where two different shapes touch, so those pixels are
// compared too. If they don't look alike, there's a gap between them, and no step.
part proofs/gaps

import ./bitmap { Bitmap }
import ./breaks { Breaks, compare }
import ./color { group_at, group_size }
import ./direction { Direction }
import ./layers { Layer }
import ./layout { Layout, copy_available }
import ./model { Outline, Picture, differ }
import ./scene { Scene }
import ./tile {
  Patch, Tile, blank, both, each_position, each_row, group_in, groups_in, groups_per_tile,
  groups_per_word, has_pixel, is_blank, nothing_done, tile_height, tile_width,
}
import ./turns

// A bit is set if there's a gap at its pixel's top left corner, outside a checkerboard.
pub data Gaps {
  falling: Bitmap,  // It's between the pixels at that corner's top left and bottom right.
  rising: Bitmap,   // It's between the other two.
}

// Makes room for so many strips at a time.
internal fn Gaps.new(width: Size, strips: Size) -> Gaps {
  proved require 1 <= strips <= 256
  claim result.can_hold(width, strips)

  Gaps { falling: Bitmap(width, strips), rising: Bitmap(width, strips) }
}

internal fn Gaps.set_width(edit self, width: Size) {
  proved require @can_hold(width, 1)
  claim never panics
  claim terminates
  claim @falling.is_resized(old @falling, width) and @rising.is_resized(old @rising, width)

  @falling.set_width(width)
  @rising.set_width(width)
}

// Stands in for `find` in a strip that has no breaks.
internal fn Gaps.clear(edit self, strip: Int, outline: ProofOnly<Outline>) {
  proved require @has_width(outline.width), layers.is_empty(outline, strip)
  claim never panics
  claim terminates
  claim @keeps_all_but(old self, strip) and @holds(outline, strip, strip + 1)

  @falling.clear(strip)
  @rising.clear(strip)
  proof {
    bitmap.blank_strip_has_layer(@falling, gap_layer(outline, :falling), strip)
    bitmap.blank_strip_has_layer(@rising, gap_layer(outline, :rising), strip)
  }
}

// Finds a strip's gaps, from its breaks and those of the strip above.
internal simd fn Gaps.find(edit self, breaks: Breaks, pixels: [u32], layout: Layout, strip: Size) {
  spec outline = breaks.scene.seen()
  proved require breaks.can_scan(pixels, layout, strip), breaks.holds(strip - 1, strip + 1)
  proved require @has_width(layout.width)
  claim never panics
  claim terminates
  claim @keeps_all_but(old self, strip) and @holds(outline, strip, strip + 1)

  words = breaks.top.words()
  (tops, lefts) = (breaks.top.around(strip, words), breaks.left.around(strip, words))
  proof {
    bitmap.patch_has_layer(
      breaks.top,
      Layer { outline, axis: :rows, kind: :breaks },
      tops,
      strip,
      -2,
      tile_height,
    )
    bitmap.patch_has_layer(
      breaks.left,
      Layer { outline, axis: :columns, kind: :breaks },
      lefts,
      strip,
      -2,
      tile_height,
    )
  }

  fill_strip(
    tops,
    lefts,
    pixels,
    layout,
    breaks.threshold,
    strip,
    edit @falling.strip(strip)[..words],
    edit @rising.strip(strip)[..words],
    breaks.scene,
  )

  // Only this strip of each bitmap has changed, and it's right.
  proof {
    bitmap.strip_was_written(@falling, old @falling, strip)
    bitmap.strip_was_written(@rising, old @rising, strip)
    unfold gap_layer(outline, :falling).is_in_strip(@falling.tiles_of(strip), strip)
    unfold gap_layer(outline, :rising).is_in_strip(@rising.tiles_of(strip), strip)
  }
}

inline fn fill_strip(
  tops: Patch,
  lefts: Patch,
  pixels: [u32],
  layout: Layout,
  threshold: u8,
  strip: Size,
  edit falling: [Tile],
  edit rising: [Tile],
  scene: ProofOnly<Scene>,
) {
  proved require tops.spans(falling.size),
    lefts.spans(falling.size),
    falling.size == rising.size == scene.words()
  proved require turns.show_breaks(tops, lefts, scene.seen(), :rows, strip, 0, -2, tile_height)
  proved require layout.shows(pixels, scene.picture, tile_height * strip - 1),
    tile_height * strip < layout.height,
    threshold == scene.threshold
  claim never panics
  claim every word in 0..falling.size {
    are_gaps(falling[word], rising[word], scene.seen(), strip, word)
  }

  for word in 0..falling.size {
    corners = crossings(tops.at(word), lefts.at(word))
    proof crossings_are_right(corners, tops, lefts, scene.seen(), strip, word)
    (falling[word], rising[word]) = compare_at(
      corners,
      pixels,
      layout,
      threshold,
      tile_width * word,
      tile_height * strip,
      proof_only(scene.picture),
    )
    proof tile_has_gaps(falling[word], rising[word], corners, scene, strip, word)
  }
}

// Returns the pixels that have four breaks at their top left corner. It leaves out those inside a
// checkerboard, where no line steps, so that dithering isn't all read twice.
inline fn crossings(tops: Patch, lefts: Patch) -> Tile {
  proved require tops.spans(1), lefts.spans(1)
  claim are_crossings(result, tops, lefts)

  level = both(tops.center(), tops.offset_by(-1, 0))
  upright = both(lefts.center(), lefts.offset_by(0, -1))
  checkered = both(tops.offset_by(-2, 0), lefts.offset_by(0, -2))
  each_row(y => level[y] & upright[y] & ~checkered[y])
}

// Returns those of a tile's corners whose falling pair of pixels differs, and those whose rising
// pair does. The tile starts at (left, top). Only the groups that have such a corner are read.
inline fn compare_at(
  corners: Tile,
  pixels: [u32],
  layout: Layout,
  threshold: u8,
  left: Size,
  top: Size,
  picture: ProofOnly<Picture>,
) -> (Tile, Tile) {
  proved require layout.shows(pixels, picture, top - 1), are_inside(corners, picture, left, top)
  claim never panics
  claim are_unlike(result.0, corners, picture, threshold, :falling, left, top)
  claim are_unlike(result.1, corners, picture, threshold, :rising, left, top)

  if is_blank(corners) { return (blank, blank) }

  groups = groups_in(corners)
  var falling = [u16(0); groups_per_tile], rising = [u16(0); groups_per_tile], done = nothing_done()
  each_position(groups, edit done, index => {
    invariant every k in 0..groups_per_tile {
      if k < done and has_bit(groups, k) {
        is_group(
          (falling[k], rising[k]),
          picture,
          threshold,
          left + group_size * (k % 4),
          top + k / 4,
        )
      }
    }

    (x, y) = (left + group_size * (index % groups_per_word), top + index / groups_per_word)

    // The group's row and the one above are both in the buffer.
    proof {
      group_is_inside(corners, picture, left, top, index)
      unfold layout.shows_row(pixels, picture, y - 1)
      unfold layout.shows_row(pixels, picture, y)
    }

    (falling[index], rising[index]) = compare_group(pixels, layout, threshold, x, y, picture)
  })

  found = (both(tile_of(falling), corners), both(tile_of(rising), corners))
  proof groups_are_compared(found, falling, rising, corners, picture, threshold, left, top)
  found
}

// Joins the bits of a tile's groups.
inline fn tile_of(groups: [u16; groups_per_tile]) -> Tile {
  claim every y in 0..tile_height {
    every x in 0..tile_width {
      has_pixel(result, x, y) == has_bit(groups[4 * y + x / 16], x % 16)
    }
  }

  var bytes = [u8(0); 64]
  for k in 0..groups_per_tile { bytes.store_le16(2 * k, groups[k]) }
  each_row(y => bytes.load_le64(8 * y))
}

// Compares the pairs at the corners of 16 pixels, from (x, y) on.
inline fn compare_group(
  pixels: [u32],
  layout: Layout,
  threshold: u8,
  x: Int,
  y: Int,
  picture: ProofOnly<Picture>,
) -> (u16, u16) {
  claim if layout.shows(pixels, picture, y - 1) and picture.contains(x, y) and y > 0 {
    is_group(result, picture, threshold, x, y)
  }

  proof {
    unfold layout.shows_row(pixels, picture, y - 1)
    unfold layout.shows_row(pixels, picture, y)
  }

  start = layout.start_of(y) + x
  above = start - layout.stride
  if above > 0 and start <= pixels.size - group_size {
    compare_diagonals(
      pixels[start - 1..][..group_size + 1],
      pixels[above - 1..][..group_size + 1],
      threshold,
    )
  } else {
    compare_copy(pixels, start, above, threshold)
  }
}

simd fn compare_copy(pixels: [u32], start: Int, above: Int, threshold: u8) -> (u16, u16) {
  require 0 <= above <= start <= pixels.size
  claim never panics
  claim every k in 0..group_size {
    if above + k > 0 and start + k < pixels.size {
      has_bit(result.0, k) == differ(pixels[above + k - 1], pixels[start + k], threshold)
        and has_bit(result.1, k) == differ(pixels[above + k], pixels[start + k - 1], threshold)
    }
  }

  var own = [u32(0); group_size + 1], over = [u32(0); group_size + 1]
  copy_available(pixels, start - 1, edit own)
  copy_available(pixels, above - 1, edit over)
  compare_diagonals(own, over, threshold)
}

// Both rows start a pixel early.
inline fn compare_diagonals(own: [u32], above: [u32], threshold: u8) -> (u16, u16) {
  require own.size == group_size + 1, above.size == group_size + 1
  claim every k in 0..group_size {
    has_bit(result.0, k) == differ(above[k], own[k + 1], threshold)
      and has_bit(result.1, k) == differ(above[k + 1], own[k], threshold)
  }

  (
    compare(group_at(above, 0), group_at(own, 1), threshold),
    compare(group_at(above, 1), group_at(own, 0), threshold),
  )
}
