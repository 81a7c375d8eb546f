// What a bitmap should hold, in the model's terms. None of this is compiled.
import ./direction { Direction }
import ./model { Outline }
import ./tile { Axis, Patch, Tile, has_pixel, line_of, position_of, tile_height, tile_width }

pub type Kind = breaks | gaps(Direction) | straight | risers(Direction)

// One fact about each pixel of an outline.
pub spec data Layer { outline: Outline, axis: Axis, kind: Kind }

pub spec fn Layer.has(self, x: Int, y: Int) -> Bool {
  (line, position) = (line_of(@axis, x, y), position_of(@axis, x, y))
  match @kind {
    :breaks => @outline.has_break(@axis, x, y)
    :gaps(direction) =>
      @outline.has_gap(@axis, direction, line, position) and not is_checkered(@outline, x, y)
    :straight => @outline.is_straight(@axis, line, position)
    :risers(direction) => @outline.steps(@axis, direction, line, position)
  }
}

// Whether the breaks from a corner go on for two pixels both up and left, as in a checkerboard. A
// thin line would bend after one, so a gap there makes no difference.
pub spec fn is_checkered(outline: Outline, x: Int, y: Int) -> Bool {
  outline.has_break(:columns, x, y - 2) and outline.has_break(:rows, x - 2, y)
}

pub spec fn Layer.is_in_tile(self, tile: Tile, strip: Int, word: Int) -> Bool {
  opaque

  every y in 0..tile_height {
    every x in 0..tile_width {
      has_pixel(tile, x, y) == @has(tile_width * word + x, tile_height * strip + y)
    }
  }
}

pub spec fn Layer.is_in_strip(self, tiles: [Tile], strip: Int) -> Bool {
  opaque

  tiles.size == @outline.width.ceil_div(tile_width)
    and every word in 0..tiles.size { @is_in_tile(tiles[word], strip, word) }
}

// Whether a patch that starts at a tile is right in its rows from `top` up to `bottom`.
pub spec fn Layer.is_in_patch(
  self,
  patch: Patch,
  strip: Int,
  word: Int,
  top: Int,
  bottom: Int,
) -> Bool {
  opaque

  every y in top..bottom {
    every x in -tile_width..tile_width * (patch.own.size - 1) {
      patch.has(x, y) == @has(tile_width * word + x, tile_height * strip + y)
    }
  }
}

pub proof fn patch_moves(
  layer: Layer,
  strips: Patch,
  patch: Patch,
  strip: Int,
  word: Int,
  top: Int,
  bottom: Int,
) {
  require layer.is_in_patch(strips, strip, 0, top, bottom),
    -tile_height <= top,
    bottom <= 2 * tile_height
  require 0 <= word < strips.own.size - 2,
    strips.spans(strips.own.size - 2),
    patch == strips.at(word)
  claim layer.is_in_patch(patch, strip, word, top, bottom)
}

// Whether a strip has no breaks.
pub spec fn is_empty(outline: Outline, strip: Int) -> Bool {
  every y in tile_height * strip..tile_height * (strip + 1) {
    every x in 0..outline.width {
      not outline.has_break(:rows, x, y) and not outline.has_break(:columns, x, y)
    }
  }
}

// Whatever a layer has is at the corner of a pixel that has a break.
pub proof fn needs_break(layer: Layer, x: Int, y: Int) {
  claim if layer.has(x, y) {
    layer.outline.has_break(:rows, x, y) or layer.outline.has_break(:columns, x, y)
  }
}
