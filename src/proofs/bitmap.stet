// What a bitmap's bits are, where it holds a layer.
part of bitmap

pub proof fn has_layer_bit(bitmap: Bitmap, layer: Layer, x: Int, y: Int) {
  require layer.is_in_strip(bitmap.tiles_of(y >> 3), y >> 3)
  claim bitmap.bit(x, y) == layer.has(x, y)
}

pub proof fn has_layer_bits(bitmap: Bitmap, layer: Layer, first: Int, end: Int) {
  require bitmap.holds(layer, first, end)
  claim every y in tile_height * first..tile_height * end {
    every x in -2 * tile_width..tile_width * (bitmap.words() + 2) {
      bitmap.bit(x, y) == layer.has(x, y)
    }
  }
}

// That goes for the blank tiles at a strip's ends too.
proof fn tile_has_bits(bitmap: Bitmap, x: Int, y: Int) {
  require -tile_width <= x < tile_width * (bitmap.words() + 1)

  spec index = bitmap.place_of(y >> 3) * bitmap.pitch + 1 + (x >> 6)
  claim 0 <= index < bitmap.tiles.size
    and bitmap.bit(x, y) == has_pixel(bitmap.tiles[index], x & 63, y & 7)

  place = bitmap.place_of(y >> 3)
  prove bitmap.tiles[place * bitmap.pitch] == blank
    and bitmap.tiles[(place + 1) * bitmap.pitch] == blank
}

pub spec fn Bitmap.differs_only_in(self, before: Bitmap, strip: Int) -> Bool {
  start = @place_of(strip) * @pitch + 1
  @pitch == before.pitch
    and @wrap == before.wrap
    and @tiles.size == before.tiles.size
    and @tiles[..start] == before.tiles[..start]
    and @tiles[start + @words()..] == before.tiles[start + @words()..]
}

// Any run of strips that fits in the ring has a place for each.
pub proof fn strip_was_written(bitmap: Bitmap, before: Bitmap, strip: Int) {
  require bitmap.differs_only_in(before, strip)
  claim bitmap.keeps_all_but(before, strip)

  prove every other in strip - bitmap.wrap..strip + bitmap.wrap + 1 {
    other == strip or bitmap.tiles_of(other) == before.tiles_of(other)
  } by {
    prove other == strip or bitmap.place_of(other) != bitmap.place_of(strip)
  }
}

pub proof fn patch_has_layer(
  bitmap: Bitmap,
  layer: Layer,
  patch: Patch,
  strip: Int,
  top: Int,
  bottom: Int,
) {
  require patch == bitmap.around(strip, bitmap.words()),
    -tile_height <= top,
    bottom <= 2 * tile_height
  require bitmap.holds(layer, strip + (top >> 3), strip + ((bottom + 7) >> 3))
  claim layer.is_in_patch(patch, strip, 0, top, bottom)

  has_layer_bits(bitmap, layer, strip + (top >> 3), strip + ((bottom + 7) >> 3))
}

// A blank strip is right if the layer's outline has no breaks there.
pub proof fn blank_strip_has_layer(bitmap: Bitmap, layer: Layer, strip: Int) {
  require bitmap.is_blank(strip), bitmap.has_width(layer.outline.width)
  require layers.is_empty(layer.outline, strip)
  claim bitmap.holds(layer, strip, strip + 1)
}
