// What a bitmap's bits are, where it holds a layer.
part of bitmap

pub proof fn has_layer_bit(bitmap: Bitmap, layer: Layer, x: Int, y: Int) {
  require layer.is_in_strip(bitmap.tiles_of(y >> 3), y >> 3)
  claim bitmap.bit(x, y) == layer.has(x, y)

  unfold bitmap.bit(x, y)
  unfold layer.is_in_strip(bitmap.tiles_of(y >> 3), y >> 3)
  layers.needs_break(layer, x, y)
  if 0 <= x >> 6 < bitmap.words() {
    unfold layer.is_in_tile(bitmap.tiles_of(y >> 3)[x >> 6], y >> 3, x >> 6)
  }
}

pub proof fn has_layer_bits(bitmap: Bitmap, layer: Layer, first: Int, end: Int) {
  require bitmap.holds(layer, first, end)
  claim every y in tile_height * first..tile_height * end {
    every x in -2 * tile_width..tile_width * (bitmap.words() + 2) {
      bitmap.bit(x, y) == layer.has(x, y)
    }
  } by {
    has_layer_bit(bitmap, layer, x, y)
  }
}

// That goes for the blank tiles at a strip's ends too.
proof fn tile_has_bits(bitmap: Bitmap, x: Int, y: Int) {
  require -tile_width <= x < tile_width * (bitmap.words() + 1)

  spec index = bitmap.place_of(y >> 3) * bitmap.pitch + 1 + (x >> 6)
  claim 0 <= index < bitmap.tiles.size
    and bitmap.bit(x, y) == has_pixel(bitmap.tiles[index], x & 63, y & 7)

  place = bitmap.place_of(y >> 3)
  prove bitmap.tiles[place * bitmap.pitch] == blank
    and bitmap.tiles[(place + 1) * bitmap.pitch] == blank
  unfold bitmap.bit(x, y)
  unfold bitmap.tiles_of(y >> 3)
}
