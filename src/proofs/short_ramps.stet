// Why the codes name the model's weights.
part of short_ramps

// The part of a pixel's weight that comes from short treads.
pub spec fn short_weight(outline: Outline, axis: Axis, line: Int, position: Int, edge: Int) -> Int {
  opaque

  short_ramp(outline, axis, line, outline.end_ahead(axis, line + edge, position), position, edge)
    + short_ramp(
      outline,
      axis,
      line,
      outline.end_behind(axis, line + edge, position),
      position,
      edge,
    )
}

pub spec fn short_ramp(
  outline: Outline,
  axis: Axis,
  line: Int,
  at: Int,
  position: Int,
  edge: Int,
) -> Int {
  is_short = outline.ramp_tread(axis, line, at, position < at, edge) <= max_short
  if is_short { outline.ramp(axis, line, at, position, edge) } else { 0 }
}

// Whether the edges of a strip are known, and those of the strips that its ramps can come from.
pub spec fn has_neighbors(edges: Edges, axis: Axis, strip: Int) -> Bool {
  edges.has_width(edges.outline.width)
    and turns.is_near(strip)
    and edges.holds(axis, strip - Int(axis is :columns), strip + 2)
}

spec fn top_for(axis: Axis) -> Int {
  if axis is :rows { 0 } else { -tile_height }
}

// Which tile of which outline a Nearby is for.
pub spec data Spot { outline: Outline, axis: Axis, strip: Int, word: Int }

pub spec fn Spot.line(self, x: Int, y: Int) -> Int {
  line_of(@axis, tile_width * @word + x, tile_height * @strip + y)
}

pub spec fn Spot.position(self, x: Int, y: Int) -> Int {
  position_of(@axis, tile_width * @word + x, tile_height * @strip + y)
}

spec fn Spot.layer(self, kind: layers.Kind) -> Layer {
  Layer { outline: @outline, axis: @axis, kind }
}

pub spec fn Spot.short_weight(self, x: Int, y: Int, edge: Int) -> Int {
  short_weight(@outline, @axis, @line(x, y), @position(x, y), edge)
}

pub spec fn Spot.has_no_short_ramps(self) -> Bool {
  every y in 0..tile_height {
    every x in 0..tile_width { @short_weight(x, y, 0) == 0 and @short_weight(x, y, 1) == 0 }
  }
}

spec fn Spot.tread(self, x: Int, y: Int, edge: Int, is_forward: Bool, distance: Int) -> Int {
  tread_toward(@outline, @axis, @line(x, y), @position(x, y), edge, is_forward, distance)
}

spec fn Spot.has_riser_at_reach(self, x: Int, y: Int) -> Bool {
  @outline.is_riser(@axis, @line(x, y), @position(x, y) + 1 - max_short_ramp)
    or @outline.is_riser(@axis, @line(x, y), @position(x, y) + max_short_ramp)
}

pub spec fn Nearby.is_right(self, words: Int) -> Bool {
  top = top_for(@spot.axis)
  @straight.spans(words)
    and @falling.spans(words)
    and @rising.spans(words)
    and @spot.layer(:straight).is_in_patch(@straight, @spot.strip, @spot.word, top, 2 * tile_height)
    and @spot.layer(:risers(:falling))
      .is_in_patch(@falling, @spot.strip, @spot.word, top, 2 * tile_height)
    and @spot.layer(:risers(:rising))
      .is_in_patch(@rising, @spot.strip, @spot.word, top, 2 * tile_height)
}

pub spec fn Nearby.is_one_tile(self, axis: Axis) -> Bool { @spot.axis == axis and @is_right(1) }

pub spec fn code_at(codes: Codes, x: Int, y: Int) -> u8 {
  opaque

  claim result < 16

  u8(
    Int(has_pixel(codes[0], x, y))
      + 2 * Int(has_pixel(codes[1], x, y))
      + 4 * Int(has_pixel(codes[2], x, y))
      + 8 * Int(has_pixel(codes[3], x, y))
  )
}

pub proof fn code_has_bits(codes: Codes, x: Int, y: Int) {
  spec code = code_at(codes, x, y)
  claim has_bit(code, 0) == has_pixel(codes[0], x, y)
    and has_bit(code, 1) == has_pixel(codes[1], x, y)
  claim has_bit(code, 2) == has_pixel(codes[2], x, y)
    and has_bit(code, 3) == has_pixel(codes[3], x, y)
}

spec fn combined(ahead: u8, behind: u8) -> u8 {
  ahead | behind | if ahead & behind & 3 != 0 { u8(8) } else { u8(0) }
}

proof fn has_combined_bits(code: u8, ahead: u8, behind: u8) {
  require code < 16, ahead < 16, behind < 16
  require has_bit(code, 0) == (has_bit(ahead, 0) or has_bit(behind, 0))
  require has_bit(code, 1) == (has_bit(ahead, 1) or has_bit(behind, 1))
  require has_bit(code, 2) == (has_bit(ahead, 2) or has_bit(behind, 2))
  require has_bit(code, 3)
    == (has_bit(ahead, 3)
      or has_bit(behind, 3)
      or (has_bit(ahead, 0) and has_bit(behind, 0))
      or (has_bit(ahead, 1) and has_bit(behind, 1)))
  claim code == combined(ahead, behind) by bits
}

proof fn change_replaces(start: u8, earlier: u8, later: u8) {
  claim (start ^ earlier) ^ (later ^ earlier) == start ^ later
}

// The tread of the riser that's so far from a pixel, with all the long ones counted alike.
spec fn tread_toward(
  outline: Outline,
  axis: Axis,
  line: Int,
  position: Int,
  edge: Int,
  is_forward: Bool,
  distance: Int,
) -> Int {
  opaque

  claim 0 <= result <= max_short + 1
  claim (result > 0) == outline.steps(
    axis,
    model.direction_of_tread(is_forward, edge),
    line,
    riser_toward(position, is_forward, distance),
  )

  min(
    outline.ramp_tread(axis, line, riser_toward(position, is_forward, distance), is_forward, edge),
    max_short + 1,
  )
}

spec fn riser_toward(position: Int, is_forward: Bool, distance: Int) -> Int {
  if is_forward { position + distance + 1 } else { position - distance }
}

// The exclusive or of a pixel's codes for the first few distances.
spec fn code_toward(
  outline: Outline,
  axis: Axis,
  line: Int,
  position: Int,
  edge: Int,
  is_forward: Bool,
  distances: Int,
) -> u8 {
  (if distances > 0 {
    code_of[tread_toward(outline, axis, line, position, edge, is_forward, 0)][0]
  } else {
    u8(0)
  })
    ^ (if distances > 1 {
      code_of[tread_toward(outline, axis, line, position, edge, is_forward, 1)][1]
    } else {
      u8(0)
    })
    ^ (if distances > 2 {
      code_of[tread_toward(outline, axis, line, position, edge, is_forward, 2)][2]
    } else {
      u8(0)
    })
}

proof fn tread_grows(
  outline: Outline,
  axis: Axis,
  line: Int,
  position: Int,
  edge: Int,
  is_forward: Bool,
  distance: Int,
  tread: Int,
) {
  require 0 <= distance < max_short_ramp, 2 <= tread <= max_short + 1

  spec length = tread_toward(outline, axis, line, position, edge, is_forward, distance)
  claim (length >= tread)
    == (length >= tread - 1
      and outline.is_straight(
        axis,
        line + edge,
        position + corner(distance + 2 - tread, is_forward),
      )
      and (tread % 2 == 0
        or outline.is_straight(
          axis,
          line + 1 - edge,
          position + corner(distance + 1 + tread / 2, is_forward),
        )))
}

// The code of a ramp's pixel, which is 0 if the tread is long or the ramp doesn't get that far.
spec fn code_for(tread: Int, distance: Int) -> u8 {
  if 0 <= tread <= max_short and 0 <= distance < max_short_ramp {
    code_of[tread][distance]
  } else {
    0
  }
}

proof fn code_names_area(tread: Int, distance: Int) {
  require tread >= 0, distance >= 0

  spec code = code_for(tread, distance)
  claim code < 16
    and weight_of[code] == if tread <= max_short { model.area(tread, distance) } else { 0 }
  claim (code == 0) == (weight_of[code] == 0) and (code == 0 or 2 * distance < tread <= max_short)
  claim if 2 * distance + 1 == tread and code != 0 {
    code <= 3 and weight_of[code | 8] == 2 * weight_of[code]
  }
}

// Only the riser at the end of the pixel's own tread gives it a code.
proof fn code_is_from_the_end(
  outline: Outline,
  axis: Axis,
  line: Int,
  position: Int,
  edge: Int,
  is_forward: Bool,
  end: Int,
) {
  require 0 <= edge <= 1
  require end
    == if is_forward {
      outline.end_ahead(axis, line + edge, position)
    } else {
      outline.end_behind(axis, line + edge, position)
    }

  claim code_toward(outline, axis, line, position, edge, is_forward, max_short_ramp) == code_for(
    outline.ramp_tread(axis, line, end, is_forward, edge),
    model.distance(end, position),
  )

  prove every distance in 0..max_short_ramp {
    code_of[tread_toward(outline, axis, line, position, edge, is_forward, distance)][distance]
      == if distance == model.distance(end, position) {
        code_for(outline.ramp_tread(axis, line, end, is_forward, edge), distance)
      } else {
        0
      }
  } by {
    at = riser_toward(position, is_forward, distance)
    code_names_area(outline.ramp_tread(axis, line, at, is_forward, edge), distance)
    model.ramp_is_from_an_end(outline, axis, line, at, position, edge)
  }
}

proof fn codes_name_weight(outline: Outline, axis: Axis, line: Int, position: Int, edge: Int) {
  require 0 <= edge <= 1

  spec code = combined(
    code_toward(outline, axis, line, position, edge, true, max_short_ramp),
    code_toward(outline, axis, line, position, edge, false, max_short_ramp),
  )
  claim code < 16 and weight_of[code] == short_weight(outline, axis, line, position, edge)

  (ahead, behind) = (
    outline.end_ahead(axis, line + edge, position),
    outline.end_behind(axis, line + edge, position),
  )
  (before, after) = (
    outline.ramp_tread(axis, line, ahead, true, edge),
    outline.ramp_tread(axis, line, behind, false, edge),
  )
  code_is_from_the_end(outline, axis, line, position, edge, true, ahead)
  code_is_from_the_end(outline, axis, line, position, edge, false, behind)

  codes_add_up(before, ahead - 1 - position, after, position - behind)
  unfold short_weight(outline, axis, line, position, edge)
}

proof fn codes_add_up(before: Int, to_ahead: Int, after: Int, to_behind: Int) {
  require before >= 0, after >= 0, to_ahead >= 0, to_behind >= 0
  require before == 0 or after == 0 or max(before, after) <= to_ahead + to_behind + 1

  spec code = combined(code_for(before, to_ahead), code_for(after, to_behind))
  claim code < 16
    and weight_of[code]
      == (if before <= max_short { model.area(before, to_ahead) } else { 0 })
        + (if after <= max_short { model.area(after, to_behind) } else { 0 })

  code_names_area(before, to_ahead)
  code_names_area(after, to_behind)
  prove code_for(before, to_ahead) == 0
    or code_for(after, to_behind) == 0
    or (before == after and to_ahead == to_behind and 2 * to_ahead + 1 == before)
}

proof fn no_risers_no_ramps(spot: Spot, found: Tile) {
  require every y in 0..tile_height {
    every x in 0..tile_width { has_pixel(found, x, y) == spot.has_riser_at_reach(x, y) }
  }

  claim if found == blank { spot.has_no_short_ramps() }

  if found != blank { return }
  prove every y in 0..tile_height {
    every x in 0..tile_width {
      spot.short_weight(x, y, 0) == 0 and spot.short_weight(x, y, 1) == 0
    }
  } by {
    (line, position) = (spot.line(x, y), spot.position(x, y))
    prove every at in position + 1 - max_short_ramp..position + 1 + max_short_ramp {
      not spot.outline.is_riser(spot.axis, line, at)
    } by {
      step = if position_of(spot.axis, x, y) + at - position < max_short_ramp {
        at - position + max_short_ramp - 1
      } else {
        at - position - max_short_ramp
      }

      (u, v) = if spot.axis is :rows { (x + step, y) } else { (x, y + step) }
      prove not has_pixel(found, u, v) and not spot.has_riser_at_reach(u, v)
    }

    far_risers_give_nothing(spot.outline, spot.axis, line, position, 0)
  }
}

proof fn far_risers_give_nothing(
  outline: Outline,
  axis: Axis,
  line: Int,
  position: Int,
  edge: Int,
) {
  require every at in position + 1 - max_short_ramp..position + 1 + max_short_ramp {
    not outline.is_riser(axis, line, at)
  }

  claim short_weight(outline, axis, line, position, edge) == 0
}
