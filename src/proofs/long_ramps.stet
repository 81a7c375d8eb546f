// Why a stair's profiles give the model's weights.
part of long_ramps

// What a stair's long ramps give to one side of a pixel in its line.
pub spec fn weight_from(stair: Stair, axis: Axis, position: Int, side: Int) -> Int {
  opaque

  claim 0 <= result < 128
  claim result == 0
    or (stair.at - (stair.before + 1) / 2 <= position < stair.at + (stair.after + 1) / 2
      and axis_of(side) == axis)

  is_before = position < stair.at
  tread = if is_before { stair.before } else { stair.after }
  if axis_of(side) == axis
      and stair.direction == model.direction_of_tread(is_before, side % 2)
      and tread > max_short {
    area(tread, model.distance(stair.at, position))
  } else {
    0
  }
}

// The same, for a riser of an outline.
pub spec fn long_ramp(
  outline: Outline,
  axis: Axis,
  line: Int,
  at: Int,
  position: Int,
  edge: Int,
) -> Int {
  opaque

  claim result >= 0

  is_long = outline.ramp_tread(axis, line, at, position < at, edge) > max_short
  if is_long { outline.ramp(axis, line, at, position, edge) } else { 0 }
}

proof fn profile_has_areas(tread: Int, index: Int) {
  require 1 <= tread <= max_tread, 0 <= index < 2 * riser
  claim profiles[tread][index]
    == if tread > max_short { area(tread, model.distance(riser, index)) } else { 0 }

  away = model.distance(riser, index)
  if away < max_ramp { model.table_has_areas(tread, away) }
  prove profiles[tread][index]
      == if tread > max_short and away < max_ramp { areas.weight(tread, away) } else { 0 } by {
    cases tread
  }
}

proof fn byte_is_shifted(byte: u8, to: Int, side: Int) {
  require 0 <= to < 4, 0 <= side < 4
  claim channel(u32(u32(byte) << (8 * to)), side) == if side == to { byte } else { 0 }
}

// A stair's position may count from anywhere. Its tread after the riser needn't be exact for the
// pixels before it.
pub proof fn stair_has_ramps(
  stair: Stair,
  outline: Outline,
  axis: Axis,
  line: Int,
  at: Int,
  position: Int,
  side: Int,
) {
  require axis_of(side) == axis, 0 <= side < 4
  require stair.starts_right(outline, axis, line, at),
    position < at or stair.is_at(outline, axis, line, at)
  claim weight_from(stair, axis, stair.at + position - at, side)
    == long_ramp(outline, axis, line, at, position, side % 2)
}

// A long ramp comes from a long riser at one end of the pixel's tread.
pub proof fn long_ramp_is_from_an_end(
  outline: Outline,
  axis: Axis,
  line: Int,
  at: Int,
  position: Int,
  edge: Int,
) {
  require 0 <= edge <= 1
  claim if long_ramp(outline, axis, line, at, position, edge) != 0 {
    stairs.is_long(outline, axis, line, at)
      and stairs.start_of(outline, axis, line, at)
        <= position
        < stairs.end_of(outline, axis, line, at)
      and (at == outline.end_ahead(axis, line + edge, position)
        or at == outline.end_behind(axis, line + edge, position))
  }

  model.ramp_is_from_an_end(outline, axis, line, at, position, edge)
}

pub proof fn weight_is_short_and_long(
  outline: Outline,
  axis: Axis,
  line: Int,
  position: Int,
  edge: Int,
) {
  spec (ahead, behind) = (
    outline.end_ahead(axis, line + edge, position),
    outline.end_behind(axis, line + edge, position),
  )
  claim short_ramps.short_weight(outline, axis, line, position, edge) >= 0
  claim outline.weight(axis, line, position, edge)
    == short_ramps.short_weight(outline, axis, line, position, edge)
      + long_ramp(outline, axis, line, ahead, position, edge)
      + long_ramp(outline, axis, line, behind, position, edge)
}
