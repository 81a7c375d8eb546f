// What follows from the model's definitions.
part of model

pub proof fn table_has_areas(tread: Int, distance: Int) {
  require 1 <= tread <= max_tread, 0 <= distance < max_ramp
  claim areas.weight(tread, distance) == area(tread, distance)

  cases tread
}

pub proof fn area_is_small(tread: Int, distance: Int) {
  about area(tread, distance)
  claim 0 <= area(tread, distance) < 128
  claim if 2 * distance >= tread { area(tread, distance) == 0 }
  claim if 2 * distance + 1 == tread { area(tread, distance) <= 16 }
}

pub proof fn cropped_has_pixels(picture: Picture, left: Int, width: Int, x: Int, y: Int) {
  about picture.cropped(left, width).at(x, y)
  claim if 0 <= x < width and 0 <= y < picture.height {
    picture.cropped(left, width).at(x, y) == picture.at(left + x, y)
  }
}

pub proof fn outline_has_breaks(picture: Picture, threshold: u8, axis: Axis, x: Int, y: Int) {
  about picture.outline(threshold).has_break(axis, x, y)
  claim picture.outline(threshold).has_break(axis, x, y) == picture.has_break(threshold, axis, x, y)
}

pub proof fn outline_has_diagonals(
  picture: Picture,
  threshold: u8,
  direction: Direction,
  x: Int,
  y: Int,
) {
  about picture.outline(threshold).differs_diagonally(direction, x, y)
  claim picture.outline(threshold).differs_diagonally(direction, x, y)
    == picture.differs_diagonally(threshold, direction, x, y)
}

// A riser ends the treads on both edges of its line, and goes in only one direction.
pub proof fn riser_ends_treads(outline: Outline, axis: Axis, line: Int, at: Int) {
  claim not (outline.steps(axis, :falling, line, at) and outline.steps(axis, :rising, line, at))
  claim if outline.is_riser(axis, line, at) {
    outline.across(axis, line, at)
      and not outline.is_straight(axis, line, at)
      and not outline.is_straight(axis, line + 1, at)
  }
}

// A ramp lies along a tread, so it comes from one of that tread's ends.
pub proof fn ramp_is_from_an_end(
  outline: Outline,
  axis: Axis,
  line: Int,
  at: Int,
  position: Int,
  edge: Int,
) {
  require 0 <= edge <= 1
  claim if outline.ramp(axis, line, at, position, edge) != 0 {
    outline.is_riser(axis, line, at)
      and (at == outline.end_ahead(axis, line + edge, position)
        or at == outline.end_behind(axis, line + edge, position))
  }
}

// A pixel only takes color from across a break.
pub proof fn weight_needs_break(outline: Outline, axis: Axis, line: Int, position: Int, edge: Int) {
  require 0 <= edge <= 1
  claim outline.weight(axis, line, position, edge) >= 0
  claim if outline.weight(axis, line, position, edge) != 0 {
    outline.along(axis, line + edge, position)
  }

  ramp_needs_break(
    outline,
    axis,
    line,
    outline.end_ahead(axis, line + edge, position),
    position,
    edge,
  )
  ramp_needs_break(
    outline,
    axis,
    line,
    outline.end_behind(axis, line + edge, position),
    position,
    edge,
  )
}

pub proof fn ramp_needs_break(
  outline: Outline,
  axis: Axis,
  line: Int,
  at: Int,
  position: Int,
  edge: Int,
) {
  require 0 <= edge <= 1
  claim outline.ramp(axis, line, at, position, edge) >= 0
  claim if outline.ramp(axis, line, at, position, edge) != 0 {
    outline.along(axis, line + edge, position)
  }

  unfold outline.is_straight(axis, line + edge, position)
}

// The weights of a pixel's opposite sides add up to less than a half, which the mix relies on.
pub proof fn weights_are_light(outline: Outline, axis: Axis, line: Int, position: Int) {
  claim outline.weight(axis, line, position, 0) + outline.weight(axis, line, position, 1) < 128

  (ahead, behind) =
    (outline.end_ahead(axis, line, position), outline.end_behind(axis, line, position))
  (next_ahead, next_behind) =
    (outline.end_ahead(axis, line + 1, position), outline.end_behind(axis, line + 1, position))

  // At most one ramp comes from ahead, and one from behind.
  one_ramp_from_each_way(outline, axis, line, ahead, next_ahead, position)
  one_ramp_from_each_way(outline, axis, line, behind, next_behind, position)

  // If both reach the pixel, it has only their tips, whichever edges they lie along.
  ramps_meet_at_tips(outline, axis, line, behind, 0, ahead, 0, position)
  ramps_meet_at_tips(outline, axis, line, behind, 0, next_ahead, 1, position)
  ramps_meet_at_tips(outline, axis, line, next_behind, 1, ahead, 0, position)
  ramps_meet_at_tips(outline, axis, line, next_behind, 1, next_ahead, 1, position)
}

proof fn one_ramp_from_each_way(
  outline: Outline,
  axis: Axis,
  line: Int,
  at: Int,
  other: Int,
  position: Int,
) {
  require (position < at) == (position < other)
  claim 0 <= outline.ramp(axis, line, at, position, 0) < 128
  claim 0 <= outline.ramp(axis, line, other, position, 1) < 128
  claim outline.ramp(axis, line, at, position, 0) == 0
    or outline.ramp(axis, line, other, position, 1) == 0

  riser_ends_treads(outline, axis, line, at)
  riser_ends_treads(outline, axis, line, other)
}

proof fn ramps_meet_at_tips(
  outline: Outline,
  axis: Axis,
  line: Int,
  behind: Int,
  behind_edge: Int,
  ahead: Int,
  ahead_edge: Int,
  position: Int,
) {
  require behind <= position < ahead, 0 <= behind_edge <= 1, 0 <= ahead_edge <= 1

  spec first = outline.ramp(axis, line, behind, position, behind_edge)
  spec second = outline.ramp(axis, line, ahead, position, ahead_edge)
  claim first == 0 or second == 0 or (first <= 16 and second <= 16)

  riser_ends_treads(outline, axis, line, behind)
  riser_ends_treads(outline, axis, line, ahead)
}

// A pixel has a break on each side where it differs from its neighbor.
pub proof fn breaks_are_differences(picture: Picture, threshold: u8, x: Int, y: Int) {
  spec outline = picture.outline(threshold)
  claim outline.has_break(:rows, x, y) == differs_toward(picture, threshold, x, y, 0)
  claim outline.has_break(:rows, x, y + 1) == differs_toward(picture, threshold, x, y, 1)
  claim outline.has_break(:columns, x, y) == differs_toward(picture, threshold, x, y, 2)
  claim outline.has_break(:columns, x + 1, y) == differs_toward(picture, threshold, x, y, 3)
}

pub spec fn differs_toward(picture: Picture, threshold: u8, x: Int, y: Int, side: Int) -> Bool {
  (u, v) = (beside_x(x, side), beside_y(y, side))
  picture.contains(x, y)
    and picture.contains(u, v)
    and differ(picture.at(x, y), picture.at(u, v), threshold)
}

pub proof fn shares_need_breaks(
  picture: Picture,
  threshold: u8,
  protected: read Mask?,
  x: Int,
  y: Int,
) {
  spec outline = picture.outline(threshold)
  claim every side in 0..4 { outline.share(protected, x, y, side) >= 0 }
  claim every side in 0..4 {
    outline.share(protected, x, y, side) == 0 or differs_toward(picture, threshold, x, y, side)
  }

  claim outline.share(protected, x, y, 0) + outline.share(protected, x, y, 1) < 128
  claim outline.share(protected, x, y, 2) + outline.share(protected, x, y, 3) < 128

  breaks_are_differences(picture, threshold, x, y)
  weight_needs_break(outline, :rows, y, x, 0)
  weight_needs_break(outline, :rows, y, x, 1)
  weight_needs_break(outline, :columns, x, y, 0)
  weight_needs_break(outline, :columns, x, y, 1)

  // A share is no more than its weight, along either axis.
  weights_are_light(outline, :rows, y, x)
  weights_are_light(outline, :columns, x, y)
}

// The mean is within any limits that hold for the pixel and the neighbors that it takes from.
pub proof fn mean_is_between(
  picture: Picture,
  threshold: u8,
  protected: read Mask?,
  x: Int,
  y: Int,
  k: Int,
  low: Int,
  high: Int,
) {
  require low <= channel(picture.at(x, y), k) <= high
  require every side in 0..4 {
    picture.outline(threshold).share(protected, x, y, side) == 0
      or low <= channel(picture.at(beside_x(x, side), beside_y(y, side)), k) <= high
  }

  claim low <= picture.mean(threshold, protected, x, y, k) <= high

  outline = picture.outline(threshold)
  (above, below) = (outline.share(protected, x, y, 0), outline.share(protected, x, y, 1))
  (left, right) = (outline.share(protected, x, y, 2), outline.share(protected, x, y, 3))
  shares_need_breaks(picture, threshold, protected, x, y)

  // Each of the five parts of the sum is within its own share of the limits.
  part_is_between(channel(picture.at(x, y), k), 256 - above - below - left - right, low, high)
  part_is_between(channel(picture.at(x, y - 1), k), above, low, high)
  part_is_between(channel(picture.at(x, y + 1), k), below, low, high)
  part_is_between(channel(picture.at(x - 1, y), k), left, low, high)
  part_is_between(channel(picture.at(x + 1, y), k), right, low, high)
}

proof fn part_is_between(value: Int, weight: Int, low: Int, high: Int) {
  require weight == 0 or (weight > 0 and low <= value <= high)
  claim low * weight <= value * weight <= high * weight
}

pub proof fn smoothed_has_means(
  picture: Picture,
  threshold: u8,
  protected: read Mask?,
  x: Int,
  y: Int,
) {
  claim every k in 0..4 {
    channel(picture.smoothed(threshold, protected, x, y), k)
      == picture.mean(threshold, protected, x, y, k)
  }

  mean_is_between(picture, threshold, protected, x, y, 0, 0, 255)
  mean_is_between(picture, threshold, protected, x, y, 1, 0, 255)
  mean_is_between(picture, threshold, protected, x, y, 2, 0, 255)
  mean_is_between(picture, threshold, protected, x, y, 3, 0, 255)
}

pub proof fn unshared_pixel_stays(
  picture: Picture,
  threshold: u8,
  protected: read Mask?,
  x: Int,
  y: Int,
) {
  require every side in 0..4 { picture.outline(threshold).share(protected, x, y, side) == 0 }
  claim picture.smoothed(threshold, protected, x, y) == picture.at(x, y)
}

pub proof fn has_smoothed_color(
  picture: Picture,
  threshold: u8,
  protected: read Mask?,
  x: Int,
  y: Int,
  color: u32,
) {
  require every k in 0..4 {
    channel(color, k) == picture.mean(threshold, protected, x, y, k)
  }

  claim color == picture.smoothed(threshold, protected, x, y)
}
