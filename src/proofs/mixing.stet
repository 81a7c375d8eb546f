// Why a row gets the model's colors, whatever is in the padding that's read along with it.
part of mixing

// The row that's being made, from the crop's column `left` up to `right`. The picture and the mask
// are the whole frame's, in which the crop starts at the column `crop_left`.
pub spec data Goal {
  picture: Picture,
  threshold: u8,
  protected: Mask?,
  crop_left: Int,
  y: Int,
  left: Int,
  right: Int,
}

pub spec fn Goal.is_whole_row(self) -> Bool {
  @crop_left == 0 and @left == 0 and @right == @picture.width
}

pub spec fn Goal.is_row_of(self, job: Job, window: Rectangle) -> Bool {
  @picture == job.picture
    and @threshold == job.threshold
    and identical(@protected, job.protected)
    and @crop_left + @left == window.x
    and @crop_left + @right == window.x + window.width
    and window.y <= @y < window.y + window.height
}

pub spec fn Goal.color(self, x: Int) -> u32 {
  @picture.smoothed(@threshold, @protected, @crop_left + x, @y)
}

pub spec fn Goal.drawn_color(self, x: Int) -> u32 { @picture.at(@crop_left + x, @y) }

spec fn Goal.crop(self, layout: Layout) -> Picture { @picture.cropped(@crop_left, layout.width) }

spec fn Goal.share(self, x: Int, side: Int) -> Int {
  @picture.outline(@threshold).share(@protected, @crop_left + x, @y, side)
}

// Whether a crop has the row's pixels, and each neighbor of theirs that's in the frame.
spec fn Goal.is_in(self, layout: Layout) -> Bool {
  0 <= @crop_left <= @picture.width - layout.width
    and Int(@crop_left > 0) <= @left < @right <= layout.width
    and (@right < layout.width or @crop_left + layout.width == @picture.width)
}

pub spec fn can_mix(
  pixels: [u32],
  layout: Layout,
  strip: StripWeights,
  y: Int,
  goal: Goal,
) -> Bool {
  goal.y == y
    and 0 <= y < layout.height
    and goal.is_in(layout)
    and layout.shows(pixels, goal.crop(layout), y - 1)
    and strip.has_width(layout.width)
    and strip.has_shares_between(
      goal.picture.outline(goal.threshold),
      goal.protected,
      goal.crop_left,
      y >> 3,
      goal.left,
      goal.right,
    )
}

// Whether the pixels from `first` up to `end` are to stay as they are.
pub spec fn Goal.keeps(self, first: Int, end: Int) -> Bool {
  opaque

  every x in max(first, @left)..min(end, @right) { @color(x) == @drawn_color(x) }
}

// Whether a group has the next pixels that change, from `first` on.
pub spec fn Goal.is_next(self, first: Int, start: Int, group: Group) -> Bool {
  opaque

  claim if result { first <= start < @right and start % group_size == 0 }

  first <= start < @right
    and start % group_size == 0
    and @keeps(first, start)
    and every x in max(start, @left)..min(start + group_size, @right) {
      @color(x) == group[x - start]
    }
}

// Whether a row has its new colors up to `end`, and its old ones from there on.
pub spec fn Goal.is_written(self, row: [u32], end: Int) -> Bool {
  row.size == @right - @left and every i in 0..row.size {
    row[i] == if @left + i < end { @color(@left + i) } else { @drawn_color(@left + i) }
  }
}

// Whether a buffer has the new row from `start` on, and is otherwise as it was before.
pub spec fn Goal.is_written_over(self, buffer: [u32], before: [u32], start: Int) -> Bool {
  opaque

  claim if result { buffer.size == before.size }

  buffer.size == before.size and every i in 0..buffer.size {
    buffer[i]
      == if start <= i < start + @right - @left { @color(@left + i - start) } else { before[i] }
  }
}

pub spec fn is_put(row: [u32], before: [u32], start: Int, group: Group) -> Bool {
  row.size == before.size and every x in 0..row.size {
    row[x] == if start <= x < start + group_size { group[x - start] } else { before[x] }
  }
}

pub proof fn group_is_written(
  goal: Goal,
  row: [u32],
  before: [u32],
  first: Int,
  start: Int,
  group: Group,
) {
  require goal.is_written(before, first),
    goal.is_next(first, start, group),
    is_put(row, before, start - goal.left, group)
  claim goal.is_written(row, start + group_size)
}

pub proof fn row_is_written(goal: Goal, row: [u32], end: Int) {
  require goal.is_written(row, end), goal.keeps(end, goal.right)
  claim goal.is_written(row, goal.right)
}

// Whether a color is the mix of the pixel at x, by the weights of a group's pixel.
spec fn is_mixed(mixed: u32, rows: Rows, x: Int, weights: Weights, pixel: Int) -> Bool {
  require 0 <= pixel < group_size

  0 <= x < min(min(rows.above.size, rows.below.size), rows.own.size - 2)
    and (not color.are_light(weights, pixel) or every k in 0..4 {
      (above, below) = (Int(weights[4 * pixel]), Int(weights[4 * pixel + 1]))
      (left, right) = (Int(weights[4 * pixel + 2]), Int(weights[4 * pixel + 3]))
      sum = channel(rows.own[x + 1], k) * (256 - above - below - left - right)
        + channel(rows.above[x], k) * above
        + channel(rows.below[x], k) * below
        + channel(rows.own[x], k) * left
        + channel(rows.own[x + 2], k) * right
      channel(mixed, k) == (sum + 128) / 256
    })
}

// Whether some rows have a pixel at `at`, and those of its neighbors that are in the picture.
spec fn Rows.show(self, at: Int, picture: Picture, x: Int, y: Int) -> Bool {
  0 <= at < min(min(@above.size, @below.size), @own.size - 2)
    and @own[at + 1] == picture.at(x, y)
    and (y == 0 or @above[at] == picture.at(x, y - 1))
    and (y + 1 == picture.height or @below[at] == picture.at(x, y + 1))
    and (x == 0 or @own[at] == picture.at(x - 1, y))
    and (x + 1 == picture.width or @own[at + 2] == picture.at(x + 1, y))
}

// Whether `part` has the buffer's pixels from `start` on at `at`, as far as the buffer has them.
spec fn has_pixels(part: [u32], at: Int, pixels: [u32], start: Int, count: Int) -> Bool {
  0 <= at <= part.size - count and every k in 0..count {
    if 0 <= start + k < pixels.size { part[at + k] == pixels[start + k] }
  }
}

proof fn rows_are_in_buffer(pixels: [u32], layout: Layout, goal: Goal) {
  require 0 <= goal.y < layout.height, layout.shows(pixels, goal.crop(layout), goal.y - 1)
  claim layout.shows_row(pixels, goal.crop(layout), max(goal.y - 1, 0))
  claim layout.shows_row(pixels, goal.crop(layout), goal.y)
  claim layout.shows_row(pixels, goal.crop(layout), min(goal.y + 1, layout.height - 1))
  claim 0
    <= max(goal.y - 1, 0) * layout.stride
    <= goal.y * layout.stride
    <= min(goal.y + 1, layout.height - 1) * layout.stride
}

proof fn untouched_pixels_stay(
  pixels: [u32],
  layout: Layout,
  strip: StripWeights,
  goal: Goal,
  first: Int,
  end: Int,
) {
  require can_mix(pixels, layout, strip, goal.y, goal),
    first >= 0,
    strip.are_untouched(goal.y & 7, first, end)
  claim goal.keeps(group_size * first, min(group_size * end, goal.right))

  prove every x in max(group_size * first, goal.left)..min(group_size * end, goal.right) {
    goal.color(x) == goal.drawn_color(x)
  } by {
    prove every side in 0..4 { goal.share(x, side) == 0 } by {
      group_has_share(pixels, layout, strip, goal, x, side)
    }
  }
}

proof fn group_has_share(
  pixels: [u32],
  layout: Layout,
  strip: StripWeights,
  goal: Goal,
  x: Int,
  side: Int,
) {
  spec row = goal.y & 7

  require can_mix(pixels, layout, strip, goal.y, goal), goal.left <= x < goal.right, 0 <= side < 4

  claim strip.group(x >> 4, row)[4 * (x & 15) + side] == goal.share(x, side)
  claim if strip.are_untouched(row, x >> 4, (x >> 4) + 1) { goal.share(x, side) == 0 }

  weights.group_has_weight(strip, layout.width, x, row, side)
}

proof fn group_is_next(
  pixels: [u32],
  layout: Layout,
  strip: StripWeights,
  goal: Goal,
  done: Int,
  start: Int,
  rows: Rows,
  at: Int,
  group: Group,
) {
  spec y = goal.y

  require can_mix(pixels, layout, strip, y, goal),
    0 <= group_size * done <= start < goal.right,
    start % group_size == 0,
    start + group_size > goal.left
  require strip.are_untouched(y & 7, done, start >> 4)
  require has_pixels(rows.above, at, pixels, max(y - 1, 0) * layout.stride + start, group_size)
  require has_pixels(rows.own, at, pixels, y * layout.stride + start - 1, group_size + 2)
  require has_pixels(
    rows.below,
    at,
    pixels,
    min(y + 1, layout.height - 1) * layout.stride + start,
    group_size,
  )
  require every k in 0..group_size {
    is_mixed(group[k], rows, at + k, strip.group(start >> 4, y & 7), k)
  }

  claim goal.is_next(group_size * done, start, group)

  untouched_pixels_stay(pixels, layout, strip, goal, done, start >> 4)
  rows_are_in_buffer(pixels, layout, goal)
  prove every x in max(start, goal.left)..min(start + group_size, goal.right) {
    goal.color(x) == group[x - start]
  } by {
    k = x - start

    pixel_is_smoothed(pixels, layout, strip, goal, rows, at + k, x, group[k])
  }
}

// A neighbor that isn't in the picture has no weight, and the weights are light enough to mix.
proof fn pixel_is_smoothed(
  pixels: [u32],
  layout: Layout,
  strip: StripWeights,
  goal: Goal,
  rows: Rows,
  at: Int,
  x: Int,
  mixed: u32,
) {
  spec (picture, y) = (goal.picture, goal.y)

  require can_mix(pixels, layout, strip, y, goal), goal.left <= x < goal.right
  require rows.show(at, goal.crop(layout), x, y),
    is_mixed(mixed, rows, at, strip.group(x >> 4, y & 7), x & 15)

  claim mixed == goal.color(x)

  column = goal.crop_left + x
  prove rows.show(at, picture, column, y)
  group_has_share(pixels, layout, strip, goal, x, 0)
  group_has_share(pixels, layout, strip, goal, x, 1)
  group_has_share(pixels, layout, strip, goal, x, 2)
  group_has_share(pixels, layout, strip, goal, x, 3)
  model.shares_need_breaks(picture, goal.threshold, goal.protected, column, y)
  prove every k in 0..4 {
    channel(mixed, k) == picture.mean(goal.threshold, goal.protected, column, y, k)
  }
}
