// How far each step has got, and which strips it still holds.
part of blender

// Whether its last `start` was on this window of this frame.
pub spec fn Blender.is_started_on(self, pixels: [u32], layout: Layout, window: Rectangle) -> Bool {
  not window.is_empty()
    and @whole == layout.picture_in(pixels)
    and layout.shows(pixels, @whole, 0)
    and @has_columns(window.x, window.x + window.width)
    and @covers(window.y + window.height - 1)
}

// Whether it has been started on a window, and the rows above y have been blended.
pub spec fn Blender.is_at_row(
  self,
  pixels: [u32],
  layout: Layout,
  protected: read Mask?,
  window: Rectangle,
  y: Int,
) -> Bool {
  @is_started_on(pixels, layout, window)
    and if y == window.y {
      @is_before(layout, y, y + 1)
    } else {
      @has_reached(layout, protected, y - 1)
    }
}

// What it would do with a frame.
pub spec fn Blender.job(self, pixels: [u32], layout: Layout, protected: read Mask?) -> Job {
  Job { picture: layout.picture_in(pixels), threshold: @threshold(), protected }
}

// Whether the window is the frame's columns from `left` up to `right`.
pub spec fn Blender.has_columns(self, left: Int, right: Int) -> Bool {
  @crop_left + @left == left and @crop_left + @right == right
}

pub spec fn Blender.window_width(self) -> Int { @right - @left }

spec fn ring_size(height: Int) -> Int { min(2 * reach, height.ceil_div(tile_height) + 2) }

// This is all that a call needs of the one before it.
pub spec fn Blender.can_hold(self, width: Int, height: Int) -> Bool {
  @breaks.can_hold(width, ring_size(height))
    and @gaps.can_hold(width, min(reach, ring_size(height)))
    and @columns.can_hold(width, ring_size(height))
    and @rows.can_hold(width, 2)
    and @margin.can_hold(width)
    and @sweep.can_hold(width, height)
    and @weights.can_hold(width)
}

// Whether the crop has all of a frame's columns that matter to the window, and each step fits it.
spec fn Blender.is_cropped(self, width: Int, height: Int) -> Bool {
  @left < @right <= @crop.width <= width - @crop_left
    and @crop_left % tile_width == 0
    and (@left >= max_tread or @crop_left == 0)
    and (@right + max_tread <= @crop.width or @crop_left + @crop.width == width)
    and @crop.height == height
    and @breaks.has_width(@crop.width)
    and @gaps.has_width(@crop.width)
    and @margin.has_width(@crop.width)
    and @columns.has_width(@crop.width)
    and @rows.has_width(@crop.width)
    and @sweep.can_hold(@crop.width, height)
    and @weights.has_width(@crop.width)
}

// Whether all of its steps are working on the same band.
spec fn Blender.is_set_up(self) -> Bool {
  scene = @breaks.scene
  @can_hold(@whole.width, @whole.height)
    and @is_cropped(@whole.width, @whole.height)
    and scene.picture == @whole.cropped(@crop_left, @crop.width)
    and scene.threshold == @breaks.threshold
    and scene.first == @first
    and scene.end == @end
    and 0 <= @first < @end <= scene.strips()
    and @rows.outline == scene.seen()
    and @columns.outline == scene.seen()
}

pub spec fn Blender.has_same_band(self, before: Blender) -> Bool {
  @breaks.scene == before.breaks.scene
    and @whole == before.whole
    and @crop_left == before.crop_left
    and @crop == before.crop
    and @threshold() == before.threshold()
    and @first == before.first
    and @end == before.end
    and @left == before.left
    and @right == before.right
}

// Whether `strip` is the next for `scan_ahead`. The rings hold the 16 strips before it, or 8 for
// gaps.
spec fn Blender.has_scanned(self, strip: Int) -> Bool {
  scene = @breaks.scene
  breaks_end = min(max(strip, @first), scene.past_lowest() + 1)
  columns_end = min(strip, scene.past_lowest() + 1)
  @breaks.holds(max(scene.highest() - 1, breaks_end - 2 * reach), breaks_end)
    and @gaps.holds(scene.seen(), max(scene.highest(), columns_end - reach), columns_end)
    and @columns.holds(:columns, max(scene.highest() - 1, columns_end - 2 * reach), columns_end)
    and @margin.follows(scene, max(min(strip, scene.past_lowest()), @end))
}

// Whether `strip` is the next for `look_ahead`.
spec fn Blender.is_ahead_of(self, strip: Int) -> Bool {
  @has_scanned(strip + reach)
    and (strip < @first or @rows.holds(:rows, strip, strip + 1))
    and @sweep.first == max(@first - sweep.lead, 0)
    and @sweep.end == max(@sweep.first, min(min(strip, @end) + sweep.lead, @breaks.scene.strips()))
}

spec fn Blender.is_between_strips(self, layout: Layout) -> Bool {
  @is_set_up()
    and @whole.width == layout.width
    and @whole.height == layout.height
    and @crop.stride == layout.stride
    and @first - 1 <= @current < @end
    and @is_ahead_of(@current + 1)
    and @sweep.holds(@columns.outline, @current + 1)
}

// Whether it has just been started on these rows.
pub spec fn Blender.is_before(self, layout: Layout, top: Int, bottom: Int) -> Bool {
  @is_between_strips(layout) and @current + 1 == top >> 3 and @covers(bottom - 1)
}

pub spec fn Blender.covers(self, y: Int) -> Bool { y >> 3 < @end }

// Whether it has the weights of row y.
pub spec fn Blender.has_reached(self, layout: Layout, protected: read Mask?, y: Int) -> Bool {
  @is_between_strips(layout) and @current == y >> 3 and @has_shares(protected)
}

// Whether the window's pixels in the current strip have the weights that the model gives them.
spec fn Blender.has_shares(self, protected: read Mask?) -> Bool {
  @weights.has_shares_between(
    @whole.outline(@threshold()),
    protected,
    @crop_left,
    @current,
    @left,
    @right,
  )
}

pub spec fn Blender.can_blend(
  self,
  pixels: [u32],
  layout: Layout,
  protected: read Mask?,
  y: Int,
) -> Bool {
  y < layout.height
    and @covers(y)
    and suits(protected, layout)
    and layout.shows(pixels, @whole, y - 1)
    and (@is_before(layout, y, y + 1) or @has_reached(layout, protected, y - 1))
}

pub spec fn suits(protected: read Mask?, layout: Layout) -> Bool {
  if protected is some(mask) {
    mask.width() == layout.width and mask.height() == layout.height
  } else {
    true
  }
}

proof fn columns_are_known(blender: Blender, strip: Int) {
  require blender.is_set_up(), blender.has_scanned(strip + reach + 1)
  claim stairs.knows(blender.columns, strip - sweep.lead, strip + reach + 1)

  scene = blender.breaks.scene
  prove every other in strip - sweep.lead..strip + reach + 1 {
    stairs.knows_strip(blender.columns, other)
  } by {
    if other < scene.highest() - 1 or other > scene.past_lowest() {
      scenes.far_strip_is_empty(scene, other - 1)
      scenes.far_strip_is_empty(scene, other)
      scenes.far_strip_is_empty(scene, other + 1)
    }
  }
}

proof fn band_has_its_shares(blender: Blender, protected: read Mask?) {
  spec (scene, strip) = (blender.breaks.scene, blender.current)
  spec outline = blender.whole.outline(blender.threshold())

  require blender.is_set_up(), scene.first <= strip < scene.end
  require blender.weights.has_shares(scene.seen(), protected, blender.crop_left, strip)

  claim blender.has_shares(protected)

  prove every row in 0..tile_height {
    every x in blender.left..blender.right {
      every side in 0..4 {
        blender.weights.weight(x, row, side)
          == outline.share(protected, blender.crop_left + x, tile_height * strip + row, side)
      }
    }
  } by {
    y = tile_height * strip + row
    scenes.band_has_its_weights(scene, x, y, side)
    scenes.cropping_keeps_weights(
      blender.whole,
      blender.crop_left,
      blender.crop.width,
      scene.threshold,
      blender.crop_left + x,
      y,
      side,
    )
  }
}
