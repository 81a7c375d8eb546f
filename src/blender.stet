// Works out a frame's new colors, a row at a time. It never writes to the frame.
//
// Each step works on a strip of rows, and runs some strips ahead of the next step. So only the
// strips in between are kept, and their pixels are still in the cache when they're mixed.
//
// Only the columns near a window can affect it. So those are taken as a narrower frame, called the
// *crop*, and the steps see nothing else. Their columns all count from its left.
//
// Each step is made with memory for the whole frame. It `can_hold` any crop, and after `set_width`
// it `has_width` of just one.
part proofs/blender

import ./areas { max_tread }
import ./breaks { Breaks }
import ./gaps { Gaps }
import ./job { Job }
import ./layout as layouts { Layout }
import ./margin { Margin }
import ./mask { Mask }
import ./mixing { Goal }
import ./model { Picture }
import ./prefetcher { Prefetcher }
import ./rectangle { Rectangle }
import ./saved_row { SavedRow }
import ./scene as scenes { Scene, reach }
import ./stairs
import ./sweep { Sweep }
import ./tile { tile_height, tile_width }
import ./turns { Edges }
import ./weights { StripWeights }

// The band is in the strips from `first` up to `end`, and the weights are those of `current`.
// The crop starts at the frame's column `crop_left`, and the window is the crop's columns from
// `left` up to `right`.
pub type Blender {
  breaks: Breaks,
  gaps: Gaps,
  margin: Margin,
  rows: Edges,
  columns: Edges,
  sweep: Sweep,
  weights: StripWeights,
  first: Int = 0,
  end: Int = 0,
  crop: Layout = Layout { width: 0, height: 0, stride: 0 },
  crop_left: Size = 0,
  left: Size = 0,
  right: Size = 0,
  current: Int = 0,
  ahead: Prefetcher = Prefetcher {},
  whole: ProofOnly<Picture> = proof_only(Picture { width: 0, height: 0, rows: [] }),
}

pub fn Blender.new(width: Size, height: Size, threshold: u8) -> Blender {
  claim result.can_hold(width, height) and result.threshold() == threshold

  // A frame needs a blank strip above it and another below.
  strips = min(2 * reach, height.ceil_div(tile_height) + 2)
  Blender {
    breaks: Breaks(width, strips, threshold),
    gaps: Gaps(width, min(strips, reach)),
    margin: Margin(width),
    rows: Edges(width, 2),
    columns: Edges(width, strips),
    sweep: Sweep(width, height),
    weights: StripWeights(width),
  }
}

pub fn Blender.threshold(self) -> u8 { @breaks.threshold }

// This is only for use between windows. Each `start` finds its breaks afresh, so none are kept from
// the old threshold.
internal fn Blender.set_threshold(edit self, threshold: u8) { @breaks.threshold = threshold }

// Gets ready to blend a window of a frame. The rows that it's in are called the band.
internal fn Blender.start(edit self, pixels: [u32], layout: Layout, window: Rectangle) {
  require window.is_inside(layout.width, layout.height), not window.is_empty()
  proved require @can_hold(layout.width, layout.height), layout.fits(pixels)
  claim never panics
  claim terminates
  claim @is_before(layout, window.y, window.bottom()) and @threshold() == (old self).threshold()
  claim @is_started_on(pixels, layout, window)

  (@first, @end) = (window.y / tile_height, window.bottom().ceil_div(tile_height))
  @current = @first - 1
  @crop_around(layout, window)
  @whole = proof_only(layout.picture_in(pixels))
  @breaks.scene = proof_only(
    Scene {
      picture: @whole.cropped(@crop_left, @crop.width),
      threshold: @breaks.threshold,
      first: @first,
      end: @end,
    }
  )
  (@rows.outline, @columns.outline) =
    (proof_only(@breaks.scene.seen()), proof_only(@breaks.scene.seen()))
  proof {
    layouts.buffer_shows_picture(layout, pixels)
    layouts.crop_shows_picture(layout, @crop, pixels, @whole, @crop_left, 0)
  }

  cropped = pixels[@crop_left..]
  @scan_above(cropped)

  // Stairs that start above the band may reach into it, so the sweep starts there too.
  @margin.restart()
  @sweep.restart(max(@first - sweep.lead, 0))
  highest = max(@first - reach, 0)
  proof { margin.starts_beside_band(@margin, @breaks.scene, @end) }

  for strip in highest - reach..@first {
    invariant @is_ahead_of(strip) and @sweep.holds(@columns.outline, strip)

    @look_ahead(cropped, strip)
    proof columns_are_known(self, strip)
    @sweep.skip_strip(@columns, strip)
  }
}

// Chooses the crop, in whole words, and sets each step to its width.
fn Blender.crop_around(edit self, layout: Layout, window: Rectangle) {
  proved require @can_hold(layout.width, layout.height)
  proved require window.is_inside(layout.width, layout.height), not window.is_empty()
  claim never panics
  claim terminates
  claim @can_hold(layout.width, layout.height)
    and @is_cropped(layout.width, layout.height)
    and @crop.stride == layout.stride
  claim @has_columns(window.x, window.right()) and @threshold() == (old self).threshold()

  @crop_left = max(window.x - max_tread, 0) / tile_width * tile_width
  width = min((window.right() + max_tread).round_up(tile_width), layout.width) - @crop_left
  @crop = Layout { ..layout, width }
  (@left, @right) = (window.x - @crop_left, window.right() - @crop_left)
  @breaks.set_width(width)
  @gaps.set_width(width)
  @margin.set_width(width)
  @rows.set_width(width)
  @columns.set_width(width)
  @weights.set_width(width)
}

// Scans the strips above the band, going up. Here and in the next few, `pixels` are the crop's.
inline fn Blender.scan_above(edit self, pixels: [u32]) {
  spec scene = (old self).breaks.scene
  proved require @is_set_up(), @crop.shows(pixels, scene.picture, 0)
  claim @has_same_band(old self) and @is_set_up() and @current == old @current
  claim @breaks.holds(scene.highest() - 1, @first)
    and @columns.holds(:columns, scene.highest() - 1, scene.highest())

  // The strips just outside the ones that matter are made blank.
  highest = max(@first - reach, 0)
  @clear_strip(highest - 1)
  @margin.restart()
  for strip in reverse highest..@first {
    invariant @breaks.holds(highest - 1, highest)
      and @breaks.holds(strip, @first)
      and @margin.follows(scene, strip - 1)

    @margin.scan(edit @breaks, pixels, @crop, strip)
  }
}

inline fn Blender.clear_strip(edit self, strip: Int) {
  spec scene = (old self).breaks.scene
  proved require @columns.outline == scene.seen(),
    @breaks.has_width(scene.picture.width),
    @gaps.has_width(scene.picture.width),
    @columns.has_width(scene.picture.width)
  proved require strip < scene.highest() or strip >= scene.past_lowest()
  claim @breaks.keeps_all_but(old @breaks, strip) and @breaks.holds(strip, strip + 1)
  claim @gaps.keeps_all_but(old @gaps, strip) and @gaps.holds(scene.seen(), strip, strip + 1)
  claim @columns.keeps_all_but(old @columns, strip) and @columns.holds(:columns, strip, strip + 1)

  proof scenes.far_strip_is_empty(scene, strip)
  @breaks.clear(strip)
  @gaps.clear(strip, @columns.outline)
  @columns.clear(strip)
  proof breaks.blank_strip_is_held(@breaks, strip)
}

// Does the steps that run ahead of a strip.
fn Blender.look_ahead(edit self, pixels: [u32], strip: Int) {
  spec scene = (old self).breaks.scene
  proved require @is_set_up(), @is_ahead_of(strip), @sweep.holds(@columns.outline, strip)
  proved require scene.highest() - reach <= strip < @end,
    @crop.shows(pixels, scene.picture, tile_height * (strip + reach) - 1)
  claim never panics
  claim terminates
  claim @has_same_band(old self) and @is_set_up() and @current == old @current
  claim @is_ahead_of(strip + 1) and @sweep.holds(@columns.outline, strip)
  claim if strip >= @first { @rows.holds(:rows, strip, strip + 2) }

  @scan_ahead(pixels, strip + reach)
  strips = @crop.height.ceil_div(tile_height)
  if max(@first - sweep.lead, 0) <= strip + sweep.lead < min(@end + sweep.lead, strips) {
    proof columns_are_known(self, strip)
    @sweep.find(@columns, strip + sweep.lead)
  }

  // A row's treads are along its top and the next row's.
  if @first <= strip + 1 < strips {
    @rows.find(@breaks, @gaps, :rows, strip + 1)
  } else if strip + 1 == strips {
    @rows.clear(strips)
  }
}

// Finds the next strip's breaks, unless it's above the band, and then its gaps and its columns'
// edges.
inline fn Blender.scan_ahead(edit self, pixels: [u32], strip: Int) {
  spec scene = (old self).breaks.scene
  proved require @is_set_up(), @has_scanned(strip), scene.highest() <= strip < @end + reach
  proved require @crop.shows(pixels, scene.picture, tile_height * strip - 1)
  claim @has_same_band(old self) and @is_set_up() and @has_scanned(strip + 1)

  past_lowest = min(@end + reach, @crop.height.ceil_div(tile_height))
  if strip < past_lowest {
    if strip >= @end {
      @margin.scan(edit @breaks, pixels, @crop, strip)
    } else if strip >= @first {
      @breaks.scan(pixels, @crop, strip)
    }

    @gaps.find(@breaks, pixels, @crop, strip)
    @columns.find(@breaks, @gaps, :columns, strip)
  } else if strip == past_lowest {
    @clear_strip(strip)
  }
}

// Puts the new colors of row y in `saved`. This or `write_row` has to be called for each row in
// turn. They don't use the colors of any row before the previous one.
internal fn Blender.save_row(
  edit self,
  pixels: [u32],
  layout: Layout,
  protected: read Mask?,
  y: Size,
  edit saved: SavedRow,
) {
  proved require @can_blend(pixels, layout, protected, y), saved.has_width(layout.width)
  proved require @has_columns(0, layout.width)
  claim never panics
  claim terminates
  claim @has_same_band(old self) and @has_reached(layout, protected, y)
  claim saved.has_width(layout.width) and saved.holds(@goal(protected, y))

  cropped = @reach_row(pixels, layout, protected, y)
  saved.mix(cropped, @crop, @weights, y, edit @ahead, @goal(protected, y))
}

// Writes the window's part of the new row y to the start of `output`.
internal fn Blender.write_row(
  edit self,
  pixels: [u32],
  layout: Layout,
  protected: read Mask?,
  y: Size,
  edit output: [u32],
) {
  proved require @can_blend(pixels, layout, protected, y), @window_width() <= output.size
  claim never panics
  claim terminates
  claim @has_same_band(old self) and @has_reached(layout, protected, y)
  claim @goal(protected, y).is_written_over(output, old output, 0)

  cropped = @reach_row(pixels, layout, protected, y)
  mixing.write_row(
    cropped,
    @crop,
    @weights,
    y,
    @left,
    @right,
    edit @ahead,
    edit output,
    @goal(protected, y),
  )
}

// Gets the weights of row y, and returns the crop's pixels.
inline fn Blender.reach_row(
  edit self,
  pixels: [u32],
  layout: Layout,
  protected: read Mask?,
  y: Size,
) -> [u32] {
  from pixels
  proved require @can_blend(pixels, layout, protected, y)
  claim @has_same_band(old self) and @has_reached(layout, protected, y)
  claim @crop.shows(result, @breaks.scene.picture, y - 1)

  proof layouts.crop_shows_picture(layout, @crop, pixels, @whole, @crop_left, y - 1)
  cropped = pixels[@crop_left..]
  if y / tile_height > @current { @next_strip(cropped, proof_only(layout), protected) }
  cropped
}

// `pixels` are the crop's.
fn Blender.next_strip(edit self, pixels: [u32], layout: ProofOnly<Layout>, protected: read Mask?) {
  proved require @is_between_strips(layout), @current + 1 < @end, suits(protected, layout)
  proved require @crop.shows(
    pixels,
    @breaks.scene.picture,
    min(tile_height * (@current + 2), layout.height) - 1,
  )
  claim never panics
  claim terminates
  claim @has_same_band(old self) and @is_between_strips(layout) and @current == old @current + 1
  claim @has_shares(protected)

  @current += 1
  @look_ahead(pixels, @current)

  // A short band has been scanned by now, and the next one is likely to start where it ends.
  upcoming = @current + min(reach + 1, @end - @first + 1)
  prove @crop.shows_row(pixels, @breaks.scene.picture, @crop.height - 1)
  @ahead.next = @crop.start_of(min(tile_height * upcoming, @crop.height))
  proof columns_are_known(self, @current)
  @weights.set_short_ramps(@rows, @columns, @current, pixels, edit @ahead)
  @weights.add_long_rows(@rows, @current)
  @weights.add_long_columns(edit @sweep, @columns, @current)
  if protected is some(given) {
    @weights.leave_out(given, @crop_left, @current, @rows.outline)
  }

  proof band_has_its_shares(self, protected)
}

// For proofs, says what row y should become.
pub inline fn Blender.goal(self, protected: read Mask?, y: Size) -> ProofOnly<Goal> {
  claim result == Goal {
    picture: @whole,
    threshold: @breaks.scene.threshold,
    protected,
    crop_left: @crop_left,
    y,
    left: @left,
    right: @right,
  }

  proof_only(
    Goal {
      picture: @whole,
      threshold: @breaks.scene.threshold,
      protected,
      crop_left: @crop_left,
      y,
      left: @left,
      right: @right,
    }
  )
}
