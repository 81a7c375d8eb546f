// Smooths the stair-step edges in a finished frame, and leaves upright corners sharp.
//
// A pixel is a u32 with four 8-bit channels, in any order. A frame is a buffer of rows.

pub module

import ./src/blender { Blender }
import ./src/layout { Layout }
import ./src/mask
import ./src/saved_row { SavedRow }

// A protected pixel never changes, and its color is never mixed into its neighbors.
pub type Mask = mask.Mask

pub const default_threshold: u8 = 16

// Why a call was refused. It then changes nothing.
pub type Error = stride_too_small | frame_too_small | output_too_small | wrong_mask_size | bad_band

Error is Shown {
  fn text(self) -> Text {
    match self {
      :stride_too_small => "the stride is less than the width"
      :frame_too_small => "the frame's buffer is too small for its rows"
      :output_too_small => "the output buffer is too small for its rows"
      :wrong_mask_size => "the mask isn't the same size as the frame"
      :bad_band => "the band's rows or its height are out of range"
    }
  }
}

// Holds the working memory for frames of one size. Nothing carries over from one call to the next.
pub type Smoother { layout: Layout, blender: Blender, current: SavedRow, next: SavedRow }
  claim @layout.width > 0 or @layout.stride == 0

// Neighboring pixels have an edge between them if a channel differs by more than `threshold`. The
// stride is the number of pixels from the start of one row to the next, if that isn't the width.
pub fn Smoother.new(
  width: Size,
  height: Size,
  threshold: u8 = default_threshold,
  stride: Size? = none,
) -> Smoother fails Error {
  claim fails == (stride is some(given) and given < width)
  claim if succeeds {
    result.layout.width == width and result.layout.height == height
  }

  claim if succeeds and width > 0 { result.layout.stride == (stride else width) }

  // Rows with no pixels take no room, however far apart they are.
  row_step = if width == 0 { 0 } else { stride else width }
  if row_step < width { fail :stride_too_small }
  Smoother {
    layout: Layout { width, height, stride: row_step },
    blender: Blender(width, height, threshold),
    current: SavedRow(width),
    next: SavedRow(width),
  }
}

// Smooths a frame in place.
pub fn Smoother.smooth(edit self, edit frame: [u32], protected: read Mask? = none) fails Error {
  claim never allocates
  claim fails == not @accepts(old frame, protected)
  claim if fails { frame == old frame }

  @smooth_in_bands(edit frame, max(@layout.height, 1), (_, _) => {}, protected)
}

// Smooths a frame in place from the top down, and calls `finished` with each band's first row
// number and its pixels as soon as they're final. The last band may be shorter. If `finished`
// fails, the rows after its band are left as they were.
pub fn Smoother.smooth_in_bands<E>(
  edit self,
  edit frame: [u32],
  band_height: Int,
  finished: fn(Int, [u32]) fails E,
  protected: read Mask? = none,
) fails Error | E {
  claim if band_height < 1 or not @accepts(old frame, protected) { fails and frame == old frame }

  @check(frame, protected)
  if band_height < 1 { fail Error.bad_band }
  if @layout.height == 0 { return }

  @blender.start(frame, @layout, 0, @layout.height)
  @blender.save_row(frame, @layout, protected, 0, edit @current)
  var top = 0
  for y in 0..@layout.height {
    // A row is written only once the next has been blended, which is the last that reads it. So
    // every color that's mixed is an original one.
    is_last = y + 1 == @layout.height
    if not is_last {
      @blender.save_row(frame, @layout, protected, y + 1, edit @next)
    }

    @current.write_to(
      edit frame[@layout.start_of(y)..][..@layout.width],
      @blender.goal(protected, y),
    )
    swap(edit @current, edit @next)

    if is_last or y + 1 - top == band_height {
      finished(top, @layout.band(frame, top, y + 1))
      top = y + 1
    }
  }
}

// Writes the smoothed frame to `output`, which has the same stride.
pub fn Smoother.smooth_into(
  edit self,
  frame: [u32],
  edit output: [u32],
  protected: read Mask? = none,
) fails Error {
  claim never allocates
  claim fails == not (@accepts(frame, protected) and @holds(old output, @layout.height))
  claim if fails { output == old output }

  @smooth_band(frame, 0, @layout.height, edit output, protected)
}

// Writes the smoothed frame's rows from `top` up to `bottom` to the start of `output`, which has
// the same stride. Bands can be made in any order, or on several threads with a Smoother for each.
pub fn Smoother.smooth_band(
  edit self,
  frame: [u32],
  top: Int,
  bottom: Int,
  edit output: [u32],
  protected: read Mask? = none,
) fails Error {
  claim never allocates
  claim succeeds
    == (@accepts(frame, protected)
      and 0 <= top <= bottom <= @layout.height
      and @holds(old output, bottom - top))
  claim if fails { output == old output }

  @check(frame, protected)
  if not (0 <= top <= bottom <= @layout.height) { fail :bad_band }
  band = Layout { ..@layout, height: bottom - top }
  if not band.fits(output) { fail :output_too_small }
  if top == bottom { return }

  @blender.start(frame, @layout, top, bottom)
  for y in top..bottom {
    @blender.write_row(frame, @layout, protected, y, edit output[band.start_of(y - top)..])
  }
}

fn Smoother.check(self, frame: [u32], protected: read Mask?) fails Error {
  if not @layout.fits(frame) { fail :frame_too_small }
  if protected is some(given)
      and (given.width() != @layout.width or given.height() != @layout.height) {
    fail :wrong_mask_size
  }
}

// The claims above are written in terms of these definitions, which are never compiled.

spec fn Smoother.accepts(self, frame: [u32], protected: read Mask?) -> Bool {
  @holds(frame, @layout.height)
    and if protected is some(given) {
      given.width() == @layout.width and given.height() == @layout.height
    } else {
      true
    }
}

spec fn Smoother.holds(self, buffer: [u32], rows: Int) -> Bool {
  rows == 0 or @layout.width == 0 or (rows - 1) * @layout.stride + @layout.width <= buffer.size
}
