// The calls that a user makes. Each checks its arguments, and hands the work to another module.
import ./blender { Blender }
import ./in_place { InPlace }
import ./job { Job, from_corner, like_frame }
import ./layout { Layout }
import ./mask { Mask }
import ./record as records { Record }
import ./rectangle { Rectangle }
import ./refresher { Refresher, has_refreshed }
import ./refusals { Error, accepts, can_hold, check_frame, is_at_fault }
import ./windows { write_window }

pub const default_threshold: u8 = 16

// Holds the working memory for frames of one size. Only the threshold carries over from one call to
// the next.
pub type Smoother { layout: Layout, blender: Blender, in_place: InPlace, refresher: Refresher }
  claim @layout.width > 0 or @layout.stride == 0
  claim @layout.is_empty() or @blender.can_hold(@layout.width, @layout.height)
  claim @layout.is_empty() or @in_place.has_width(@layout.width)
  claim @layout.is_empty() or @refresher.has_width(@layout.width)
  claim every pub method { @layout == old @layout }
  claim every pub method except [set_threshold] { @threshold() == (old self).threshold() }

// Neighboring pixels have an edge between them if a channel differs by more than `threshold`. The
// stride is the number of pixels from the start of one row to the next, if that isn't the width.
pub fn Smoother.new(
  width: Size,
  height: Size,
  threshold: u8 = default_threshold,
  stride: Size? = none,
) -> Smoother fails Error {
  claim fails == (stride is some(given) and given < width)
  claim succeeds or fails :stride_too_small
  claim if succeeds {
    result.layout.width == width and result.layout.height == height
  }

  claim if succeeds and width > 0 { result.layout.stride == (stride else width) }
  claim if succeeds { result.threshold() == threshold }

  // Rows with no pixels take no room, however far apart they are.
  row_step = if width == 0 { 0 } else { stride else width }
  if row_step < width { fail :stride_too_small }

  // A frame with no rows needs no working memory, however wide it is.
  columns = if height == 0 { 0 } else { width }
  Smoother {
    layout: Layout { width, height, stride: row_step },
    blender: Blender(columns, height, threshold),
    in_place: InPlace(columns),
    refresher: Refresher(columns),
  }
}

// Returns the threshold that was last set, or else the one that the smoother was made with.
pub fn Smoother.threshold(self) -> u8 {
  claim never allocates
  claim never panics
  claim terminates

  @blender.threshold()
}

// Changes the threshold, from the next call on. That includes `refresh`, with no need for a mark.
pub fn Smoother.set_threshold(edit self, threshold: u8) {
  claim never allocates
  claim never panics
  claim terminates
  claim @threshold() == threshold
  claim if threshold == (old self).threshold() { identical(self, old self) }

  @blender.set_threshold(threshold)
}

// Smooths a frame in place.
pub fn Smoother.smooth(edit self, edit frame: [u32], protected: read Mask? = none) fails Error {
  claim never allocates
  claim never panics
  claim terminates
  claim fails == not accepts(@layout, old frame, protected)
  claim if fails error {
    frame == old frame and is_at_fault(error, @layout, old frame, protected)
  }

  claim if succeeds {
    @job(old frame, protected).has_window(frame, old frame, like_frame(@layout), @layout.whole())
  }

  @smooth_in_bands(edit frame, max(@layout.height, 1), (_, _) => {}, protected)
}

// Smooths a frame in place from the top down, and calls `finished` with each band's first row
// number and its pixels as soon as they're final. The last band may be shorter. If `finished`
// fails, it isn't called again, and the call fails too once the rest of the frame is smoothed.
pub fn Smoother.smooth_in_bands<E>(
  edit self,
  edit frame: [u32],
  band_height: Int,
  finished: fn(Int, [u32]) fails E,
  protected: read Mask? = none,
) fails Error | E {
  spec is_valid = band_height >= 1 and accepts(old @layout, old frame, protected)
  claim never panics
  claim terminates
  claim if is_valid { never fails Error } else { fails Error and frame == old frame }
  claim if fails Error(error) {
    is_at_fault(error, @layout, old frame, protected) or (error is :bad_band and band_height < 1)
  }

  // The frame is never left half done, even if `finished` fails.
  claim if is_valid {
    @job(old frame, protected).has_window(frame, old frame, like_frame(@layout), @layout.whole())
  }

  check_frame(@layout, frame, protected)
  if band_height < 1 { fail Error.bad_band }
  if @layout.is_empty() {
    for top in 0..@layout.height by band_height { finished(top, []) }
    return
  }

  @in_place.start(edit @blender, frame, @layout, protected)
  spec drawn = frame
  var top = 0
  while top < @layout.height {
    // The bands so far are smoothed, and the rows below them are as they were drawn.
    invariant @in_place.is_done_above(top, @blender, frame, drawn, @layout, protected)
    decreases @layout.height - top

    bottom = top + min(band_height, @layout.height - top)
    @in_place.smooth_rows(
      edit @blender,
      edit frame,
      @layout,
      protected,
      top,
      bottom,
      proof_only(drawn),
    )
    band = @layout.band(frame, top, bottom)
    claim_here(proof_only(@is_final(band, top, bottom, frame, old frame, protected)))
    finished(top, band) catch failure {
      @in_place.smooth_rows(
        edit @blender,
        edit frame,
        @layout,
        protected,
        bottom,
        @layout.height,
        proof_only(drawn),
      )
      fail failure
    }

    top = bottom
  }
}

// Writes the smoothed frame to `output`, which has the same stride.
pub fn Smoother.smooth_into(
  edit self,
  frame: [u32],
  edit output: [u32],
  protected: read Mask? = none,
) fails Error {
  claim never allocates
  claim never panics
  claim terminates
  claim fails
    == not (accepts(@layout, frame, protected) and can_hold(old output, @layout, @layout.height))
  claim if fails { output == old output }
  claim if fails error {
    is_at_fault(error, @layout, frame, protected)
      or (error is :output_too_small and not can_hold(output, @layout, @layout.height))
  }

  claim if succeeds {
    @job(frame, protected).has_window(output, old output, like_frame(@layout), @layout.whole())
  }

  @smooth_band(frame, 0, @layout.height, edit output, protected)
}

// Writes the smoothed frame's rows from `top` up to `bottom` to the start of `output`, which has
// the same stride. Bands can be made in any order, or on several threads with a Smoother for each.
pub fn Smoother.smooth_band(
  edit self,
  frame: [u32],
  top: Int,
  bottom: Int,
  edit output: [u32],
  protected: read Mask? = none,
) fails Error {
  claim never allocates
  claim never panics
  claim terminates
  claim succeeds
    == (accepts(@layout, frame, protected)
      and 0 <= top <= bottom <= @layout.height
      and can_hold(old output, @layout, bottom - top))
  claim if fails { output == old output }
  claim if fails error {
    is_at_fault(error, @layout, frame, protected)
      or (error is :bad_band and not (0 <= top <= bottom <= @layout.height))
      or (error is :output_too_small and not can_hold(output, @layout, bottom - top))
  }

  claim if succeeds {
    window = @layout.rows(top, bottom)
    @job(frame, protected)
      .has_window(output, old output, from_corner(window, @layout.stride), window)
  }

  check_frame(@layout, frame, protected)
  if not (0 <= top <= bottom <= @layout.height) { fail :bad_band }
  band = Layout { ..@layout, height: bottom - top }
  if not band.fits(output) { fail :output_too_small }
  write_window(
    edit @blender,
    frame,
    @layout,
    protected,
    @layout.rows(top, bottom),
    edit output,
    band,
  )
}

// Writes one rectangle of the smoothed frame to the start of `output`, whose stride is the window's
// width unless it's given. The pixels and the mask outside the window still count.
pub fn Smoother.smooth_window(
  edit self,
  frame: [u32],
  window: Rectangle,
  edit output: [u32],
  protected: read Mask? = none,
  stride: Size? = none,
) fails Error {
  spec row_step = stride else window.width
  spec is_inside = window.is_inside(old @layout.width, old @layout.height)
  spec is_large_enough =
    window.is_empty() or (window.height - 1) * row_step + window.width <= old output.size
  claim never allocates
  claim never panics
  claim terminates
  claim succeeds
    == (accepts(@layout, frame, protected)
      and is_inside
      and row_step >= window.width
      and is_large_enough)
  claim if fails { output == old output }
  claim if fails error {
    is_at_fault(error, @layout, frame, protected)
      or (error is :bad_window and not is_inside)
      or (error is :stride_too_small and row_step < window.width)
      or (error is :output_too_small and not is_large_enough)
  }

  claim if succeeds {
    @job(frame, protected).has_window(output, old output, from_corner(window, row_step), window)
  }

  check_frame(@layout, frame, protected)
  if not window.is_inside(@layout.width, @layout.height) { fail :bad_window }
  if (stride else window.width) < window.width { fail :stride_too_small }
  target = Layout { width: window.width, height: window.height, stride: stride else window.width }
  if not (target.is_empty() or target.fits(output)) { fail :output_too_small }
  write_window(edit @blender, frame, @layout, protected, window, edit output, target)
}

// Returns a window that holds every pixel whose result could change if a rectangle is redrawn, or
// its protection is changed. The parts of the rectangle that are outside the frame are ignored.
pub fn Smoother.affected_window(self, redrawn: Rectangle) -> Rectangle {
  claim never allocates
  claim never panics
  claim result.is_inside(@layout.width, @layout.height)
  claim every x in 0..@layout.width {
    every y in 0..@layout.height {
      result.contains(x, y) == redrawn.is_near(x, y, 64, @layout.width, @layout.height)
    }
  }

  redrawn.affected_window(@layout.width, @layout.height)
}

// Brings `output`, which has the frame's stride, up to date with the record's marks, and clears
// them. The record then lists the rectangles that changed. Each output buffer needs its own record.
// If the threshold isn't that of the record's last refresh, the whole frame counts as marked.
pub fn Smoother.refresh(
  edit self,
  frame: [u32],
  edit output: [u32],
  edit record: Record,
  protected: read Mask? = none,
) fails Error {
  spec has_size = old record.width == old @layout.width and old record.height == old @layout.height
  claim never allocates
  claim never panics
  claim terminates
  claim succeeds
    == (accepts(@layout, frame, protected)
      and can_hold(old output, @layout, @layout.height)
      and has_size)
  claim if fails { output == old output and identical(record, old record) }
  claim if fails error {
    is_at_fault(error, @layout, frame, protected)
      or (error is :output_too_small and not can_hold(output, @layout, @layout.height))
      or (error is :wrong_record_size and not has_size)
  }

  claim record.has_same_size(old record)
  claim if succeeds {
    has_refreshed(@job(frame, protected), @layout, output, old output, record, old record)
  }

  claim if succeeds { record.is_up_to_date() }
  claim if succeeds { record.last_threshold() == @threshold() }
  claim if succeeds { record.lists_only_due(old record, @threshold()) }
  claim if succeeds and (old record).is_unused() { record.lists_whole_frame() }
  claim if succeeds and not (old record).is_unused() {
    records.are_changes(
      record.changes(),
      @layout.picture_in(old output),
      @layout.picture_in(output),
    )
  }

  check_frame(@layout, frame, protected)
  if not @layout.fits(output) { fail :output_too_small }
  if record.width != @layout.width or record.height != @layout.height { fail :wrong_record_size }

  record.use_threshold(@threshold())
  if record.start_refresh() {
    write_window(edit @blender, frame, @layout, protected, @layout.whole(), edit output, @layout)
    return
  }

  @refresher.update_stale(edit @blender, frame, @layout, protected, edit output, edit record)
}

// Makes a claim partway through a function, and does nothing.
inline fn claim_here(fact: ProofOnly<Bool>) {
  proved require fact
}

// The claims above are written in terms of these definitions, which are never compiled.

spec fn Smoother.job(self, frame: [u32], protected: read Mask?) -> Job {
  Job { picture: @layout.picture_in(frame), threshold: @threshold(), protected }
}

// Whether a band is some rows of a frame that has been smoothed as far as the last of them.
spec fn Smoother.is_final(
  self,
  band: [u32],
  top: Int,
  bottom: Int,
  frame: [u32],
  drawn: [u32],
  protected: read Mask?,
) -> Bool {
  (start, end) = (top * @layout.stride, (bottom - 1) * @layout.stride + @layout.width)
  0 <= start <= end <= frame.size
    and band == frame[start..end]
    and @job(drawn, protected)
      .has_window(frame, drawn, like_frame(@layout), @layout.whole().above(bottom))
}
