// Smooths a frame in place, from the top down.
//
// A row is written only once the one below has been mixed, which is the last that reads it. So
// every color that's mixed is an original one.
import ./blender { Blender, suits }
import ./job as jobs { Job, like_frame }
import ./layout { Layout }
import ./mask { Mask }
import ./saved_row { SavedRow }

// Holds the new colors of the next row to be written, and of the one below it.
pub type InPlace { row_to_write: SavedRow, row_below: SavedRow }

pub fn InPlace.new(width: Size) -> InPlace {
  claim result.has_width(width)

  InPlace { row_to_write: SavedRow(width), row_below: SavedRow(width) }
}

// Gets ready to smooth a frame, and writes nothing yet.
internal inline fn InPlace.start(
  edit self,
  edit blender: Blender,
  frame: [u32],
  layout: Layout,
  protected: read Mask?,
) {
  proved require @has_width(layout.width), blender.can_hold(layout.width, layout.height)
  proved require not layout.is_empty(), layout.fits(frame), suits(protected, layout)
  claim blender.threshold() == (old blender).threshold()
  claim @is_done_above(0, blender, frame, frame, layout, protected)

  blender.start(frame, layout, layout.whole())
  blender.save_row(frame, layout, protected, 0, edit @row_to_write)
}

// Carries on with the rows from `top` up to `bottom`.
internal fn InPlace.smooth_rows(
  edit self,
  edit blender: Blender,
  edit frame: [u32],
  layout: Layout,
  protected: read Mask?,
  top: Size,
  bottom: Size,
  drawn: ProofOnly<List<u32>>,
) {
  proved require @is_done_above(top, blender, frame, drawn, layout, protected)
  proved require top <= bottom <= layout.height
  claim never panics
  claim terminates
  claim blender.threshold() == (old blender).threshold()
  claim @is_done_above(bottom, blender, frame, drawn, layout, protected)
  claim every i in 0..min(top * layout.stride, frame.size) { frame[i] == (old frame)[i] }

  spec job = blender.job(drawn, layout, protected)
  for y in top..bottom {
    invariant @is_done_above(y, blender, frame, drawn, layout, protected)

    proof later_rows_are_original(job, layout, frame, drawn, y)
    if y + 1 < layout.height {
      blender.save_row(frame, layout, protected, y + 1, edit @row_below)
    }

    spec (before, goal) = (frame, blender.goal(protected, y))
    @row_to_write.write_at(edit frame, layout, y, proof_only(goal))
    proof jobs.one_more_row(job, goal, frame, before, drawn, like_frame(layout), layout.whole())
    swap(edit @row_to_write, edit @row_below)
  }
}

// The claims on smoothing in place are written in terms of these definitions.

pub spec fn InPlace.has_width(self, width: Int) -> Bool {
  @row_to_write.has_width(width) and @row_below.has_width(width)
}

// Whether a frame has been smoothed down to row y, whose new colors are saved.
pub spec fn InPlace.is_done_above(
  self,
  y: Int,
  blender: Blender,
  frame: [u32],
  drawn: [u32],
  layout: Layout,
  protected: read Mask?,
) -> Bool {
  job = blender.job(drawn, layout, protected)
  0 <= y <= layout.height
    and @has_width(layout.width)
    and suits(protected, layout)
    and job.has_window(frame, drawn, like_frame(layout), layout.whole().above(y))
    and blender.is_started_on(drawn, layout, layout.whole())
    and blender.has_reached(layout, protected, min(y, layout.height - 1))
    and (y == layout.height or @row_to_write.holds(blender.goal(protected, y)))
}

proof fn later_rows_are_original(job: Job, layout: Layout, frame: [u32], drawn: [u32], top: Int) {
  require job.has_window(frame, drawn, like_frame(layout), layout.whole().above(top))
  require layout.shows(drawn, job.picture, 0), top >= 0
  claim layout.shows(frame, job.picture, top)
}
