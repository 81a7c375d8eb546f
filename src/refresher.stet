// Smooths the stale parts of an output buffer again, and lists what that changed.
part proofs/refresher

import ./blender { Blender, suits }
import ./changes { bounds_changes }
import ./job as jobs { Job, like_frame }
import ./layout as layouts { Layout }
import ./mask { Mask }
import ./record as records { Record }
import ./rectangle { Rectangle }

// Holds a row's new colors while they're compared with the output's.
pub type Refresher { row_to_compare: List<u32> }

pub fn Refresher.new(width: Size) -> Refresher {
  claim result.has_width(width)

  Refresher { row_to_compare: List.filled(width, u32(0)) }
}

// Updates each block of a record's stale cells, and lists the part of it that changed.
internal fn Refresher.update_stale(
  edit self,
  edit blender: Blender,
  frame: [u32],
  layout: Layout,
  protected: read Mask?,
  edit output: [u32],
  edit record: Record,
) {
  spec job = (old blender).job(frame, layout, protected)
  spec shown = layout.picture_in(old output)
  proved require @can_refresh(blender, layout), layout.fits(frame), layout.fits(output)
  proved require suits(protected, layout)
  proved require record.width == layout.width, record.height == layout.height
  proved require not record.is_unused(), record.changes().is_empty()
  proved require record.last_threshold() == blender.threshold()
  claim never panics
  claim terminates
  claim @can_refresh(blender, layout) and blender.threshold() == job.threshold
  claim has_refreshed(job, layout, output, old output, record, old record)
  claim record.is_up_to_date() and record.is_listing(old record, shown, layout.picture_in(output))

  proof records.listing_starts(record, record, shown)
  if layout.is_empty() { return }

  for row in 0..record.rows() {
    invariant record.has_reached(0, row) and record.changes().size <= row * record.columns()

    var column = record.next_stale(0, row)
    while column < record.columns() {
      // Each cell adds one rectangle to the list at most, so there's always room.
      invariant record.is_next(column, row)
        and record.changes().size <= row * record.columns() + column

      // The windows so far are smoothed, and all that they changed is listed.
      invariant record.is_listing(old record, shown, layout.picture_in(output))
      invariant has_refreshed(job, layout, output, old output, record, old record)
      decreases record.columns() - column

      spec (last, before) = (record, output)
      window = record.take_window(column, row)
      changed = @update_window(edit blender, frame, layout, protected, window, edit output)
      record.list(changed)
      proof {
        records.window_is_listed(
          record,
          last,
          old record,
          window,
          changed,
          shown,
          layout.picture_in(before),
          layout.picture_in(output),
        )
        one_more_window(job, layout, output, before, old output, record, last, old record, window)
      }

      column = record.next_stale(column + 1, row)
    }
  }
}

// Smooths a window into its own place in `output`. Returns the smallest rectangle that holds every
// pixel that changed.
fn Refresher.update_window(
  edit self,
  edit blender: Blender,
  frame: [u32],
  layout: Layout,
  protected: read Mask?,
  window: Rectangle,
  edit output: [u32],
) -> Rectangle {
  spec job = (old blender).job(frame, layout, protected)
  spec shown = layout.picture_in(old output)
  proved require @can_refresh(blender, layout), layout.fits(frame), layout.fits(output)
  proved require suits(protected, layout)
  proved require window.is_inside(layout.width, layout.height), not window.is_empty()
  claim never panics
  claim terminates
  claim @can_refresh(blender, layout) and blender.threshold() == job.threshold
  claim job.has_window(output, old output, like_frame(layout), window)
  claim result.is_within(window) and bounds_changes(result, shown, layout.picture_in(output))

  var changed = Rectangle(0, 0, 0, 0)
  blender.start(frame, layout, window)
  for y in window.y..window.bottom() {
    invariant blender.is_at_row(frame, layout, protected, window, y)

    // The rows so far are smoothed, and `changed` is the box of what that changed.
    invariant job.has_window(output, old output, like_frame(layout), window.above(y))
    invariant changed.is_within(window.above(y))
    invariant bounds_changes(changed, shown, layout.picture_in(output))

    spec before = output
    blender.write_row(frame, layout, protected, y, edit @row_to_compare)
    in_row = changes.update_row(@row_to_compare[..window.width], edit output, layout, window.x, y)
    so_far = changed.joined(in_row)
    proof {
      goal = blender.goal(protected, y)
      jobs.one_more_row(job, goal, output, before, old output, like_frame(layout), window)
      changes.changes_add_up(
        changed,
        in_row,
        so_far,
        shown,
        layout.picture_in(before),
        layout.picture_in(output),
      )
    }

    changed = so_far
  }

  changed
}

// The claims on refreshing are written in terms of these definitions.

pub spec fn Refresher.has_width(self, width: Int) -> Bool { @row_to_compare.size == width }

// Whether it and the blender have the memory for a frame.
spec fn Refresher.can_refresh(self, blender: Blender, layout: Layout) -> Bool {
  layout.is_empty() or (@has_width(layout.width) and blender.can_hold(layout.width, layout.height))
}

// Whether `output` has the smoothed pixels that were due in the record `start`, and aren't stale
// any more.
pub spec fn has_refreshed(
  job: Job,
  layout: Layout,
  output: [u32],
  before: [u32],
  record: Record,
  start: Record,
) -> Bool {
  job.has_smoothed(
    output,
    before,
    like_frame(layout),
    (x, y) => start.is_due(job.threshold, x, y) and not record.is_stale(x, y),
  )
}
