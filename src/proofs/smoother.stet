// Why writing a row at a time smooths a buffer, and leaves the rest of it alone.
part of smoother

spec fn Smoother.job(self, frame: [u32], protected: read Mask?, left: Int, right: Int) -> Goal {
  Goal { picture: @layout.picture_in(frame), threshold: @threshold(), protected, y: 0, left, right }
}

// This is `has_smoothed`, for a loop that's changing the Smoother.
spec fn has_rows(
  layout: Layout,
  job: Goal,
  output: [u32],
  before: [u32],
  top: Int,
  bottom: Int,
) -> Bool {
  opaque

  claim if result { output.size == before.size }

  output.size == before.size and every i in 0..output.size {
    output[i]
      == if layout.stride > 0
          and i % layout.stride < layout.width
          and top + i / layout.stride < bottom {
            job.picture.smoothed(
              job.threshold,
              job.protected,
              job.left + i % layout.stride,
              top + i / layout.stride,
            )
          } else {
            before[i]
          }
  }
}

// Whether a frame has been smoothed in place down to row y, whose new colors are saved.
spec fn Smoother.is_done_above(
  self,
  y: Int,
  frame: [u32],
  drawn: [u32],
  protected: read Mask?,
) -> Bool {
  job = @job(drawn, protected, 0, @layout.width)
  0 <= y <= @layout.height
    and not @layout.is_empty()
    and suits(protected, @layout)
    and @layout.shows(drawn, job.picture, 0)
    and has_rows(@layout, job, frame, drawn, 0, y)
    and @blender.picture() == job.picture
    and @blender.has_columns(0, @layout.width)
    and @blender.covers(@layout.height - 1)
    and @blender.has_reached(@layout, protected, min(y, @layout.height - 1))
    and (y == @layout.height or @current.holds(Goal { ..job, y }))
}

proof fn rows_are_smoothed(
  smoother: Smoother,
  output: [u32],
  before: [u32],
  frame: [u32],
  protected: read Mask?,
  top: Int,
  bottom: Int,
) {
  require has_rows(
    smoother.layout,
    smoother.job(frame, protected, 0, smoother.layout.width),
    output,
    before,
    top,
    bottom,
  )
  claim smoother.has_smoothed(output, before, frame, protected, top, bottom)

  unfold has_rows(
    smoother.layout,
    smoother.job(frame, protected, 0, smoother.layout.width),
    output,
    before,
    top,
    bottom,
  )
}

proof fn window_is_smoothed(
  smoother: Smoother,
  output: [u32],
  before: [u32],
  target: Layout,
  frame: [u32],
  protected: read Mask?,
  window: Rectangle,
) {
  spec job = smoother.job(frame, protected, window.x, window.x + window.width)

  require target.width == window.width,
    has_rows(target, job, output, before, window.y, window.y + window.height)

  claim smoother.has_window(output, before, target.stride, frame, protected, window)

  unfold has_rows(target, job, output, before, window.y, window.y + window.height)
}

proof fn nothing_is_written(
  smoother: Smoother,
  output: [u32],
  frame: [u32],
  protected: read Mask?,
  top: Int,
) {
  claim has_rows(
    smoother.layout,
    smoother.job(frame, protected, 0, smoother.layout.width),
    output,
    output,
    top,
    top,
  )
  claim smoother.has_smoothed(output, output, frame, protected, top, top)
}

proof fn one_more_row(
  layout: Layout,
  job: Goal,
  output: [u32],
  last: [u32],
  before: [u32],
  top: Int,
  y: Int,
) {
  require has_rows(layout, job, last, before, top, y), job.right - job.left == layout.width
  require Goal { ..job, y }.is_written_over(output, last, (y - top) * layout.stride)
  claim has_rows(layout, job, output, before, top, y + 1)

  prove every i in 0..output.size {
    output[i]
      == if layout.stride > 0
          and i % layout.stride < layout.width
          and top + i / layout.stride < y + 1 {
            job.picture.smoothed(
              job.threshold,
              job.protected,
              job.left + i % layout.stride,
              top + i / layout.stride,
            )
          } else {
            before[i]
          }
  }
}

proof fn later_rows_are_original(layout: Layout, job: Goal, frame: [u32], before: [u32], top: Int) {
  require has_rows(layout, job, frame, before, 0, top),
    layout.shows(before, job.picture, 0),
    top >= 0
  claim layout.shows(frame, job.picture, top)
}

// Whether a rectangle is smoothed in its own place, and the rest of a buffer is as it was before.
spec fn has_area(layout: Layout, job: Goal, output: [u32], before: [u32], area: Rectangle) -> Bool {
  opaque

  claim if result { output.size == before.size }

  output.size == before.size and every i in 0..output.size {
    output[i]
      == if layout.stride > 0 and area.contains(i % layout.stride, i / layout.stride) {
        job.picture.smoothed(job.threshold, job.protected, i % layout.stride, i / layout.stride)
      } else {
        before[i]
      }
  }
}

proof fn area_grows(
  layout: Layout,
  job: Goal,
  output: [u32],
  last: [u32],
  before: [u32],
  fresh: [u32],
  last_row: [u32],
  window: Rectangle,
  y: Int,
) {
  require window.is_inside(layout.width, layout.height), window.y <= y < window.y + window.height
  require job.left == window.x, job.right == window.x + window.width, window.width <= fresh.size
  require has_area(layout, job, last, before, Rectangle { ..window, height: y - window.y })
  require Goal { ..job, y }.is_written_over(fresh, last_row, 0)
  require changes.is_copied(fresh[..window.width], output, last, y * layout.stride + window.x)
  claim has_area(layout, job, output, before, Rectangle { ..window, height: y + 1 - window.y })
}

// This is `has_refreshed`, partway through. The pixels that are no longer stale are done.
spec fn has_cleared(
  layout: Layout,
  job: Goal,
  output: [u32],
  before: [u32],
  record: Record,
  start: Record,
) -> Bool {
  opaque

  claim if result { output.size == before.size }

  output.size == before.size and every i in 0..output.size {
    output[i]
      == if layout.stride > 0
          and start.is_stale(i % layout.stride, i / layout.stride)
          and not record.is_stale(i % layout.stride, i / layout.stride) {
            job.picture.smoothed(job.threshold, job.protected, i % layout.stride, i / layout.stride)
          } else {
            before[i]
          }
  }
}

proof fn one_more_window(
  layout: Layout,
  job: Goal,
  output: [u32],
  last_output: [u32],
  before: [u32],
  record: Record,
  last: Record,
  start: Record,
  window: Rectangle,
) {
  require has_cleared(layout, job, last_output, before, last, start)
  require has_area(
    layout,
    Goal { ..job, left: window.x, right: window.x + window.width },
    output,
    last_output,
    window,
  )
  require record.has_same_size(last),
    record.has_cleared(last, window),
    window.is_inside(last.width, last.height)
  require last.is_listing(start, layout.picture_in(before), layout.picture_in(last_output))
  claim has_cleared(layout, job, output, before, record, start)
}

proof fn whole_frame_is_refreshed(
  smoother: Smoother,
  output: [u32],
  before: [u32],
  frame: [u32],
  protected: read Mask?,
  record: Record,
) {
  spec layout = smoother.layout

  require record.is_unused(), record.width == layout.width, record.height == layout.height
  require smoother.has_window(
    output,
    before,
    layout.stride,
    frame,
    protected,
    Rectangle(0, 0, layout.width, layout.height),
  )

  claim smoother.has_refreshed(output, before, frame, protected, record)
}

proof fn all_is_refreshed(
  smoother: Smoother,
  output: [u32],
  before: [u32],
  frame: [u32],
  protected: read Mask?,
  record: Record,
  start: Record,
) {
  spec job = smoother.job(frame, protected, 0, smoother.layout.width)

  require has_cleared(smoother.layout, job, output, before, record, start), record.is_up_to_date()
  require start.last_threshold() == smoother.threshold()

  claim smoother.has_refreshed(output, before, frame, protected, start)

  unfold has_cleared(smoother.layout, job, output, before, record, start)
}
