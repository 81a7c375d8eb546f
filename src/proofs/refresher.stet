// Why the windows of a refresh add up to all that was due.
part of refresher

proof fn one_more_window(
  job: Job,
  layout: Layout,
  output: [u32],
  last_output: [u32],
  before: [u32],
  record: Record,
  last: Record,
  start: Record,
  window: Rectangle,
) {
  require has_refreshed(job, layout, last_output, before, last, start)
  require job.has_window(output, last_output, like_frame(layout), window)
  require record.has_same_size(last),
    record.has_taken(last, window),
    window.is_inside(last.width, last.height)
  require last.is_listing(start, layout.picture_in(before), layout.picture_in(last_output))
  claim has_refreshed(job, layout, output, before, record, start)
}

pub proof fn due_pixel_is_smoothed(
  job: Job,
  layout: Layout,
  output: [u32],
  before: [u32],
  record: Record,
  start: Record,
  x: Int,
  y: Int,
) {
  require has_refreshed(job, layout, output, before, record, start), not record.is_stale(x, y)
  require 0 <= x < layout.width, 0 <= y < layout.height
  require (layout.height - 1) * layout.stride + layout.width <= output.size
  claim layout.picture_in(output).at(x, y)
    == if start.is_due(job.threshold, x, y) {
      job.color(x, y)
    } else {
      layout.picture_in(before).at(x, y)
    }

  layouts.pixel_has_place(layout, output, x, y)
}
