// Writes a window of the smoothed frame to a separate buffer. A band or a whole frame is one too.
import ./blender { Blender, suits }
import ./job as jobs { from_corner }
import ./layout { Layout }
import ./mask { Mask }
import ./rectangle { Rectangle }

// `target` says where the window's rows go in `output`.
internal fn write_window(
  edit blender: Blender,
  frame: [u32],
  layout: Layout,
  protected: read Mask?,
  window: Rectangle,
  edit output: [u32],
  target: Layout,
) {
  spec job = (old blender).job(frame, layout, protected)
  spec placement = from_corner(window, target.stride)
  proved require layout.is_empty() or blender.can_hold(layout.width, layout.height)
  proved require layout.fits(frame),
    suits(protected, layout),
    window.is_inside(layout.width, layout.height)
  proved require target.width == window.width,
    target.height == window.height,
    target.is_empty() or target.fits(output)
  claim never panics
  claim terminates
  claim blender.threshold() == job.threshold
  claim layout.is_empty() or blender.can_hold(layout.width, layout.height)
  claim job.has_window(output, old output, placement, window)

  if window.is_empty() { return }

  blender.start(frame, layout, window)
  for y in window.y..window.bottom() {
    invariant blender.is_at_row(frame, layout, protected, window, y)

    // The rows so far are smoothed, and the rest of the output is as it was.
    invariant job.has_window(output, old output, placement, window.above(y))

    spec before = output
    blender.write_row(frame, layout, protected, y, edit output[target.start_of(y - window.y)..])
    proof jobs.one_more_row(
      job,
      blender.goal(protected, y),
      output,
      before,
      old output,
      placement,
      window,
    )
  }
}
