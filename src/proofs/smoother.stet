// Why writing a row at a time smooths a buffer, and leaves the rest of it alone.
part of smoother

spec fn Smoother.job(self, frame: [u32], protected: read Mask?) -> Goal {
  Goal { picture: @layout.picture_in(frame), threshold: @threshold(), protected, y: 0 }
}

// This is `has_smoothed`, for a loop that's changing the Smoother.
spec fn has_rows(
  layout: Layout,
  job: Goal,
  output: [u32],
  before: [u32],
  top: Int,
  bottom: Int,
) -> Bool {
  opaque

  claim if result { output.size == before.size }

  output.size == before.size and every i in 0..output.size {
    output[i]
      == if layout.stride > 0
          and i % layout.stride < layout.width
          and top + i / layout.stride < bottom {
            job.picture.smoothed(
              job.threshold,
              job.protected,
              i % layout.stride,
              top + i / layout.stride,
            )
          } else {
            before[i]
          }
  }
}

proof fn rows_are_smoothed(
  smoother: Smoother,
  output: [u32],
  before: [u32],
  frame: [u32],
  protected: read Mask?,
  top: Int,
  bottom: Int,
) {
  require has_rows(smoother.layout, smoother.job(frame, protected), output, before, top, bottom)
  claim smoother.has_smoothed(output, before, frame, protected, top, bottom)

  unfold has_rows(smoother.layout, smoother.job(frame, protected), output, before, top, bottom)
  unfold smoother.has_smoothed(output, before, frame, protected, top, bottom)
}

proof fn nothing_is_written(
  smoother: Smoother,
  output: [u32],
  frame: [u32],
  protected: read Mask?,
  top: Int,
) {
  claim has_rows(smoother.layout, smoother.job(frame, protected), output, output, top, top)
  claim smoother.has_smoothed(output, output, frame, protected, top, top)

  unfold has_rows(smoother.layout, smoother.job(frame, protected), output, output, top, top)
  unfold smoother.has_smoothed(output, output, frame, protected, top, top)
}

proof fn row_is_written_at(goal: Goal, output: [u32], before: [u32], start: Int) {
  require 0 <= start <= output.size == before.size, output[..start] == before[..start]
  require goal.is_written_over(output[start..], before[start..], 0)
  claim goal.is_written_over(output, before, start)

  unfold goal.is_written_over(output[start..], before[start..], 0)
  prove every i in 0..output.size {
    output[i]
      == if start <= i < start + goal.picture.width { goal.color(i - start) } else { before[i] }
  } by {
    if i < start {
      prove output[..start][i] == before[..start][i]
    } else {
      prove output[start..][i - start] == output[i]
    }
  }

  unfold goal.is_written_over(output, before, start)
}

proof fn index_is_in_row(i: Int, stride: Int, row: Int) {
  require i >= 0, stride > 0
  claim (i / stride < row) == (i < row * stride)
  claim if i / stride == row { i % stride == i - row * stride }
  claim (i / stride <= row) == (i < row * stride + stride)
}

proof fn one_more_row(
  layout: Layout,
  job: Goal,
  output: [u32],
  last: [u32],
  before: [u32],
  top: Int,
  y: Int,
) {
  require has_rows(layout, job, last, before, top, y), job.picture.width == layout.width
  require Goal { ..job, y }.is_written_over(output, last, (y - top) * layout.stride)
  claim has_rows(layout, job, output, before, top, y + 1)

  unfold has_rows(layout, job, last, before, top, y)
  unfold Goal { ..job, y }.is_written_over(output, last, (y - top) * layout.stride)
  prove every i in 0..output.size {
    output[i]
      == if layout.stride > 0
          and i % layout.stride < layout.width
          and top + i / layout.stride < y + 1 {
            job.picture.smoothed(
              job.threshold,
              job.protected,
              i % layout.stride,
              top + i / layout.stride,
            )
          } else {
            before[i]
          }
  } by {
    if layout.stride > 0 { index_is_in_row(i, layout.stride, y - top) }
  }

  unfold has_rows(layout, job, output, before, top, y + 1)
}

proof fn later_rows_are_original(layout: Layout, job: Goal, frame: [u32], before: [u32], top: Int) {
  require has_rows(layout, job, frame, before, 0, top),
    layout.shows(before, job.picture, 0),
    top >= 0
  claim layout.shows(frame, job.picture, top)

  unfold has_rows(layout, job, frame, before, 0, top)
  prove every y in top..layout.height { layout.shows_row(frame, job.picture, y) } by {
    prove layout.shows_row(before, job.picture, y)
    unfold layout.shows_row(before, job.picture, y)
    prove every x in 0..layout.width { job.picture.at(x, y) == frame[y * layout.stride + x] } by {
      index_is_in_row(y * layout.stride + x, layout.stride, y)
    }

    unfold layout.shows_row(frame, job.picture, y)
  }
}
