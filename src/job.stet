// Says what a call should leave in a buffer. None of this is compiled.
import ./layout { Layout }
import ./mask { Mask }
import ./mixing { Goal }
import ./model { Picture }
import ./rectangle { Rectangle }

// A picture as it was drawn, and how it's to be smoothed. It has none of a frame's padding.
pub spec data Job { picture: Picture, threshold: u8, protected: Mask? }

pub spec fn Job.color(self, x: Int, y: Int) -> u32 {
  @picture.smoothed(@threshold, @protected, x, y)
}

// Where a picture's pixels go in a buffer, which starts with the one at (left, top).
pub spec data Placement { stride: Int, left: Int, top: Int }

// Each pixel is in its own place, as it is in the frame.
pub spec fn like_frame(layout: Layout) -> Placement {
  Placement { stride: layout.stride, left: 0, top: 0 }
}

// A window is at the start of the buffer.
pub spec fn from_corner(window: Rectangle, stride: Int) -> Placement {
  Placement { stride, left: window.x, top: window.y }
}

// Whether a buffer has the smoothed colors of the chosen pixels, and is otherwise as it was before.
// Every claim about what a call writes comes down to this.
pub spec fn Job.has_smoothed(
  self,
  output: [u32],
  before: [u32],
  placement: Placement,
  is_chosen: fn(Int, Int) -> Bool,
) -> Bool {
  opaque

  claim if result { output.size == before.size }

  Placement { stride, left, top } = placement
  output.size == before.size and every i in 0..output.size {
    output[i]
      == if stride > 0 and is_chosen(left + i % stride, top + i / stride) {
        @color(left + i % stride, top + i / stride)
      } else {
        before[i]
      }
  }
}

// The same, when the chosen pixels are a window's.
pub spec fn Job.has_window(
  self,
  output: [u32],
  before: [u32],
  placement: Placement,
  window: Rectangle,
) -> Bool {
  @has_smoothed(output, before, placement, (x, y) => window.contains(x, y))
}

// A window's rows above the goal's were smoothed, and then that one was written.
pub proof fn one_more_row(
  job: Job,
  goal: Goal,
  output: [u32],
  last: [u32],
  before: [u32],
  placement: Placement,
  window: Rectangle,
) {
  spec (row, column) = (goal.y - placement.top, window.x - placement.left)

  require goal.is_row_of(job, window),
    not window.is_empty(),
    0 <= column <= placement.stride - window.width
  require goal.is_written_over(output, last, row * placement.stride + column)
  require job.has_window(last, before, placement, window.above(goal.y))

  claim job.has_window(output, before, placement, window.above(goal.y + 1))

  prove every i in 0..output.size {
    (x, y) = (placement.left + i % placement.stride, placement.top + i / placement.stride)
    output[i] == if window.above(goal.y + 1).contains(x, y) { job.color(x, y) } else { before[i] }
  } by {
    (x, y) = (placement.left + i % placement.stride, placement.top + i / placement.stride)
    prove goal.color(x - goal.crop_left) == job.color(x, goal.y)
  }
}

// A run of places in a buffer is just some columns of one row.
proof fn place_is_in_row(i: Int, stride: Int, row: Int, column: Int, width: Int) {
  spec along = i - (row * stride + column)

  require i >= 0, stride > 0, 0 <= column <= stride - width

  claim (0 <= along < width) == (i / stride == row and column <= i % stride < column + width)
  claim if i / stride == row { i % stride == column + along }
}

pub proof fn window_has_pixel(
  job: Job,
  output: [u32],
  before: [u32],
  placement: Placement,
  window: Rectangle,
  x: Int,
  y: Int,
) {
  spec (row, column) = (y - placement.top, x - placement.left)
  spec i = row * placement.stride + column

  require job.has_window(output, before, placement, window), window.contains(x, y)
  require 0 <= column < placement.stride, 0 <= i < output.size

  claim output[i] == job.color(x, y)

  place_is_in_row(i, placement.stride, row, column, 1)
}
