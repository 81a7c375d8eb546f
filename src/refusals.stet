// Says when a call is refused, and why.
import ./blender { suits }
import ./layout { Layout }
import ./mask { Mask }

// Why a call was refused. It then changes nothing.
pub type Error =
  | stride_too_small
  | frame_too_small
  | output_too_small
  | wrong_mask_size
  | bad_band
  | bad_window
  | wrong_record_size

Error is Shown {
  fn text(self) -> Text {
    match self {
      :stride_too_small => "the stride is less than the width"
      :frame_too_small => "the frame's buffer is too small for its rows"
      :output_too_small => "the output buffer is too small for its rows"
      :wrong_mask_size => "the mask isn't the same size as the frame"
      :bad_band => "the band's rows or its height are out of range"
      :bad_window => "the window isn't inside the frame"
      :wrong_record_size => "the record isn't the same size as the frame"
    }
  }
}

// Makes the checks that every call needs.
internal fn check_frame(layout: Layout, frame: [u32], protected: read Mask?) fails Error {
  if not layout.fits(frame) { fail :frame_too_small }
  if protected is some(given)
      and (given.width() != layout.width or given.height() != layout.height) {
    fail :wrong_mask_size
  }
}

// The claims on refusals are written in terms of these definitions.

pub spec fn accepts(layout: Layout, frame: [u32], protected: read Mask?) -> Bool {
  can_hold(frame, layout, layout.height) and suits(protected, layout)
}

// Whether an error names something that really is wrong with a frame or its mask.
pub spec fn is_at_fault(error: Error, layout: Layout, frame: [u32], protected: read Mask?) -> Bool {
  (error is :frame_too_small and not can_hold(frame, layout, layout.height))
    or (error is :wrong_mask_size and not suits(protected, layout))
}

// Whether a buffer is large enough for so many of a frame's rows.
pub spec fn can_hold(buffer: [u32], layout: Layout, rows: Int) -> Bool {
  rows == 0 or layout.width == 0 or (rows - 1) * layout.stride + layout.width <= buffer.size
}
