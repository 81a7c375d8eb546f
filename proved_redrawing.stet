// The promises about redrawing part of a frame. Each is made of the real calls.
part of proved

// Whether two frames have the same pixels and protection, except in some rectangles.
pub spec fn differ_only_in(
  marks: [Area],
  before: Picture,
  was_protected: read Mask?,
  after: Picture,
  protected: read Mask?,
) -> Bool {
  every y in 0..before.height {
    every x in 0..before.width {
      scene.is_same_at(before, was_protected, after, protected, x, y)
        or any mark in marks { mark.contains(x, y) }
    }
  }
}

// No result changes outside the window that a rectangle affects.
pub fn window_to_resend(
  layout: Layout,
  threshold: u8,
  before: [u32],
  was_protected: read Mask?,
  frame: [u32],
  protected: read Mask?,
  redrawn: Area,
) -> Area {
  spec a = layout.picture_in(before)
  spec b = layout.picture_in(frame)
  proved require differ_only_in([redrawn], a, was_protected, b, protected)
  claim succeeds
  claim if succeeds {
    every y in 0..layout.height {
      every x in 0..layout.width {
        result.contains(x, y)
          or a.smoothed(threshold, was_protected, x, y) == b.smoothed(threshold, protected, x, y)
      }
    }
  }

  window = Smoother(layout.width, layout.height, threshold, layout.stride).affected_window(redrawn)
  prove every y in 0..layout.height {
    every x in 0..layout.width {
      if not window.contains(x, y) {
        a.smoothed(threshold, was_protected, x, y) == b.smoothed(threshold, protected, x, y)
      }
    }
  } by {
    unmarked_pixel_stays(threshold, [redrawn], a, was_protected, b, protected, x, y)
  }

  window
}

proof fn unmarked_pixel_stays(
  threshold: u8,
  marks: [Area],
  before: Picture,
  was_protected: read Mask?,
  after: Picture,
  protected: read Mask?,
  x: Int,
  y: Int,
) {
  require before.width == after.width, before.height == after.height, before.contains(x, y)
  require differ_only_in(marks, before, was_protected, after, protected)
  require every mark in marks { not mark.is_near(x, y, 64, before.width, before.height) }
  claim before.smoothed(threshold, was_protected, x, y)
    == after.smoothed(threshold, protected, x, y)

  scene.far_pixels_never_matter(before, was_protected, after, protected, threshold, x, y)
}
