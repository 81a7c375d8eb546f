// The promises about redrawing part of a frame. Each is made of the real calls.
part of proved

// Whether two frames have the same pixels and protection, except in some rectangles.
pub spec fn differ_only_in(
  marks: [Rectangle],
  before: Picture,
  was_protected: read Mask?,
  after: Picture,
  protected: read Mask?,
) -> Bool {
  every y in 0..before.height {
    every x in 0..before.width {
      scene.is_same_at(before, was_protected, after, protected, x, y)
        or any mark in marks { mark.contains(x, y) }
    }
  }
}

// No result changes outside the window that a rectangle affects.
pub fn window_to_resend(
  layout: Layout,
  threshold: u8,
  before: [u32],
  was_protected: read Mask?,
  frame: [u32],
  protected: read Mask?,
  redrawn: Rectangle,
) -> Rectangle {
  spec a = layout.picture_in(before)
  spec b = layout.picture_in(frame)
  proved require differ_only_in([redrawn], a, was_protected, b, protected)
  claim succeeds
  claim if succeeds {
    every y in 0..layout.height {
      every x in 0..layout.width {
        result.contains(x, y)
          or a.smoothed(threshold, was_protected, x, y) == b.smoothed(threshold, protected, x, y)
      }
    }
  }

  window = Smoother(layout.width, layout.height, threshold, layout.stride).affected_window(redrawn)
  prove every y in 0..layout.height {
    every x in 0..layout.width {
      if not window.contains(x, y) {
        a.smoothed(threshold, was_protected, x, y) == b.smoothed(threshold, protected, x, y)
      }
    }
  } by {
    unmarked_pixel_stays(threshold, [redrawn], a, was_protected, b, protected, x, y)
  }

  window
}

// Whether an output is a picture smoothed with its record's threshold, except where the record is
// stale. That's true of any output whose record is unused.
pub spec fn is_behind_only_where_marked(
  shown: Picture,
  record: Record,
  drawn: Picture,
  protected: read Mask?,
) -> Bool {
  threshold = record.last_threshold()
  every y in 0..drawn.height {
    every x in 0..drawn.width {
      record.is_stale(x, y) or shown.at(x, y) == drawn.smoothed(threshold, protected, x, y)
    }
  }
}

// Marks whatever differs between the frame `before` and the next, sets any threshold, and
// refreshes. What it claims includes what it requires for the frame after that, so it holds for any
// number of frames.
pub fn refresh_keeps_up(
  layout: Layout,
  made_with: u8,
  threshold: u8,
  before: [u32],
  was_protected: read Mask?,
  frame: [u32],
  protected: read Mask?,
  marks: [Rectangle],
  edit output: [u32],
  edit record: Record,
) {
  spec a = layout.picture_in(before)
  spec b = layout.picture_in(frame)
  spec shown = layout.picture_in(old output)
  require layout.fits(frame), layout.fits(output), not layout.is_empty()
  proved require record.width == layout.width,
    record.height == layout.height,
    suits(protected, layout)
  proved require is_behind_only_where_marked(shown, record, a, was_protected)
  proved require differ_only_in(marks, a, was_protected, b, protected)
  claim succeeds and record.last_threshold() == threshold
  claim every y in 0..layout.height {
    every x in 0..layout.width {
      color = layout.picture_in(output).at(x, y)
      is_listed = any area in record.changes() { area.contains(x, y) }
      is_far = threshold == (old record).last_threshold()
        and not (old record).is_stale(x, y)
        and every mark in marks { not mark.is_near(x, y, 160, layout.width, layout.height) }

      // The output is the whole frame smoothed. A display that's sent only the listed rectangles
      // misses nothing, and a pixel that's far from the marks isn't among them, unless the
      // threshold has changed.
      color == b.smoothed(threshold, protected, x, y)
        and (is_listed or color == shown.at(x, y))
        and not (is_far and is_listed)
    }
  }

  for i, mark in marks {
    invariant has_marks(record, old record, marks[..i])

    record.mark(mark)
  }

  spec marked = record
  var smoother = Smoother(layout.width, layout.height, made_with, layout.stride)
  smoother.set_threshold(threshold)
  smoother.refresh(frame, edit output, edit record, protected)
  prove every y in 0..layout.height {
    every x in 0..layout.width {
      layout.picture_in(output).at(x, y) == b.smoothed(threshold, protected, x, y)
    }
  } by {
    job = Job { picture: b, threshold, protected }
    refresher.due_pixel_is_smoothed(job, layout, output, old output, record, marked, x, y)
    if not marked.is_due(threshold, x, y) {
      unmarked_pixel_stays(threshold, marks, a, was_protected, b, protected, x, y)
    }
  }
}

spec fn has_marks(record: Record, start: Record, marks: [Rectangle]) -> Bool {
  (width, height) = (record.width, record.height)
  every y in 0..height {
    every x in 0..width {
      if record.is_stale(x, y) {
        start.is_stale(x, y) or any mark in marks { mark.is_near(x, y, 160, width, height) }
      } else {
        not start.is_stale(x, y)
          and every mark in marks { not mark.is_near(x, y, 64, width, height) }
      }
    }
  }
}

proof fn unmarked_pixel_stays(
  threshold: u8,
  marks: [Rectangle],
  before: Picture,
  was_protected: read Mask?,
  after: Picture,
  protected: read Mask?,
  x: Int,
  y: Int,
) {
  require before.width == after.width, before.height == after.height, before.contains(x, y)
  require differ_only_in(marks, before, was_protected, after, protected)
  require every mark in marks { not mark.is_near(x, y, 64, before.width, before.height) }
  claim before.smoothed(threshold, was_protected, x, y)
    == after.smoothed(threshold, protected, x, y)

  scene.far_pixels_never_matter(before, was_protected, after, protected, threshold, x, y)
}
