// Works out a frame's new colors, a row at a time. It never writes to the frame.
//
// Each step works on a strip of rows, and runs some strips ahead of the next step. So only the
// strips in between are kept, and their pixels are still in the cache when they're mixed.
import ./breaks { Breaks }
import ./layout { Layout }
import ./margin { Margin }
import ./mask { Mask }
import ./mixing { Goal }
import ./prefetcher { Prefetcher }
import ./saved_row { SavedRow }
import ./scene { Scene, reach }
import ./sweep { Sweep }
import ./tile { tile_height }
import ./turns { Edges }
import ./weights { StripWeights }

// The band is in the strips from `first` up to `end`, and the weights are those of `current`.
pub type Blender {
  breaks: Breaks,
  margin: Margin,
  rows: Edges,
  columns: Edges,
  sweep: Sweep,
  weights: StripWeights,
  first: Int = 0,
  end: Int = 0,
  current: Int = 0,
  ahead: Prefetcher = Prefetcher {},
}

pub fn Blender.new(width: Size, height: Size, threshold: u8) -> Blender {
  // A frame needs a blank strip above it and another below.
  strips = min(2 * reach, height.ceil_div(tile_height) + 2)
  Blender {
    breaks: Breaks(width, strips, threshold),
    margin: Margin(width),
    rows: Edges(width, 2),
    columns: Edges(width, strips),
    sweep: Sweep(width, height),
    weights: StripWeights(width),
  }
}

// Gets ready to blend the band of a frame's rows from `top` up to `bottom`.
pub fn Blender.start(edit self, pixels: [u32], layout: Layout, top: Size, bottom: Size) {
  require top < bottom <= layout.height

  (@first, @end) = (top / tile_height, bottom.ceil_div(tile_height))
  @current = @first - 1

  // The strips just outside the ones that matter are made blank.
  highest = max(@first - reach, 0)
  @breaks.clear(highest - 1)
  @columns.clear(highest - 1)
  @margin.restart()
  for strip in reverse highest..@first { @margin.scan(edit @breaks, pixels, layout, strip) }

  // Stairs that start above the band may reach into it, so the sweep starts there too.
  @margin.restart()
  @sweep.restart(max(@first - sweep.lead, 0))
  for strip in highest - reach..@first {
    @look_ahead(pixels, layout, strip)
    @sweep.skip_strip(@columns, strip)
  }
}

// Does the steps that run ahead of a strip.
fn Blender.look_ahead(edit self, pixels: [u32], layout: Layout, strip: Int) {
  strips = layout.height.ceil_div(tile_height)
  past_lowest = min(@end + reach, strips)
  farthest = strip + reach
  if farthest < past_lowest {
    if farthest >= @end {
      @margin.scan(edit @breaks, pixels, layout, farthest)
    } else if farthest >= @first {
      @breaks.scan(pixels, layout, farthest)
    }

    @columns.find(@breaks, :columns, farthest)
  } else if farthest == past_lowest {
    @breaks.clear(farthest)
    @columns.clear(farthest)
  }

  if max(@first - sweep.lead, 0) <= strip + sweep.lead < min(@end + sweep.lead, strips) {
    @sweep.find(@columns, strip + sweep.lead)
  }

  // A row's treads are along its top and the next row's.
  if @first <= strip + 1 < strips {
    @rows.find(@breaks, :rows, strip + 1)
  } else if strip + 1 == strips {
    @rows.clear(strips)
  }
}

// Puts the new colors of row y in `saved`. This or `write_row` has to be called for each row in
// turn. They don't use the colors of any row before the previous one.
pub fn Blender.save_row(
  edit self,
  pixels: [u32],
  layout: Layout,
  protected: read Mask?,
  y: Size,
  edit saved: SavedRow,
) {
  if y / tile_height > @current { @next_strip(pixels, layout, protected) }
  saved.mix(pixels, layout, @weights, y, edit @ahead, @goal(protected, y))
}

// Writes the whole of the new row y to the start of `output`.
pub fn Blender.write_row(
  edit self,
  pixels: [u32],
  layout: Layout,
  protected: read Mask?,
  y: Size,
  edit output: [u32],
) {
  if y / tile_height > @current { @next_strip(pixels, layout, protected) }
  mixing.write_row(pixels, layout, @weights, y, edit @ahead, edit output, @goal(protected, y))
}

fn Blender.next_strip(edit self, pixels: [u32], layout: Layout, protected: read Mask?) {
  @current += 1
  @look_ahead(pixels, layout, @current)

  // A short band has been scanned by now, and the next one is likely to start where it ends.
  upcoming = @current + min(reach + 1, @end - @first + 1)
  @ahead.next = layout.start_of(min(tile_height * upcoming, layout.height))
  @weights.set_short_ramps(@rows, @columns, @current, pixels, edit @ahead)
  @weights.add_long_rows(@rows, @current)
  @weights.add_long_columns(edit @sweep, @columns, @current)
  if protected is some(given) { @weights.leave_out(given, @current, @rows.outline) }
}

// For proofs, says what row y should become.
pub inline fn Blender.goal(self, protected: read Mask?, y: Size) -> ProofOnly<Goal> {
  claim result
    == Goal { picture: @breaks.scene.picture, threshold: @breaks.scene.threshold, protected, y }

  proof_only(
    Goal { picture: @breaks.scene.picture, threshold: @breaks.scene.threshold, protected, y }
  )
}
