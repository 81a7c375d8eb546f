// Says which breaks are scanned for a band. Only the constants are compiled.
part proofs/scene, proofs/redrawing

import ./areas { max_ramp, max_tread }
import ./direction { Direction }
import ./layers
import ./mask { Mask }
import ./model { Outline, Picture, protects }
import ./tile { Axis, line_of, position_of, tile_height, tile_width }

// No pixel's new color depends on one that's more than this many strips away. The farthest that
// matter are at the other end of its own tread, and one ramp's length past its riser.
pub const reach = max_tread / tile_height

// How a column's edge carries on depends on breaks that are no more than this many columns away.
pub const spare_columns = 2

// A band of a picture, which is in the strips from `first` up to `end`.
pub spec data Scene {
  picture: Picture = Picture { width: 0, height: 0, rows: [] },
  threshold: u8 = 0,
  first: Int = 0,
  end: Int = 0,
}

pub spec fn Scene.words(self) -> Int { @picture.width.ceil_div(tile_width) }

pub spec fn Scene.strips(self) -> Int { @picture.height.ceil_div(tile_height) }

// Only the strips from here up to `past_lowest` can matter to the band.
pub spec fn Scene.highest(self) -> Int { max(@first - reach, 0) }

pub spec fn Scene.past_lowest(self) -> Int { min(@end + reach, @strips()) }

pub spec fn Scene.whole(self) -> Outline { @picture.outline(@threshold) }

// The breaks that are in the scanned tiles.
pub spec fn Scene.seen(self) -> Outline {
  opaque

  claim result.width == @picture.width and result.height == @picture.height

  Outline {
    ..@whole(),
    breaks: range_list(0, @picture.height).map(
      y => range_list(0, @picture.width)
        .map(x => (@sees_break(:rows, x, y), @sees_break(:columns, x, y)))
    ),
  }
}

pub spec fn Scene.sees_break(self, axis: Axis, x: Int, y: Int) -> Bool {
  @picture.has_break(@threshold, axis, x, y) and @is_scanned(y >> 3, x >> 6)
}

pub spec fn Scene.is_scanned(self, strip: Int, word: Int) -> Bool {
  opaque

  @first - reach <= strip < @end + reach
    and any x in max(tile_width * word - spare_columns, 0)..min(
      tile_width * (word + 1) + spare_columns,
      tile_width * @words(),
    ) {
      @is_followed(x, strip)
    }
}

// Whether a column's edge carries on through all the strips between this one and the band, leaving
// out the first row of each.
pub spec fn Scene.is_followed(self, x: Int, strip: Int) -> Bool {
  opaque

  (every above in strip + 1..@first { @carries_through(x, above) })
    and (every below in @end..strip { @carries_through(x, below) })
}

pub spec fn Scene.carries_through(self, x: Int, strip: Int) -> Bool {
  opaque

  every y in tile_height * strip + 1..tile_height * (strip + 1) {
    carries_on(@whole(), :columns, x, y)
  }
}

// Whether a line has a tread that passes straight by on either side, or seems to step.
pub spec fn carries_on(outline: Outline, axis: Axis, line: Int, at: Int) -> Bool {
  outline.is_straight(axis, line, at)
    or outline.is_straight(axis, line + 1, at)
    or outline.seems_to_step(axis, :falling, line, at)
    or outline.seems_to_step(axis, :rising, line, at)
}
