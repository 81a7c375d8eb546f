// Measures the treads on both sides of a riser, and so finds the pixels that its stair blends.
// Those are all in the riser's own line.
import masks
import ./areas { Tread, max_tread }
import ./breaks { Breaks }
import ./turns { Risers }

// The riser is on the left of the pixel `at`. If the stair falls, the tread before the riser runs
// above the line and the one after it runs below. If it rises, they're the other way around.
pub data Stair { at: Int, falls: Bool, before: Tread, after: Tread }

// The stair blends the pixels from `start` up to `end`.
pub inline fn Stair.start(self) -> Int { @at - areas.ramp_size(@before) }

pub inline fn Stair.end(self) -> Int { @at + areas.ramp_size(@after) }

// Removes the first of a word's risers, and returns its stair.
pub inline fn take_stair(breaks: Breaks, line: Int, word: Int, edit risers: Risers) -> Stair? {
  all = risers.falling | risers.rising
  if all == 0 { return none }

  bit = all.trailing_zeros()
  falls = (risers.falling >> bit) & 1 == 1
  rest = masks.clear_first_set_bit(all)
  risers = Risers { falling: risers.falling & rest, rising: risers.rising & rest }

  at = 64 * word + bit
  before = tread_before(breaks, line + Int(not falls), at)
  after = tread_after(breaks, line + Int(falls), at)

  // A straight line's treads are nearly equal. One that's far longer than its partner is a flat
  // side that runs into a curve, as on a rounded button, and a full ramp would bend it.
  Stair { at, falls, before: min(before, 2 * after), after: min(after, 2 * before) }
}

// A tread runs along the top of a line, until its break ends or another one joins it.
inline fn tread_after(breaks: Breaks, line: Int, at: Int) -> Tread {
  stops = ~breaks.along.window(line, at + 1) | joins(breaks, line, at + 1)
  min(1 + stops.trailing_zeros(), max_tread)
}

inline fn tread_before(breaks: Breaks, line: Int, at: Int) -> Tread {
  // A break that joins is on the left of its pixel, so it stops the tread at the pixel before.
  stops = (~breaks.along.window(line, at - 64) <<% 1) | joins(breaks, line, at - 64)
  min(1 + stops.leading_zeros(), max_tread)
}

// Returns the points on the top of a line, from a position on, that a break across the lines
// reaches.
inline fn joins(breaks: Breaks, line: Int, position: Int) -> u64 {
  breaks.across.window(line - 1, position) | breaks.across.window(line, position)
}
