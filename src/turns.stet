// Tells stairs from corners, by how an edge turns.
//
// A slanted edge is drawn as treads that run along the lines, joined by risers that cross one line.
// A break across a line is a riser if the edge arrives at one of its ends and carries on in the
// same direction from the other:
//
//     ___                ___            ___             ___           ___
//        |___        ___|              |___|__             |         |___|
//                                          |__|            |
//     falling        rising        a thin line, falling   a corner    a dash
//
// The comments describe rows, and the same code reads columns once the breaks are transposed.
import ./breaks { Breaks }

// The risers among 64 pixels of a line. A pixel's bit stands for its left side.
pub data Risers { falling: u64, rising: u64 }

// How the edges turn at the top left corners of 64 pixels. The first four are bends, where only
// those two breaks meet. A point where three meet is in none of these, since it's where one shape
// passes behind another, and not a step of either.
type Turns { left_down: u64, right_down: u64, left_up: u64, right_up: u64, crossing: u64 }

pub inline fn find_risers(breaks: Breaks, line: Int, word: Int) -> Risers {
  if breaks.across.word(line, word) == 0 { return Risers { falling: 0, rising: 0 } }

  top = turns(breaks, line, word)
  bottom = turns(breaks, line + 1, word)
  var falling = top.left_down & bottom.right_up, rising = top.right_down & bottom.left_up

  // The two sides of a line that's one pixel thick touch at each step, so they appear to cross.
  // That counts only if both sides bend right away, which a checkerboard's and a rectangle's don't.
  if top.crossing | bottom.crossing != 0 {
    higher = turns(breaks, line - 1, word)
    lower = turns(breaks, line + 2, word)
    falling |= top.left_down & bottom.crossing & lower.right_up
    falling |= higher.left_down & top.crossing & bottom.right_up
    rising |= top.right_down & bottom.crossing & lower.left_up
    rising |= higher.right_down & top.crossing & bottom.left_up
  }

  Risers { falling, rising }
}

inline fn turns(breaks: Breaks, line: Int, word: Int) -> Turns {
  right = breaks.along.word(line, word)
  left = (right <<% 1) | (breaks.along.word(line, word - 1) >> 63)
  up = breaks.across.word(line - 1, word)
  down = breaks.across.word(line, word)
  Turns {
    left_down: left & down & ~(right | up),
    right_down: right & down & ~(left | up),
    left_up: left & up & ~(right | down),
    right_up: right & up & ~(left | down),
    crossing: left & right & up & down,
  }
}
