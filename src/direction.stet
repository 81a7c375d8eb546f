// Which way a step goes, as the position along its line grows. One that falls moves on to the next
// line, and one that rises moves back to the line before. Along the rows, they look like this:
//
//     ___                 ___
//        |___         ___|
//
//     falling         rising
pub type Direction = falling | rising

// These return the edge of a riser's line that has the tread before it, and the one after it.
// That's 0 for the line's own edge, and 1 for the next line's.
pub inline fn Direction.edge_before(self) -> Int { Int(self is :rising) }

pub inline fn Direction.edge_after(self) -> Int { Int(self is :falling) }
