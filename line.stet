// The line that stamps divide among themselves. Only claims and tests speak of its points.

// A point is found by halving the line again and again, and then taking the start of the piece
// that's left. Every piece that a tree can describe has such a point in it.
pub type Point = start | left(Point) | right(Point)
