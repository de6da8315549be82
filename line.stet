// The line that stamps divide among themselves.

// How many times the line may be halved, which is how deep a tree may be. Nothing recurses over a
// tree, so this doesn't depend on the size of any stack.
pub const max_levels = 50_000

// A point is found by halving the line again and again, and then taking the start of the piece
// that's left. Every piece that a tree can describe has such a point in it. Only claims
// speak of points.
pub type Point = start | left(Point) | right(Point)
