// The part of the line that a stamp owns.

must only panic explicitly

import ./line { Point }

pub type Portion = nothing | everything | split(Frozen<Halves>)

// Halves that say the same are never kept apart, so each portion has just one tree.
pub data Halves { left: Portion, right: Portion }
  where not (left is :nothing and right is :nothing)
    and not (left is :everything and right is :everything)

// Whether a point is in the portion. The claims are written in terms of this.
pub spec fn Portion.owns(self, point: Point) -> Bool {
  :split(halves) = self else return self is :everything
  match point {
    :start => halves.left.owns(:start)
    :left(inner) => halves.left.owns(inner)
    :right(inner) => halves.right.owns(inner)
  }
}

// How many times the line is halved to reach the smallest piece.
pub spec fn Portion.depth(self) -> Int {
  claim result >= 0

  if self is :split(halves) { 1 + max(halves.left.depth(), halves.right.depth()) } else { 0 }
}

// How many pieces of the line the portion has.
pub spec fn Portion.pieces(self) -> Int {
  claim result >= 0 and (result == 0) == (self is :nothing)

  match self {
    :nothing => 0
    :everything => 1
    :split(halves) => halves.left.pieces() + halves.right.pieces()
  }
}

// Whether two portions each own some of this one, and have each of its points just once.
pub spec fn Portion.is_shared_by(self, a: Portion, b: Portion) -> Bool {
  a is not :nothing and b is not :nothing and every point: Point {
    not (a.owns(point) and b.owns(point)) and @owns(point) == (a.owns(point) or b.owns(point))
  }
}

// Puts two halves side by side, as one piece if they're alike.
pub fn Portion.of_halves(take left: Portion, take right: Portion) -> Portion {
  match (left, right) {
    (:nothing, :nothing) => :nothing
    (:everything, :everything) => :everything
    else => :split(Frozen.of(Halves { left, right }))
  }
}

pub fn Portion.is_deeper_than(self, levels: Size) -> Bool {
  claim result == (@depth() > levels)

  :split(halves) = self else return false
  levels == 0 or halves.left.is_deeper_than(levels - 1) or halves.right.is_deeper_than(levels - 1)
}

// Divides a portion in two, at the first place where its tree branches. If it's all one piece, that
// piece is cut in half.
pub fn Portion.divided(self) -> (Portion, Portion) {
  claim every point: Point { not (result.0.owns(point) and result.1.owns(point)) }
  claim every point: Point {
    @owns(point) == (result.0.owns(point) or result.1.owns(point))
  }

  claim self is :nothing or (result.0 is not :nothing and result.1 is not :nothing)
  claim max(result.0.depth(), result.1.depth()) == @depth() + if @pieces() == 1 { 1 } else { 0 }

  match self {
    :nothing => (:nothing, :nothing)
    :everything =>
      (Portion.of_halves(:everything, :nothing), Portion.of_halves(:nothing, :everything))
    :split(halves) if halves.left is :nothing => {
      (first, second) = halves.right.divided()
      (Portion.of_halves(:nothing, first), Portion.of_halves(:nothing, second))
    }
    :split(halves) if halves.right is :nothing => {
      (first, second) = halves.left.divided()
      (Portion.of_halves(first, :nothing), Portion.of_halves(second, :nothing))
    }
    :split(halves) =>
      (Portion.of_halves(halves.left, :nothing), Portion.of_halves(:nothing, halves.right))
  }
}

// Returns all that the two portions own, or none if they overlap.
pub fn Portion.united(self, other: Portion) -> Portion? {
  claim (result is none) == any point: Point { @owns(point) and other.owns(point) }
  claim if result is some(whole) {
    every point: Point { whole.owns(point) == (@owns(point) or other.owns(point)) }
  }

  claim if result is some(:nothing) { self is :nothing }
  claim if result is some(whole) { whole.depth() <= max(@depth(), other.depth()) }

  proof owns_by_halves(self)
  proof owns_a_point(self)
  proof owns_a_point(other)
  match (self, other) {
    (:nothing, _) => other
    (_, :nothing) => self
    (:split(ours), :split(theirs)) => {
      left = try ours.left.united(theirs.left)
      right = try ours.right.united(theirs.right)
      Portion.of_halves(left, right)
    }
    else => none
  }
}

// Names the points of each half as points of the whole, so that the prover tries them.
pub proof fn owns_by_halves(portion: Portion) {
  claim if portion is :split(halves) {
    (every point: Point { halves.left.owns(point) == portion.owns(:left(point)) })
      and every point: Point { halves.right.owns(point) == portion.owns(:right(point)) }
  }
}

pub proof fn owns_a_point(portion: Portion) {
  claim portion is :nothing or any point: Point { portion.owns(point) }

  owns_by_halves(portion)
  match portion {
    :nothing => {}
    :everything => prove portion.owns(:start)
    :split(halves) => {
      owns_a_point(halves.left)
      owns_a_point(halves.right)
    }
  }
}

pub proof fn leaves_a_point(portion: Portion) {
  claim portion is :everything or any point: Point { not portion.owns(point) }

  owns_by_halves(portion)
  match portion {
    :nothing => prove not portion.owns(:start)
    :everything => {}
    :split(halves) => {
      leaves_a_point(halves.left)
      leaves_a_point(halves.right)
    }
  }
}

// Any smaller part of a single piece is deeper than that piece.
proof fn part_of_a_piece_is_deeper(piece: Portion, part: Portion) {
  claim if piece.pieces() == 1 and part is not :nothing and part != piece and every point: Point {
    if part.owns(point) { piece.owns(point) }
  } {
    part.depth() > piece.depth()
  }

  owns_by_halves(piece)
  if piece is :split(ours) and part is :split(theirs) {
    part_of_a_piece_is_deeper(ours.left, theirs.left)
    part_of_a_piece_is_deeper(ours.right, theirs.right)
  }
}

proof fn sharing_a_piece_is_deeper(piece: Portion, a: Portion, b: Portion) {
  about piece.is_shared_by(a, b)

  claim if piece.pieces() == 1 and piece.is_shared_by(a, b) { a.depth() > piece.depth() }

  owns_a_point(b)
  part_of_a_piece_is_deeper(piece, a)
}

// This is why a join restores a forked portion exactly, and not just one that owns the same points.
pub proof fn has_one_tree(a: Portion, b: Portion) {
  claim if every point: Point { a.owns(point) == b.owns(point) } { a == b }

  owns_by_halves(a)
  owns_by_halves(b)
  match (a, b) {
    (:split(ours), :split(theirs)) => {
      has_one_tree(ours.left, theirs.left)
      has_one_tree(ours.right, theirs.right)
    }
    (:split(ours), _) => {
      has_one_tree(ours.left, b)
      has_one_tree(ours.right, b)
    }
    (_, :split(theirs)) => {
      has_one_tree(a, theirs.left)
      has_one_tree(a, theirs.right)
    }
    else => {}
  }
}
