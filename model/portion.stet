// The part of the line that a stamp owns, as a tree. The loops in ../portion.stet give these
// answers.

import ../line { Point }
import ./tree { Tree, by_halves }

// A piece is true if it's owned.
pub type Portion = Tree<Bool>

// How many pieces of the line the portion has.
pub spec fn pieces(portion: Portion) -> Int {
  claim result >= 0 and (result == 0) == (portion is :flat(false))

  match portion {
    :flat(false) => 0
    :flat(true) => 1
    :split(halves) => pieces(halves.left) + pieces(halves.right)
  }
}

// Whether two portions each own some of this one, and have each of its points just once.
pub spec fn is_shared_by(portion: Portion, a: Portion, b: Portion) -> Bool {
  a is not :flat(false) and b is not :flat(false) and every point: Point {
    not (a.at(point) and b.at(point)) and portion.at(point) == (a.at(point) or b.at(point))
  }
}

// Divides a portion in two, at the first place where its tree branches. If it's all one piece, that
// piece is cut in half.
pub spec fn divided(portion: Portion) -> (Portion, Portion) {
  claim every point: Point { not (result.0.at(point) and result.1.at(point)) }
  claim every point: Point {
    portion.at(point) == (result.0.at(point) or result.1.at(point))
  }

  claim portion is :flat(false) or (result.0 is not :flat(false) and result.1 is not :flat(false))
  claim max(result.0.depth(), result.1.depth())
    == portion.depth() + if pieces(portion) == 1 { 1 } else { 0 }

  match portion {
    :flat(false) => (:flat(false), :flat(false))
    :flat(true) =>
      (Portion.of_halves(:flat(true), :flat(false)), Portion.of_halves(:flat(false), :flat(true)))
    :split(halves) if halves.left is :flat(false) => {
      (first, second) = divided(halves.right)
      (Portion.of_halves(:flat(false), first), Portion.of_halves(:flat(false), second))
    }
    :split(halves) if halves.right is :flat(false) => {
      (first, second) = divided(halves.left)
      (Portion.of_halves(first, :flat(false)), Portion.of_halves(second, :flat(false)))
    }
    :split(halves) =>
      (Portion.of_halves(halves.left, :flat(false)), Portion.of_halves(:flat(false), halves.right))
  }
}

// Returns all that the two portions own, or none if they overlap.
pub spec fn united(portion: Portion, other: Portion) -> Portion? {
  claim (result is none) == any point: Point { portion.at(point) and other.at(point) }
  claim if result is some(whole) {
    every point: Point { whole.at(point) == (portion.at(point) or other.at(point)) }
  }

  claim if result is some(:flat(false)) { portion is :flat(false) }
  claim if result is some(whole) { whole.depth() <= max(portion.depth(), other.depth()) }

  by_halves(portion)
  owns_a_point(portion)
  owns_a_point(other)
  match (portion, other) {
    (:flat(false), _) => other
    (_, :flat(false)) => portion
    (:split(ours), :split(theirs)) => {
      left = try united(ours.left, theirs.left)
      right = try united(ours.right, theirs.right)
      Portion.of_halves(left, right)
    }
    else => none
  }
}

pub proof fn owns_a_point(portion: Portion) {
  claim portion is :flat(false) or any point: Point { portion.at(point) }

  by_halves(portion)
  match portion {
    :flat(false) => {}
    :flat(true) => prove portion.at(:start)
    :split(halves) => {
      owns_a_point(halves.left)
      owns_a_point(halves.right)
    }
  }
}

pub proof fn leaves_a_point(portion: Portion) {
  claim portion is :flat(true) or any point: Point { not portion.at(point) }

  by_halves(portion)
  match portion {
    :flat(false) => prove not portion.at(:start)
    :flat(true) => {}
    :split(halves) => {
      leaves_a_point(halves.left)
      leaves_a_point(halves.right)
    }
  }
}

// Any smaller part of a single piece is deeper than that piece.
proof fn part_of_a_piece_is_deeper(piece: Portion, part: Portion) {
  claim if pieces(piece) == 1
      and part is not :flat(false)
      and part != piece
      and every point: Point {
        if part.at(point) { piece.at(point) }
      } {
    part.depth() > piece.depth()
  }

  by_halves(piece)
  if piece is :split(ours) and part is :split(theirs) {
    part_of_a_piece_is_deeper(ours.left, theirs.left)
    part_of_a_piece_is_deeper(ours.right, theirs.right)
  }
}

proof fn sharing_a_piece_is_deeper(piece: Portion, a: Portion, b: Portion) {
  about is_shared_by(piece, a, b)

  claim if pieces(piece) == 1 and is_shared_by(piece, a, b) { a.depth() > piece.depth() }

  owns_a_point(b)
  part_of_a_piece_is_deeper(piece, a)
}
