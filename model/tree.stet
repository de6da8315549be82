// A value for each point of the line, as a tree that halves the line until each piece has just one.
// Only claims and tests use this, since it takes recursion. The code has a Packed in its place.

import ../line { Point }

pub type Tree<T: Plain + Equal> = flat(T) | split(Frozen<Halves<T>>)

// Halves with the same value are never kept apart, so the same values always make the same tree.
pub data Halves<T: Plain + Equal> { left: Tree<T>, right: Tree<T> }
  where not (left is :flat(a) and right is :flat(b) and a == b)

// The claims are written in terms of this.
pub spec fn Tree.at(self, point: Point) -> T {
  match (self, point) {
    (:flat(value), _) => value
    (:split(halves), :start) => halves.left.at(:start)
    (:split(halves), :left(inner)) => halves.left.at(inner)
    (:split(halves), :right(inner)) => halves.right.at(inner)
  }
}

// How many times the line is halved to reach the smallest piece.
pub spec fn Tree.depth(self) -> Int {
  claim result >= 0

  if self is :split(halves) { 1 + max(halves.left.depth(), halves.right.depth()) } else { 0 }
}

// How many times the tree branches, which is one less than its number of pieces.
pub spec fn Tree.size(self) -> Int {
  claim result >= 0

  if self is :split(halves) { 1 + halves.left.size() + halves.right.size() } else { 0 }
}

// How many branches and pieces the tree has.
pub spec fn Tree.node_count(self) -> Int { 2 * @size() + 1 }

// Puts two halves side by side, as one piece if they're alike.
pub spec fn Tree.of_halves(left: Tree<T>, right: Tree<T>) -> Tree<T> {
  if left is :flat(a) and right is :flat(b) and a == b { return left }
  :split(Frozen.of(Halves { left, right }))
}

// Either half of a flat tree is the same as the whole.
pub spec fn Tree.left(self) -> Tree<T> {
  if self is :split(halves) { halves.left } else { self }
}

pub spec fn Tree.right(self) -> Tree<T> {
  if self is :split(halves) { halves.right } else { self }
}

// Names the points of each half as points of the whole, so that the prover tries them.
pub proof fn by_halves<T: Plain + Equal>(tree: Tree<T>) {
  claim every point: Point { tree.left().at(point) == tree.at(:left(point)) }
  claim every point: Point { tree.right().at(point) == tree.at(:right(point)) }
  claim tree.at(:start) == tree.left().at(:start)
}

// This is why a join restores a forked stamp exactly, and not just one with the same values.
pub proof fn has_one_tree<T: Plain + Equal>(a: Tree<T>, b: Tree<T>) {
  claim if every point: Point { a.at(point) == b.at(point) } { a == b }
  decreases a.depth() + b.depth()

  by_halves(a)
  if a is :split(_) or b is :split(_) {
    has_one_tree(a.left(), b.left())
    has_one_tree(a.right(), b.right())
  }
}
