// What a stamp has heard of: a count of events for each point of the line.

must only panic explicitly

import ./line { Point }
import ./portion { Portion, owns_by_halves }

pub type Count = Int where it >= 0

// Each flat piece holds its whole count. The paper on these clocks stores counts relative to their
// parents, which gives trees of the same shape, but needs sums that could overflow.
pub type History = flat(Count) | split(Frozen<Halves>)

// Halves with the same count are never kept apart, so each history has just one tree.
pub data Halves { left: History, right: History }
  where not (left is :flat(a) and right is :flat(b) and a == b)

// The claims are written in terms of this.
pub spec fn History.count_at(self, point: Point) -> Int {
  claim 0 <= result <= Int.max_value()

  match (self, point) {
    (:flat(count), _) => count
    (:split(halves), :start) => halves.left.count_at(:start)
    (:split(halves), :left(inner)) => halves.left.count_at(inner)
    (:split(halves), :right(inner)) => halves.right.count_at(inner)
  }
}

pub spec fn History.is_at_most(self, limit: Int) -> Bool {
  every point: Point { @count_at(point) <= limit }
}

// How many times the line is halved to reach the smallest piece.
pub spec fn History.depth(self) -> Int {
  claim result >= 0

  if self is :split(halves) { 1 + max(halves.left.depth(), halves.right.depth()) } else { 0 }
}

// How many times the tree branches, which is one less than its number of pieces.
pub spec fn History.size(self) -> Int {
  claim result >= 0

  if self is :split(halves) { 1 + halves.left.size() + halves.right.size() } else { 0 }
}

// Puts two halves side by side, as one piece if they're alike.
pub fn History.of_halves(take left: History, take right: History) -> History {
  if left is :flat(a) and right is :flat(b) and a == b { return left }
  :split(Frozen.of(Halves { left, right }))
}

// Either half of a flat history is the same as the whole.
pub fn History.left(self) -> read History {
  if self is :split(halves) { halves.left } else { self }
}

pub fn History.right(self) -> read History {
  if self is :split(halves) { halves.right } else { self }
}

pub fn History.highest(self) -> Count {
  claim every point: Point { @count_at(point) <= result }
  claim any point: Point { @count_at(point) == result }

  proof counts_by_halves(self)
  match self {
    :flat(count) => count
    :split(halves) => max(halves.left.highest(), halves.right.highest())
  }
}

// Whether the other history has heard of everything that this one has.
pub fn History.is_within(self, other: History) -> Bool {
  claim result == every point: Point { @count_at(point) <= other.count_at(point) }
  decreases @depth() + other.depth()

  proof counts_by_halves(self)
  if self is :flat(ours) and other is :flat(theirs) { return ours <= theirs }
  @left().is_within(other.left()) and @right().is_within(other.right())
}

// Whether this history has a higher count than the other, anywhere in the portion.
pub fn History.is_ahead_of(self, other: History, portion: Portion) -> Bool {
  claim result == any point: Point {
    portion.owns(point) and @count_at(point) > other.count_at(point)
  }

  proof counts_by_halves(self)
  proof owns_by_halves(portion)
  match portion {
    :nothing => false
    :everything => not @is_within(other)
    :split(owned) => @left().is_ahead_of(other.left(), owned.left)
      or @right().is_ahead_of(other.right(), owned.right)
  }
}

// Returns all that either history has heard of.
pub fn History.merged(self, other: History) -> History {
  claim every point: Point {
    result.count_at(point) == max(@count_at(point), other.count_at(point))
  }

  claim result.depth() <= max(@depth(), other.depth())
  decreases @depth() + other.depth()

  if self is :flat(ours) and other is :flat(theirs) { return :flat(max(ours, theirs)) }
  History.of_halves(@left().merged(other.left()), @right().merged(other.right()))
}

// Names the points of each half as points of the whole, so that the prover tries them.
pub proof fn counts_by_halves(history: History) {
  claim every point: Point {
    history.left().count_at(point) == history.count_at(:left(point))
  }

  claim every point: Point {
    history.right().count_at(point) == history.count_at(:right(point))
  }

  claim history.count_at(:start) == history.left().count_at(:start)
}

// This is why two histories with the same counts are the same value.
pub proof fn has_one_tree(a: History, b: History) {
  claim if every point: Point { a.count_at(point) == b.count_at(point) } { a == b }
  decreases a.depth() + b.depth()

  counts_by_halves(a)
  if a is :split(_) or b is :split(_) {
    has_one_tree(a.left(), b.left())
    has_one_tree(a.right(), b.right())
  }
}
