// What a stamp has heard of, as a tree. The loops in ../history.stet give these answers.

import ../line { Point }
import ./portion { Portion }
import ./tree { Tree, by_halves }

pub type Count = Int where it >= 0

pub type History = Tree<Count>

pub spec fn is_at_most(history: History, limit: Int) -> Bool {
  every point: Point { history.at(point) <= limit }
}

pub spec fn highest(history: History) -> Count {
  claim every point: Point { history.at(point) <= result }
  claim any point: Point { history.at(point) == result }

  by_halves(history)
  match history {
    :flat(count) => count
    :split(halves) => max(highest(halves.left), highest(halves.right))
  }
}

pub spec fn lowest(history: History) -> Count {
  match history {
    :flat(count) => count
    :split(halves) => min(lowest(halves.left), lowest(halves.right))
  }
}

// Whether the other history has heard of everything that this one has.
pub spec fn is_within(history: History, other: History) -> Bool {
  claim result == every point: Point { history.at(point) <= other.at(point) }
  decreases history.depth() + other.depth()

  by_halves(history)
  if history is :flat(ours) and other is :flat(theirs) { return ours <= theirs }
  is_within(history.left(), other.left()) and is_within(history.right(), other.right())
}

pub proof fn flat_is_within(count: Count, other: History) {
  claim is_within(:flat(count), other) == (count <= lowest(other))

  if other is :split(halves) {
    flat_is_within(count, halves.left)
    flat_is_within(count, halves.right)
  }
}

// Whether this history has a higher count than the other, anywhere in the portion.
pub spec fn is_ahead_of(history: History, other: History, portion: Portion) -> Bool {
  claim result == any point: Point { portion.at(point) and history.at(point) > other.at(point) }

  by_halves(history)
  by_halves(portion)
  match portion {
    :flat(false) => false
    :flat(true) => not is_within(history, other)
    :split(owned) => is_ahead_of(history.left(), other.left(), owned.left)
      or is_ahead_of(history.right(), other.right(), owned.right)
  }
}

// Returns all that either history has heard of.
pub spec fn merged(history: History, other: History) -> History {
  claim every point: Point { result.at(point) == max(history.at(point), other.at(point)) }

  claim result.depth() <= max(history.depth(), other.depth())
  decreases history.depth() + other.depth()

  if history is :flat(ours) and other is :flat(theirs) { return :flat(max(ours, theirs)) }
  History.of_halves(merged(history.left(), other.left()), merged(history.right(), other.right()))
}
