// How an event changes a history. It has to raise some count in its stamp's portion, and may raise
// any of them by any amount, so it uses that freedom to keep the tree small.

must only panic explicitly

import ./history { Count, History, counts_by_halves, has_one_tree }
import ./line { Point }
import ./portion { Portion, leaves_a_point, owns_by_halves }

// Whether `after` differs from `before` only by higher counts in the portion, if it differs at all.
pub spec fn only_raises(portion: Portion, before: History, after: History) -> Bool {
  every point: Point {
    if portion.owns(point) {
      after.count_at(point) >= before.count_at(point)
    } else {
      after.count_at(point) == before.count_at(point)
    }
  }
}

// Raises counts in the portion wherever that lets two pieces become one.
pub fn simplified(portion: Portion, history: History) -> History {
  claim only_raises(portion, history, result)
  claim result.depth() <= history.depth()
  claim every other: History {
    if only_raises(portion, history, other) { result.size() <= other.size() }
  }

  // If it can be made flat, that's at the lowest count that will do.
  claim every count: Count {
    if only_raises(portion, history, :flat(count)) { result is :flat(level) and level <= count }
  }

  if portion is :nothing {
    prove every other: History {
      if only_raises(portion, history, other) { other == history }
    } by {
      has_one_tree(history, other)
    }

    return history
  }

  prove history.count_at(:start) >= 0
  if history is :flat(_) { return history }
  :split(owned) = portion else return :flat(history.highest())

  left = simplified(owned.left, history.left())
  right = simplified(owned.right, history.right())
  proof leaves_a_point(owned.left)
  proof leaves_a_point(owned.right)
  match (left, right) {
    (:flat(low), :flat(high)) if low < high and owned.left is :everything => right
    (:flat(high), :flat(low)) if low < high and owned.right is :everything => left
    else => History.of_halves(left, right)
  }
}

proof fn raises_by_halves(portion: Portion, before: History, after: History) {
  about only_raises(portion, before, after)

  claim if portion is :split(owned) {
    only_raises(portion, before, after)
      == (only_raises(owned.left, before.left(), after.left())
        and only_raises(owned.right, before.right(), after.right()))
  }

  owns_by_halves(portion)
  counts_by_halves(before)
  counts_by_halves(after)
}
