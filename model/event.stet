// What an event may do to a history, and what it does. The loops in ../event.stet give these
// answers.

import ./history { Count, History, highest, is_at_most }
import ../line { Point }
import ./portion { Portion, leaves_a_point }
import ./tree { Tree, by_halves, has_one_tree }

// A history with one piece raised by 1, and how many branches its tree gained by that.
pub spec data Growth { history: History, added: Int }

// Whether `after` differs from `before` only by higher counts in the portion, if it differs at all.
pub spec fn only_raises(portion: Portion, before: History, after: History) -> Bool {
  every point: Point {
    if portion.at(point) {
      after.at(point) >= before.at(point)
    } else {
      after.at(point) == before.at(point)
    }
  }
}

// Whether an event in the portion could turn `before` into `after`.
pub spec fn is_event(portion: Portion, before: History, after: History) -> Bool {
  only_raises(portion, before, after) and after != before
}

// Whether none of the portion's counts can be raised.
pub spec fn is_exhausted(portion: Portion, history: History) -> Bool {
  every point: Point {
    if portion.at(point) { history.at(point) == Int.max_value() }
  }
}

// Returns the history after one more event, if there can be one.
pub spec fn advanced(portion: Portion, history: History) -> History? {
  require portion is not :flat(false)

  claim if result is none { is_exhausted(portion, history) }
  claim if result is some(later) {
    is_event(portion, history, later)
      and later.depth() <= max(portion.depth(), history.depth())
      and is_at_most(later, highest(history) + 1)
  }

  claim if result is some(later) and portion is :flat(true) { later is :flat(_) }
  claim if result is some(later) {
    every other: History {
      if is_event(portion, history, other) { later.size() <= other.size() }
    }
  }

  simpler = simplified(portion, history)
  if simpler != history { return simpler }
  (try grown(portion, history)).history
}

// Raises counts in the portion wherever that lets two pieces become one.
pub spec fn simplified(portion: Portion, history: History) -> History {
  claim only_raises(portion, history, result)
  claim result == history or result.size() < history.size()
  claim result.depth() <= history.depth() and is_at_most(result, highest(history))
  claim every other: History {
    if only_raises(portion, history, other) { result.size() <= other.size() }
  }

  // If it can be made flat, that's at the lowest count that will do.
  claim every count: Count {
    if only_raises(portion, history, :flat(count)) { result is :flat(level) and level <= count }
  }

  if portion is :flat(false) or history is :flat(_) { return history }
  :split(owned) = portion else return :flat(highest(history))

  by_halves(history)
  left = simplified(owned.left, history.left())
  right = simplified(owned.right, history.right())

  // This spares each app a long search.
  prove every other: History {
    if only_raises(portion, history, other) {
      if other is :flat(count) {
        can_reach(owned.left, left, count) and can_reach(owned.right, right, count)
      } else {
        1 + left.size() + right.size() <= other.size()
      }
    }
  } by {
    has_one_level(owned.left, history.left(), left, other.left())
    has_one_level(owned.right, history.right(), right, other.right())
  }

  match (left, right) {
    (:flat(low), :flat(high)) if low < high and owned.left is :flat(true) => right
    (:flat(high), :flat(low)) if low < high and owned.right is :flat(true) => left
    else => History.of_halves(left, right)
  }
}

// Whether no event could make the tree smaller.
pub spec fn is_simplest(portion: Portion, history: History) -> Bool {
  every other: History {
    if only_raises(portion, history, other) { history.size() <= other.size() }
  }
}

// Adds 1 to the piece of the portion that needs the fewest new branches, of those that can go
// higher.
pub spec fn grown(portion: Portion, history: History) -> Growth? {
  require is_simplest(portion, history)

  claim if result is none { is_exhausted(portion, history) }
  claim if result is some(growth) {
    is_event(portion, history, growth.history)
      and growth.history.depth() <= max(portion.depth(), history.depth())
      and is_at_most(growth.history, highest(history) + 1)
      and growth.history.size() <= history.size() + growth.added
  }

  claim every other: History {
    if is_event(portion, history, other) {
      result is some(growth) and history.size() + growth.added <= other.size()
    }
  }

  if portion is :flat(false) { return none }
  :split(owned) = portion else {
    // The piece has just one count, or raising it to its highest would have been simpler.
    prove history is :flat(_) by { prove only_raises(portion, history, :flat(highest(history))) }

    count = try highest(history).checked_add(1)
    return Growth { history: :flat(count), added: 0 }
  }

  halves_are_simplest(portion, history)
  left = grown(owned.left, history.left())
  right = grown(owned.right, history.right())
  var growth = match (left, right) {
    (some(a), some(b)) if a.added < b.added => a.as_left_of(history.right())
    (_, some(b)) => b.as_right_of(history.left())
    (some(a), none) => a.as_left_of(history.right())
    (none, none) => return none
  }

  if history is :flat(_) { growth.added += 1 }
  growth
}

spec fn Growth.as_left_of(self, right: History) -> Growth {
  Growth { ..self, history: History.of_halves(@history, right) }
}

spec fn Growth.as_right_of(self, left: History) -> Growth {
  Growth { ..self, history: History.of_halves(left, @history) }
}

pub proof fn halves_are_simplest(portion: Portion, history: History) {
  require is_simplest(portion, history)

  claim if portion is :split(owned) {
    is_simplest(owned.left, history.left()) and is_simplest(owned.right, history.right())
  }

  if portion is :split(owned) {
    prove every other: History {
      if only_raises(owned.left, history.left(), other) { history.left().size() <= other.size() }
    } by {
      prove only_raises(portion, history, History.of_halves(other, history.right()))
    }

    prove every other: History {
      if only_raises(owned.right, history.right(), other) { history.right().size() <= other.size() }
    } by {
      prove only_raises(portion, history, History.of_halves(history.left(), other))
    }
  }
}

proof fn raises_by_halves(portion: Portion, before: History, after: History) {
  about only_raises(portion, before, after)

  claim if portion is :split(owned) {
    only_raises(portion, before, after)
      == (only_raises(owned.left, before.left(), after.left())
        and only_raises(owned.right, before.right(), after.right()))
  }

  by_halves(after)
}

// Whether the history is flat at the count, or is flat and can all be raised to it.
spec fn can_reach(portion: Portion, history: History, count: Count) -> Bool {
  history is :flat(level) and (level == count or (level < count and portion is :flat(true)))
}

// Unless all of it is owned, a history can only be made flat at the count of a point that isn't.
proof fn has_one_level(portion: Portion, before: History, low: History, high: History) {
  claim if only_raises(portion, before, low) and only_raises(portion, before, high) {
    if low is :flat(_) and high is :flat(_) { low == high or portion is :flat(true) }
  }

  leaves_a_point(portion)
}

proof fn nothing_is_raised(portion: Portion, before: History, after: History) {
  about only_raises(portion, before, after)

  claim if portion is :flat(false) and only_raises(portion, before, after) { after == before }

  has_one_tree(before, after)
}

proof fn exhausted_has_no_event(portion: Portion, before: History, after: History) {
  about is_event(portion, before, after)

  claim if is_event(portion, before, after) { not is_exhausted(portion, before) }

  has_one_tree(before, after)
}

// When nothing can be simplified, an event is an event in one of the halves, and keeps them apart.
proof fn event_by_halves(portion: Portion, before: History, after: History) {
  about is_event(portion, before, after)

  claim if portion is :split(owned)
      and is_simplest(portion, before)
      and is_event(portion, before, after) {
    after is :split(_)
      and (is_event(owned.left, before.left(), after.left())
        or is_event(owned.right, before.right(), after.right()))
  }

  leaves_a_point(portion)
}
