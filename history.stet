// What a stamp has heard of: a count of events for each point of the line.

must only panic explicitly

import ./model/history { Count }
import ./packed { Builder, Packed }
import ./portion { Portion }

// Each leaf holds its whole count. The paper on these clocks stores counts relative to their
// parents, which gives trees of the same shape, but needs sums that could overflow.
pub type History = Packed<Count>

// Whether the other history has heard of everything that this one has.
pub fn is_within(history: History, other: History) -> Bool {
  var ours = history.cursor(), theirs = other.cursor()
  while not ours.is_done() {
    if ours.node() is :leaf(our_count) and theirs.node() is :leaf(their_count) {
      if our_count > their_count { return false }
      _ = (ours.pass(), theirs.pass())
    } else {
      ours.enter()
      theirs.enter()
    }
  }

  true
}

// Whether this history has a higher count than the other, anywhere in the portion.
pub fn is_ahead_of(history: History, other: History, portion: Portion) -> Bool {
  var ours = history.cursor(), theirs = other.cursor(), owned = portion.cursor()
  while not owned.is_done() {
    match (owned.node(), ours.node(), theirs.node()) {
      (:leaf(true), :leaf(our_count), :leaf(their_count)) if our_count > their_count => return true
      (:leaf(false), _, _) | (:leaf(true), :leaf(_), :leaf(_)) =>
        _ = (owned.pass(), ours.pass(), theirs.pass())
      else => {
        owned.enter()
        ours.enter()
        theirs.enter()
      }
    }
  }

  false
}

// Returns all that either history has heard of.
pub fn merged(history: History, other: History) -> History {
  var ours = history.cursor(), theirs = other.cursor()
  var out = Builder<Count>.new(history.view().nodes.size + other.view().nodes.size)
  while not ours.is_done() {
    if ours.node() is :leaf(our_count) and theirs.node() is :leaf(their_count) {
      out.add_leaf(max(our_count, their_count))
      _ = (ours.pass(), theirs.pass())
    } else {
      out.add_branch()
      ours.enter()
      theirs.enter()
    }
  }

  out.finish()
}
