// What a stamp has heard of: a count of events for each point of the line.

must only panic explicitly

import ./model/history as model { Count }
import ./model/layout { Forest }
import ./packed { Builder, Packed }
import ./portion { Portion }

// Each leaf holds its whole count. The paper on these clocks stores counts relative to their
// parents, which gives trees of the same shape, but needs sums that could overflow.
pub type History = Packed<Count>

// Whether the other history has heard of everything that this one has.
pub fn is_within(history: History, other: History) -> Bool {
  claim result == model.is_within(history.tree(), other.tree())

  if history.pair() is some(a) and other.pair() is some(b) { return a.0 <= b.0 and a.1 <= b.1 }

  var ours = history.cursor(), theirs = other.cursor()
  while not ours.is_done() {
    invariant ours.pending.count() == theirs.pending.count()
    invariant all_within(ours.pending, theirs.pending)
      == model.is_within(history.tree(), other.tree())
    invariant ours.work() + theirs.work()
      <= 4 * (history.tree().node_count() + other.tree().node_count())
    decreases ours.work() + theirs.work()

    if ours.node is :leaf(our_count) and theirs.node is :leaf(their_count) {
      if our_count > their_count { return false }
      _ = (ours.pass(), theirs.pass())
    } else {
      ours.enter()
      theirs.enter()
    }
  }

  true
}

// Whether this history has a higher count than the other, anywhere in the portion.
pub inline fn is_ahead_of(history: History, other: History, portion: Portion) -> Bool {
  claim result == model.is_ahead_of(history.tree(), other.tree(), portion.tree())

  if history.pair() is some(a) and other.pair() is some(b) and portion.pair() is some(owns) {
    return (owns.0 and a.0 > b.0) or (owns.1 and a.1 > b.1)
  }

  var ours = history.cursor(), theirs = other.cursor(), owned = portion.cursor()
  while not owned.is_done() {
    invariant owned.pending.count() == ours.pending.count() == theirs.pending.count()
    invariant any_ahead(ours.pending, theirs.pending, owned.pending)
      == model.is_ahead_of(history.tree(), other.tree(), portion.tree())
    invariant owned.work() + ours.work() + theirs.work()
      <= 4 * (portion.tree().node_count() + history.tree().node_count() + other.tree().node_count())
    decreases owned.work() + ours.work() + theirs.work()

    match (owned.node, ours.node, theirs.node) {
      (:leaf(true), :leaf(our_count), :leaf(their_count)) if our_count > their_count => return true
      (:leaf(false), _, _) | (:leaf(true), :leaf(_), :leaf(_)) =>
        _ = (owned.pass(), ours.pass(), theirs.pass())
      else => {
        owned.enter()
        ours.enter()
        theirs.enter()
      }
    }
  }

  false
}

// Returns all that either history has heard of.
pub inline fn merged(history: History, other: History) -> History {
  claim result.tree() == model.merged(history.tree(), other.tree())

  if history.pair() is some(a) and other.pair() is some(b) {
    return Packed.of_pair(max(a.0, b.0), max(a.1, b.1))
  }

  var ours = history.cursor(), theirs = other.cursor()
  var out = Builder<Count>.new(history.view().node_count() + other.view().node_count())
  while not ours.is_done() {
    invariant ours.pending.count() == theirs.pending.count()
    invariant out.draft.completed(each_merged(ours.pending, theirs.pending))
      == model.merged(history.tree(), other.tree())
    invariant ours.work() + theirs.work()
      <= 4 * (history.tree().node_count() + other.tree().node_count())
    decreases ours.work() + theirs.work()

    if ours.node is :leaf(our_count) and theirs.node is :leaf(their_count) {
      out.add_leaf(max(our_count, their_count))
      _ = (ours.pass(), theirs.pass())
    } else {
      out.add_branch()
      ours.enter()
      theirs.enter()
    }
  }

  out.finish()
}

// These say what each loop will make of the subtrees that it has still to pass.

pub spec fn all_within(ours: Forest<Count>, theirs: Forest<Count>) -> Bool {
  (:more(a, our_rest), :more(b, their_rest)) = (ours, theirs) else return true
  model.is_within(a, b) and all_within(our_rest, their_rest)
}

spec fn any_ahead(ours: Forest<Count>, theirs: Forest<Count>, owned: Forest<Bool>) -> Bool {
  (:more(a, our_rest), :more(b, their_rest), :more(part, owned_rest)) =
    (ours, theirs, owned) else return false
  model.is_ahead_of(a, b, part) or any_ahead(our_rest, their_rest, owned_rest)
}

spec fn each_merged(ours: Forest<Count>, theirs: Forest<Count>) -> Forest<Count> {
  (:more(a, our_rest), :more(b, their_rest)) = (ours, theirs) else return :empty
  :more(model.merged(a, b), each_merged(our_rest, their_rest))
}
