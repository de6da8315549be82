// The part of the line that a stamp owns.

must only panic explicitly

import ./model/layout { Forest }
import ./model/paint { cut_of, painting }
import ./model/portion as model
import ./packed { Builder, Packed, View }

// A leaf is true if its piece of the line is owned.
pub type Portion = Packed<Bool>

// Divides a portion in two, at the first place where its tree branches. If it's all one piece, that
// piece is cut in half, unless it's already `levels` deep.
pub fn divided(portion: Portion, levels: Size) -> (Portion, Portion)? {
  claim (result is none) == (model.pieces(portion.tree()) <= 1 and portion.tree().depth() >= levels)
  claim if result is some((kept, given)) {
    (kept.tree(), given.tree()) == model.divided(portion.tree())
  }

  if portion.value() is some(is_owned) and levels > 0 {
    return (Packed.of_pair(is_owned, false), Packed.of_pair(false, is_owned))
  }

  whole = portion.view()
  end = whole.node_count()
  proof paint.painting_divides(whole.tree, 0, end)
  if find_cut(whole) is some(cut) {
    return (
      painted(whole, 0, cut, (true, true), false),
      painted(whole, cut, end, (true, true), false),
    )
  }

  // The tree of a single piece has a branch and a leaf for each level, and the piece itself.
  if whole.node_count() > 2 * levels { return none }
  (painted(whole, 0, end, (true, false), false), painted(whole, 0, end, (false, true), false))
}

// Returns the index of the right half of the highest branch that parts two pieces, if there is one.
// The subtrees after the first piece are the right halves of the branches above it, from the lowest
// up, so it's the last of those that owns anything.
fn find_cut(portion: View<Bool>) -> Size? {
  claim result == cut_of(portion.tree, 0)

  var cursor = portion.cursor(), is_past_first = false, cut: Size? = none
  while not cursor.is_done() {
    invariant cursor.repeats == 0 and (is_past_first or cut is none)
    invariant last_cut(cursor.pending, cursor.at, is_past_first, cut) == cut_of(portion.tree, 0)
    decreases cursor.work()

    if cursor.node is :branch and not is_past_first {
      cursor.enter()
      continue
    }

    if cursor.node is not :leaf(false) {
      if is_past_first { cut = cursor.at }
      is_past_first = true
    }

    _ = cursor.pass()
  }

  cut
}

// Returns a tree that has the two values `inside` on the halves of each piece whose index is in
// `start..end`, and `outside` on the rest of the line.
pub fn painted<T: Plain + Equal>(
  portion: View<Bool>,
  start: Size,
  end: Size,
  inside: (T, T),
  outside: T,
) -> Packed<T> {
  claim result.tree() == painting(portion.tree, 0, start, end, inside, outside)

  var cursor = portion.cursor(), out = Builder<T>.new(portion.node_count() + 2)
  while not cursor.is_done() {
    invariant cursor.repeats == 0
    invariant out.draft.completed(
      each_painted(cursor.pending, cursor.at, start, end, inside, outside)
    ) == painting(portion.tree, 0, start, end, inside, outside)
    decreases cursor.work()

    if cursor.node is :branch {
      out.add_branch()
      cursor.enter()
      continue
    }

    if cursor.node is :leaf(true) and start <= cursor.at < end {
      out.add_branch()
      out.add_leaf(inside.0)
      out.add_leaf(inside.1)
    } else {
      out.add_leaf(outside)
    }

    _ = cursor.pass()
  }

  out.finish()
}

// Returns all that the two portions own, or none if they overlap.
pub fn united(portion: Portion, other: Portion) -> Portion? {
  claim (result is none) == (model.united(portion.tree(), other.tree()) is none)
  claim if result is some(whole) { model.united(portion.tree(), other.tree()) == whole.tree() }

  var ours = portion.cursor(), theirs = other.cursor()
  var out = Builder<Bool>.new(portion.view().node_count() + other.view().node_count())
  while not ours.is_done() {
    invariant ours.pending.count() == theirs.pending.count() == out.draft.gaps()
    invariant model.united(portion.tree(), other.tree())
      == if each_united(ours.pending, theirs.pending) is some(rest) {
        out.draft.completed(rest)
      } else {
        none
      }

    invariant ours.work() <= 4 * portion.tree().node_count()
      and theirs.work() <= 4 * other.tree().node_count()
    decreases ours.work()

    match (ours.node, theirs.node) {
      (:leaf(false), _) => {
        _ = ours.pass()
        out.add(theirs.pass())
      }
      (_, :leaf(false)) => {
        out.add(ours.pass())
        _ = theirs.pass()
      }
      (:branch, :branch) => {
        out.add_branch()
        ours.enter()
        theirs.enter()
      }
      else => return none
    }
  }

  out.finish()
}

// These say what each loop will make of the subtrees that it has still to pass.

spec fn last_cut(pending: Forest<Bool>, at: Int, is_past_first: Bool, cut: Int?) -> Int? {
  :more(part, rest) = pending else return cut
  next = at + part.node_count()
  if part is :flat(false) { return last_cut(rest, next, is_past_first, cut) }
  last_cut(rest, next, true, if is_past_first { at } else { cut_of(part, at) })
}

spec fn each_painted<T: Plain + Equal>(
  pending: Forest<Bool>,
  at: Int,
  start: Int,
  end: Int,
  inside: (T, T),
  outside: T,
) -> Forest<T> {
  :more(part, rest) = pending else return :empty
  :more(
    painting(part, at, start, end, inside, outside),
    each_painted(rest, at + part.node_count(), start, end, inside, outside),
  )
}

spec fn each_united(ours: Forest<Bool>, theirs: Forest<Bool>) -> Forest<Bool>? {
  (:more(a, our_rest), :more(b, their_rest)) = (ours, theirs) else return Forest.empty
  Forest.more(try model.united(a, b), try each_united(our_rest, their_rest))
}
