// How an event changes a history. It has to raise some count in its stamp's portion, and may raise
// any of them by any amount, so it uses that freedom to keep the tree small.

must only panic explicitly

import ./history { History }
import ./model/event as model
import ./model/growth as growing {
  Piece, cheaper, cheapest_after, cheapest_in, largest_after, largest_in,
}
import ./model/history as histories { Count }
import ./model/layout { nodes_of }
import ./model/rising { Rising, settled }
import ./model/tree { Tree }
import ./packed { Builder, Packed, View }
import ./portion { Portion, painted }

// Every count in a stamp's portion is already the largest Int. Only counts that were read from
// outside are likely to be so high.
pub data CountExhausted {}

CountExhausted is Shown {
  fn text(self) -> Text { "a count in the stamp's portion can't go any higher" }
}

// Returns the history after one more event.
pub inline fn advanced(portion: Portion, history: History) -> History fails CountExhausted {
  proved require portion.tree() is not :flat(false)

  claim model.advanced(portion.tree(), history.tree())
    == if succeeds { result.tree() } else { none }

  if portion.pair() is some(owns) and history.pair() is some(counts) {
    return advanced_pair(owns, counts)
  }

  if history.value() is some(count) {
    return grown_leaf(portion.view(), count) else fail CountExhausted {}
  }

  var (out, cheapest) = simplify_and_find_graft(portion, history)

  // Simplifying either makes the tree smaller or changes nothing, as `model.simplified` claims. So
  // if no node has gone, no count has risen, and a graft has to raise one.
  if out.nodes.size == history.view().node_count() {
    proof growing.grows_by_grafting(portion.tree(), history.tree(), 0)
    graft = cheapest else fail CountExhausted {}
    out.replace_leaf(graft.at, graft.subtree.view())
  }

  out.finish()
}

// A half that's owned rises to meet the other if it's the lower, and otherwise goes up by 1.
inline fn advanced_pair(owns: (Bool, Bool), counts: (Count, Count)) -> History
    fails CountExhausted {
  (left, right) = counts
  if (owns.0 and left < right) or (owns.1 and right < left) { return Packed.flat(max(left, right)) }
  History.of_pair(
    left.checked_add(Int(owns.0)) else fail CountExhausted {},
    right.checked_add(Int(owns.1)) else fail CountExhausted {},
  )
}

// Raises counts in the portion wherever that lets two pieces become one. In case none can, it finds
// the cheapest graft as it goes, since a second walk would double the time for a wide history.
fn simplify_and_find_graft(portion: Portion, history: History) -> (Builder<Count>, Graft?) {
  claim result.0.draft == :done(model.simplified(portion.tree(), history.tree()))
  claim model_graft(result.1) == cheapest_in(portion.tree(), history.tree(), 0)

  var owned = portion.cursor(), counts = history.cursor(), best: Graft? = none
  var out = Builder<Count>.new(history.view().node_count()), owned_lefts = List<Bool>()
  while not owned.is_done() {
    invariant Rising { draft: out.draft, owned_lefts }.completed(owned.pending, counts.pending)
      == model.simplified(portion.tree(), history.tree())
    invariant counts.repeats == 0
    invariant cheapest_after(model_graft(best), owned.pending, counts.pending, counts.at)
      == cheapest_in(portion.tree(), history.tree(), 0)
    invariant owned.work() <= 4 * portion.tree().node_count()
      and counts.work() <= 4 * history.tree().node_count()
    decreases owned.work()

    if owned.node is :branch and counts.node is :branch {
      proof rising.settles_by_halves(out.draft.path(), owned_lefts, owned.pending, counts.pending)
      proof growing.cheapest_by_halves(model_graft(best), owned.pending, counts.pending, counts.at)
      out.add_branch()
      owned.enter()
      counts.enter()
      continue
    }

    part = owned.pass()
    spec offered =
      cheaper(model_graft(best), cheapest_in(part.tree, counts.pending.first(), counts.at))
    if counts.node is :leaf(count) { offer_graft(edit best, part, counts.at, count) }
    prove model_graft(best) == offered
    subtree = counts.pass()
    is_owned = part.top is :leaf(true)
    spec goal =
      settled(out.draft.path(), owned_lefts, model.simplified(part.tree, subtree.tree), is_owned)
    if is_owned or subtree.top is :leaf(_) {
      add_piece(edit out, edit owned_lefts, highest(subtree), is_owned)
    } else {
      out.add(subtree)
      owned_lefts.clear()
    }

    prove Rising { draft: out.draft, owned_lefts } == goal
  }

  (out, best)
}

// Adds a leaf, and makes it one with the leaf to its left if the lower of them is wholly owned, and
// so can rise. `owned_lefts` says which are, of the left halves that could still become one with
// their right halves. None of them can once a branch has been kept.
fn add_piece(edit out: Builder<Count>, edit owned_lefts: List<Bool>, count: Count, is_owned: Bool) {
  spec goal = settled(old out.draft.path(), old owned_lefts, :flat(count), is_owned)

  proved require out.draft is :gap(_)

  claim out.draft == goal.draft and owned_lefts == goal.owned_lefts

  var level = count, can_rise = is_owned
  while out.left_leaf() is some(left) {
    invariant out.draft is :gap(path) and settled(path, owned_lefts, :flat(level), can_rise) == goal
    decreases out.nodes.size

    left_can_rise = owned_lefts.pop() == true
    if (left < level and not left_can_rise) or (level < left and not can_rise) { break }
    out.remove_left_leaf()
    level = max(left, level)
    can_rise = false
  }

  if out.is_at_left() { owned_lefts.push(can_rise) } else { owned_lefts.clear() }
  out.add_leaf(level)
}

fn highest(counts: View<Count>) -> Count {
  claim result == histories.highest(counts.tree)

  proof rising.highest_is_a_leaf(counts.tree)
  var top: Count = if counts.top is :leaf(count) { count } else { 0 }
  for at, node in counts.below {
    invariant every i in 0..=at {
      if nodes_of(counts.tree)[i] is :leaf(count) { count <= top }
    }

    if node is :leaf(count) { top = max(top, count) }
  }

  top
}

// What takes the place of the leaf at that index, when one of its pieces is raised by 1.
type Graft { at: Size, subtree: History }

spec fn model_graft(graft: Graft?) -> growing.Graft? {
  if graft is some(found) {
    growing.Graft { at: found.at, subtree: found.subtree.tree() }
  } else {
    none
  }
}

// The cheapest graft is the one with the fewest new branches, and of those the furthest right.
fn offer_graft(edit best: Graft?, part: View<Bool>, at: Size, count: Count) {
  claim model_graft(best)
    == cheaper(model_graft(old best), cheapest_in(part.tree, :flat(count), at))

  subtree = grown_leaf(part, count) else return
  if best is some(rival) and rival.subtree.view().node_count() < subtree.view().node_count() {
    return
  }

  best = Graft { at, subtree }
}

// Returns what a leaf becomes when the largest piece that's owned of it is raised by 1.
fn grown_leaf(part: View<Bool>, count: Count) -> History? {
  claim (result is none) == (model.grown(part.tree, :flat(count)) is none)
  claim if result is some(subtree) {
    model.grown(part.tree, :flat(count))?.history == subtree.tree()
  }

  proof growing.leaf_grows_by_painting(part.tree, count, 0, 0)
  raised: Count = try count.checked_add(1)
  if part.top is :leaf(is_owned) {
    return if is_owned { Packed.flat(raised) } else { none }
  }

  at = try largest_piece(part)
  painted(part, at, at + 1, (raised, raised), count)
}

// Returns the index of the piece that's the fewest levels down, and of those the furthest right.
fn largest_piece(portion: View<Bool>) -> Size? {
  claim result == largest_in(portion.tree, 0, 0)?.at

  var cursor = portion.cursor(), levels: List<Int> = [0], best: (Size, Int)? = none
  while levels.pop() is some(level) {
    invariant cursor.repeats == 0 and levels.size == cursor.pending.count()
    invariant every each in levels { each <= cursor.at }
    invariant largest_after(model_piece(best), cursor.pending, cursor.at, levels)
      == largest_in(portion.tree, 0, 0)
    decreases cursor.work()

    if cursor.node is :leaf(is_owned) {
      if is_owned and not (best is some((_, least)) and least < level) { best = (cursor.at, level) }
      _ = cursor.pass()
    } else {
      cursor.enter()
      levels.extend([level + 1, level + 1])
    }
  }

  (try best).0
}

spec fn model_piece(piece: (Int, Int)?) -> Piece? {
  if piece is some((at, level)) { Piece { at, level } } else { none }
}
