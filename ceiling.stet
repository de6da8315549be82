// A history that many others are compared with. `history.is_within` walks both of its trees each
// time. This one is walked once, and then each comparison only walks the other tree.

must only panic explicitly

import ./history { History, all_within }
import ./model/history as histories { Count }
import ./model/layout { Forest, subtree_at }
import ./model/tree { Tree }

// It has a summary for each of the history's nodes, in the same order.
pub type Ceiling { summaries: List<Summary>, pub readonly tree: ProofOnly<Tree<Count>> }
  claim @summaries.size == @tree.node_count()
  claim every at, summary in @summaries { summary.is_of(@tree, at) }

// The lowest count in a node's subtree, and the index of the first node after that subtree.
type Summary { lowest: Count, end: Size }

spec fn Summary.is_of(self, tree: Tree<Count>, at: Int) -> Bool {
  subtree = subtree_at(tree, at)
  @lowest == histories.lowest(subtree) and @end == at + subtree.node_count()
}

pub fn Ceiling.new(counts: History) -> Ceiling {
  claim result.tree == counts.tree()

  view = counts.view()
  var summaries = List.filled(view.node_count(), Summary { lowest: 0, end: 0 })
  for at in reverse 0..summaries.size {
    invariant every i in at..summaries.size { summaries[i].is_of(view.tree, i) }

    proof layout.halves_follow_their_branch(view.tree, at)
    node = if at == 0 { view.top } else { view.below[at - 1] }
    if node is :leaf(count) {
      summaries[at] = Summary { lowest: count, end: at + 1 }
    } else {
      left = summary_at(summaries, at + 1)
      right = summary_at(summaries, left.end)
      summaries[at] = Summary { lowest: min(left.lowest, right.lowest), end: right.end }
    }
  }

  Ceiling { summaries, tree: view.tree }
}

// Whether the ceiling's history has heard of everything that this one has.
pub fn Ceiling.covers(self, counts: History) -> Bool {
  claim result == histories.is_within(counts.tree(), @tree)

  // As in a cursor, `repeats` is how many more times a leaf that was entered stands for a half.
  var cursor = counts.cursor(), at: Size = 0, repeats = 0
  spec var pending: Forest<Count> = :more(@tree, :empty)
  while not cursor.is_done() {
    invariant pending.count() == cursor.pending.count() and lies_at(pending, @tree, at, repeats)
    invariant all_within(cursor.pending, pending) == histories.is_within(counts.tree(), @tree)
    invariant cursor.repeats == 0 and 0 <= repeats <= cursor.at
    decreases cursor.work()

    proof layout.halves_follow_their_branch(@tree, at)
    summary = summary_at(@summaries, at)
    if cursor.node is :leaf(count) {
      proof histories.flat_is_within(count, pending.first())
      if count > summary.lowest { return false }
      _ = cursor.pass()
      spec pending = pending.rest()
      if repeats > 0 { repeats -= 1 } else { at = summary.end }
    } else {
      cursor.enter()
      spec pending = pending.entered()
      if summary.end == at + 1 { repeats += 1 } else { at += 1 }
    }
  }

  true
}

// Whether the forest's trees are those that the tree has from that index on.
spec fn lies_at(forest: Forest<Count>, tree: Tree<Count>, at: Int, repeats: Int) -> Bool {
  :more(first, rest) = forest else return true
  0 <= at < tree.node_count()
    and first == subtree_at(tree, at)
    and if repeats > 0 {
      first is :flat(_) and lies_at(rest, tree, at, repeats - 1)
    } else {
      lies_at(rest, tree, at + first.node_count(), 0)
    }
}

fn summary_at(summaries: [Summary], at: Int) -> Summary {
  summaries.get(at) else panic("a walk left its tree")
}
