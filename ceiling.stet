// A history that many others are compared with. `history.is_within` walks both of its trees each
// time. This one is walked once, and then each comparison only walks the other tree.

must only panic explicitly

import ./history { History }
import ./model/history as histories { Count }

// It has a summary for each of the history's nodes, in the same order.
pub type Ceiling { summaries: List<Summary> }

// The lowest count in a node's subtree, and the index of the first node after that subtree.
type Summary { lowest: Count, end: Size }

pub fn Ceiling.new(counts: History) -> Ceiling {
  view = counts.view()
  var summaries = List.filled(view.size(), Summary { lowest: 0, end: 0 })
  for at in reverse 0..summaries.size {
    node = if at == 0 { view.top } else { view.below[at - 1] }
    if node is :leaf(count) {
      summaries[at] = Summary { lowest: count, end: at + 1 }
    } else {
      left = summary_at(summaries, at + 1)
      right = summary_at(summaries, left.end)
      summaries[at] = Summary { lowest: min(left.lowest, right.lowest), end: right.end }
    }
  }

  Ceiling { summaries }
}

// Whether the ceiling's history has heard of everything that this one has.
pub fn Ceiling.covers(self, counts: History) -> Bool {
  // As in a cursor, `repeats` is how many more times a leaf that was entered stands for a half.
  var cursor = counts.cursor(), at: Size = 0, repeats = 0
  while not cursor.is_done() {
    decreases cursor.work()

    summary = summary_at(@summaries, at)
    if cursor.node is :leaf(count) {
      if count > summary.lowest { return false }
      _ = cursor.pass()
      if repeats > 0 { repeats -= 1 } else { at = summary.end }
    } else {
      cursor.enter()
      if summary.end == at + 1 { repeats += 1 } else { at += 1 }
    }
  }

  true
}

fn summary_at(summaries: [Summary], at: Int) -> Summary {
  summaries.get(at) else panic("a walk left its tree")
}
