// What the loops in event.stet that grow a history have worked out at each step. In each of these,
// `at` is the index of a subtree's first node.

import ./event { grown, halves_are_simplest, is_simplest }
import ./history { Count, History }
import ./layout { Forest, grafted }
import ./paint { painting, painting_misses }
import ./portion { Portion }

// A piece of a portion, by its index and how many levels down it is.
pub spec data Piece { at: Int, level: Int }

pub spec fn larger(left: Piece?, right: Piece?) -> Piece? {
  if left is some(a) and right is some(b) and b.level <= a.level { right } else { left else right }
}

pub spec fn largest_in(portion: Portion, at: Int, level: Int) -> Piece? {
  claim if result is some(piece) { at <= piece.at < at + portion.node_count() }

  :split(halves) = portion
    else return if portion is :flat(true) { Piece { at, level } } else { none }
  larger(
    largest_in(halves.left, at + 1, level + 1),
    largest_in(halves.right, at + 1 + halves.left.node_count(), level + 1),
  )
}

// `levels` has the level of each subtree that's pending, with the next one's last.
pub spec fn largest_after(best: Piece?, pending: Forest<Bool>, at: Int, levels: [Int]) -> Piece? {
  :more(part, rest) = pending else return best
  level = levels.last() else return best
  largest_after(
    larger(best, largest_in(part, at, level)),
    rest,
    at + part.node_count(),
    levels[..levels.size - 1],
  )
}

// A flat history grows by its portion's largest piece.
pub proof fn leaf_grows_by_painting(portion: Portion, count: Count, at: Int, level: Int) {
  claim if count < Int.max_value() and largest_in(portion, at, level) is some(piece) {
    grown(portion, :flat(count)) is some(growth)
      and growth.added == piece.level - level
      and growth.added == growth.history.size()
      and growth.history
        == painting<Count>(portion, at, piece.at, piece.at + 1, (count + 1, count + 1), count)
  } else {
    grown(portion, :flat(count)) is none
  }

  if portion is :split(halves) {
    right_at = at + 1 + halves.left.node_count()
    leaf_grows_by_painting(halves.left, count, at + 1, level + 1)
    leaf_grows_by_painting(halves.right, count, right_at, level + 1)
    if count < Int.max_value() and largest_in(portion, at, level) is some(piece) {
      painting_misses<Count>(
        halves.left,
        at + 1,
        piece.at,
        piece.at + 1,
        (count + 1, count + 1),
        count,
      )
      painting_misses<Count>(
        halves.right,
        right_at,
        piece.at,
        piece.at + 1,
        (count + 1, count + 1),
        count,
      )
    }
  }
}

// What takes the place of the history's leaf at that index.
pub spec data Graft { at: Int, subtree: History }

pub spec fn cheaper(left: Graft?, right: Graft?) -> Graft? {
  if left is some(a) and right is some(b) and b.subtree.size() <= a.subtree.size() {
    right
  } else {
    left else right
  }
}

pub spec fn cheapest_in(portion: Portion, history: History, at: Int) -> Graft? {
  claim if result is some(graft) { at <= graft.at < at + history.node_count() }

  match (portion, history) {
    (_, :flat(_)) => Graft { at, subtree: (try grown(portion, history)).history }
    (:flat(_), _) => none
    (:split(owned), :split(halves)) => cheaper(
      cheapest_in(owned.left, halves.left, at + 1),
      cheapest_in(owned.right, halves.right, at + 1 + halves.left.node_count()),
    )
  }
}

pub spec fn cheapest_after(
  best: Graft?,
  owned: Forest<Bool>,
  counts: Forest<Count>,
  at: Int,
) -> Graft? {
  (:more(portion, owned_rest), :more(history, counts_rest)) = (owned, counts) else return best
  cheapest_after(
    cheaper(best, cheapest_in(portion, history, at)),
    owned_rest,
    counts_rest,
    at + history.node_count(),
  )
}

pub proof fn cheapest_by_halves(best: Graft?, owned: Forest<Bool>, counts: Forest<Count>, at: Int) {
  require owned is :more(:split(_), _), counts is :more(:split(_), _)

  claim cheapest_after(best, owned.entered(), counts.entered(), at + 1)
    == cheapest_after(best, owned, counts, at)
}

// Any history grows by its cheapest leaf.
pub proof fn grows_by_grafting(portion: Portion, history: History, at: Int) {
  require is_simplest(portion, history)

  claim if cheapest_in(portion, history, at) is some(graft) {
    grown(portion, history) is some(growth)
      and growth.added == graft.subtree.size()
      and grafted(history, graft.at - at, graft.subtree) == growth.history
  } else {
    grown(portion, history) is none
  }

  halves_are_simplest(portion, history)
  if history is :flat(count) { leaf_grows_by_painting(portion, count, 0, 0) }
  if portion is :split(owned) and history is :split(halves) {
    grows_by_grafting(owned.left, halves.left, at + 1)
    grows_by_grafting(owned.right, halves.right, at + 1 + halves.left.node_count())
  }
}
