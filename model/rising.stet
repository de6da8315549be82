// What the loop in event.stet that simplifies a history has worked out at each step.

import ../packed { Node }
import ./event { simplified }
import ./history { Count, History, highest }
import ./layout { Draft, Forest, Path, nodes_of }
import ./tree { Tree }

// A history that's being made, and which of its left halves that can still rise are wholly owned.
pub spec data Rising { draft: Draft<Count>, owned_lefts: List<Bool> }

// Fills the gap with a subtree, and lets each piece that's wholly owned rise to meet its neighbor.
pub spec fn settled(
  path: Path<Count>,
  owned_lefts: [Bool],
  subtree: History,
  is_owned: Bool,
) -> Rising {
  if subtree is :flat(level)
      and path is :right(:flat(left), above)
      and (left >= level or owned_lefts.last() == true)
      and (level >= left or is_owned) {
    return settled(
      above,
      owned_lefts[..max(owned_lefts.size - 1, 0)],
      :flat(max(left, level)),
      false,
    )
  }

  can_rise = subtree is :flat(_) and path is :left(_)
  Rising {
    draft: path.filled(subtree),
    owned_lefts: if can_rise { owned_lefts + [is_owned] } else { [] },
  }
}

// Returns the history that's made by settling each subtree in turn, once it's been simplified.
pub spec fn Rising.completed(self, owned: Forest<Bool>, counts: Forest<Count>) -> History? {
  decreases owned.count()

  match (@draft, owned, counts) {
    (:done(history), :empty, :empty) => history
    (:gap(path), :more(portion, owned_rest), :more(history, counts_rest)) => settled(
      path,
      @owned_lefts,
      simplified(portion, history),
      portion is :flat(true),
    ).completed(owned_rest, counts_rest)
    else => none
  }
}

// Adding a branch and then its halves is the same as adding them all at once.
pub proof fn settles_by_halves(
  path: Path<Count>,
  owned_lefts: [Bool],
  owned: Forest<Bool>,
  counts: Forest<Count>,
) {
  require owned is :more(:split(_), _), counts is :more(:split(_), _)

  claim Rising { draft: :gap(:left(path)), owned_lefts }.completed(
    owned.entered(),
    counts.entered(),
  ) == Rising { draft: :gap(path), owned_lefts }.completed(owned, counts)

  portion = owned.first()
  history = counts.first()
  left = simplified(portion.left(), history.left())
  right = simplified(portion.right(), history.right())
  halfway = settled(:left(path), owned_lefts, left, portion.left() is :flat(true))
  prove halfway.draft == :gap(:right(left, path))

  // If the halves become one, the left half's entry is taken off again.
  prove if left is :flat(_) {
    halfway.owned_lefts[..halfway.owned_lefts.size - 1] == owned_lefts
  }

  prove settled(:right(left, path), halfway.owned_lefts, right, portion.right() is :flat(true))
    == settled(path, owned_lefts, simplified(portion, history), false)

  // Each app proves this again, and its search is too long unless the halves are added in turn.
  prove Rising { draft: :gap(:left(path)), owned_lefts }.completed(
    owned.entered(),
    counts.entered(),
  )
    == halfway.completed(
      :more(portion.right(), owned.rest()),
      :more(history.right(), counts.rest()),
    )
    == settled(path, owned_lefts, simplified(portion, history), false)
      .completed(owned.rest(), counts.rest())
}

pub proof fn highest_is_a_leaf(history: History) {
  claim nodes_of(history).has(:leaf(highest(history)))
  claim every node in nodes_of(history) {
    if node is :leaf(count) { count <= highest(history) }
  }

  if history is :split(halves) {
    highest_is_a_leaf(halves.left)
    highest_is_a_leaf(halves.right)
  }
}
