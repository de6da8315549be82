// What the loops in portion.stet work out on the way to dividing a portion. In each of these, `at`
// is the index of the portion's first node.

import ./portion { Portion, divided, pieces }
import ./tree { Tree }

pub spec fn painting<T: Plain + Equal>(
  portion: Portion,
  at: Int,
  start: Int,
  end: Int,
  inside: (T, T),
  outside: T,
) -> Tree<T> {
  match portion {
    :flat(true) if start <= at < end => Tree.of_halves(:flat(inside.0), :flat(inside.1))
    :flat(_) => :flat(outside)
    :split(halves) => Tree.of_halves(
      painting(halves.left, at + 1, start, end, inside, outside),
      painting(halves.right, at + 1 + halves.left.node_count(), start, end, inside, outside),
    )
  }
}

pub proof fn painting_misses<T: Plain + Equal>(
  portion: Portion,
  at: Int,
  start: Int,
  end: Int,
  inside: (T, T),
  outside: T,
) {
  claim if end <= at or at + portion.node_count() <= start {
    painting(portion, at, start, end, inside, outside) == :flat(outside)
  }

  if portion is :split(halves) {
    painting_misses(halves.left, at + 1, start, end, inside, outside)
    painting_misses(halves.right, at + 1 + halves.left.node_count(), start, end, inside, outside)
  }
}

proof fn painting_copies(portion: Portion, at: Int, start: Int, end: Int) {
  claim if start <= at and at + portion.node_count() <= end {
    painting(portion, at, start, end, (true, true), false) == portion
  }

  if portion is :split(halves) {
    painting_copies(halves.left, at + 1, start, end)
    painting_copies(halves.right, at + 1 + halves.left.node_count(), start, end)
  }
}

// Returns the index of the right half of the highest branch that parts two pieces.
pub spec fn cut_of(portion: Portion, at: Int) -> Int? {
  claim if result is some(cut) { at < cut < at + portion.node_count() }
  claim (result is none) == (pieces(portion) <= 1)

  :split(halves) = portion else return none
  right_at = at + 1 + halves.left.node_count()
  if halves.left is :flat(false) { return cut_of(halves.right, right_at) }
  if halves.right is :flat(false) { cut_of(halves.left, at + 1) } else { right_at }
}

pub proof fn painting_divides(portion: Portion, at: Int, end: Int) {
  require at >= 0 and at + portion.node_count() <= end

  claim if cut_of(portion, at) is some(cut) {
    divided(portion).0 == painting(portion, at, 0, cut, (true, true), false)
      and divided(portion).1 == painting(portion, at, cut, end, (true, true), false)
  } else {
    divided(portion).0 == painting(portion, at, 0, end, (true, false), false)
      and divided(portion).1 == painting(portion, at, 0, end, (false, true), false)
      and portion.size() == portion.depth()
  }

  // Each app proves this again, and one induction over both cases is too long a search there.
  if cut_of(portion, at) is some(cut) {
    painting_parts_pieces(portion, at, cut, end)
  } else {
    painting_halves_a_piece(portion, at, end)
  }
}

proof fn painting_parts_pieces(portion: Portion, at: Int, cut: Int, end: Int) {
  require at >= 0 and at + portion.node_count() <= end, cut_of(portion, at) == cut

  claim divided(portion).0 == painting(portion, at, 0, cut, (true, true), false)
  claim divided(portion).1 == painting(portion, at, cut, end, (true, true), false)

  :split(halves) = portion else return
  right_at = at + 1 + halves.left.node_count()
  if halves.left is :flat(false) {
    painting_parts_pieces(halves.right, right_at, cut, end)
  } else if halves.right is :flat(false) {
    painting_parts_pieces(halves.left, at + 1, cut, end)
  } else {
    painting_copies(halves.left, at + 1, 0, cut)  // The first part is just the left half.
    painting_copies(halves.right, cut, cut, end)  // The second is just the right.
    painting_misses(halves.left, at + 1, cut, end, (true, true), false)
    painting_misses(halves.right, cut, 0, cut, (true, true), false)
  }
}

proof fn painting_halves_a_piece(portion: Portion, at: Int, end: Int) {
  require at >= 0 and at + portion.node_count() <= end, pieces(portion) <= 1

  claim divided(portion).0 == painting(portion, at, 0, end, (true, false), false)
  claim divided(portion).1 == painting(portion, at, 0, end, (false, true), false)
  claim portion.size() == portion.depth()

  :split(halves) = portion else return
  if halves.left is :flat(false) {
    painting_halves_a_piece(halves.right, at + 1 + halves.left.node_count(), end)
  } else {
    painting_halves_a_piece(halves.left, at + 1, end)
  }
}
