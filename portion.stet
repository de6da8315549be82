// The part of the line that a stamp owns.

must only panic explicitly

import ./packed { Builder, Packed, View }

// A leaf is true if its piece of the line is owned.
pub type Portion = Packed<Bool>

// Divides a portion in two, at the first place where its tree branches. If it's all one piece, that
// piece is cut in half, unless it's already `levels` deep.
pub fn divided(portion: Portion, levels: Size) -> (Portion, Portion)? {
  if portion.value() is some(is_owned) and levels > 0 {
    return (Packed.of_pair(is_owned, false), Packed.of_pair(false, is_owned))
  }

  whole = portion.view()
  end = whole.size()
  if find_cut(whole) is some(cut) {
    return (
      painted(whole, 0, cut, (true, true), false),
      painted(whole, cut, end, (true, true), false),
    )
  }

  // The tree of a single piece has a branch and a leaf for each level, and the piece itself.
  if whole.size() > 2 * levels { return none }
  (painted(whole, 0, end, (true, false), false), painted(whole, 0, end, (false, true), false))
}

// Returns the index of the right half of the highest branch that parts two pieces, if there is one.
// The subtrees after the first piece are the right halves of the branches above it, from the lowest
// up, so it's the last of those that owns anything.
fn find_cut(portion: View<Bool>) -> Size? {
  var cursor = portion.cursor(), is_past_first = false, cut: Size? = none
  while not cursor.is_done() {
    if cursor.node is :branch and not is_past_first {
      cursor.enter()
      continue
    }

    if cursor.node is not :leaf(false) {
      if is_past_first { cut = cursor.at }
      is_past_first = true
    }

    _ = cursor.pass()
  }

  cut
}

// Returns a tree that has the two values `inside` on the halves of each piece whose index is in
// `start..end`, and `outside` on the rest of the line.
pub fn painted<T: Plain + Equal>(
  portion: View<Bool>,
  start: Size,
  end: Size,
  inside: (T, T),
  outside: T,
) -> Packed<T> {
  var cursor = portion.cursor(), out = Builder<T>.new(portion.size() + 2)
  while not cursor.is_done() {
    if cursor.node is :branch {
      out.add_branch()
      cursor.enter()
      continue
    }

    if cursor.node is :leaf(true) and start <= cursor.at < end {
      out.add_branch()
      out.add_leaf(inside.0)
      out.add_leaf(inside.1)
    } else {
      out.add_leaf(outside)
    }

    _ = cursor.pass()
  }

  out.finish()
}

// Returns all that the two portions own, or none if they overlap.
pub fn united(portion: Portion, other: Portion) -> Portion? {
  var ours = portion.cursor(), theirs = other.cursor()
  var out = Builder<Bool>.new(portion.view().size() + other.view().size())
  while not ours.is_done() {
    match (ours.node, theirs.node) {
      (:leaf(false), _) => {
        _ = ours.pass()
        out.add(theirs.pass())
      }
      (_, :leaf(false)) => {
        out.add(ours.pass())
        _ = theirs.pass()
      }
      (:branch, :branch) => {
        out.add_branch()
        ours.enter()
        theirs.enter()
      }
      else => return none
    }
  }

  out.finish()
}
