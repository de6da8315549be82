// The part of the line that a stamp owns.

must only panic explicitly

import ./packed { Builder, Packed, View }

// A leaf is true if its piece of the line is owned.
pub type Portion = Packed<Bool>

// Divides a portion in two, at the first place where its tree branches. If it's all one piece, that
// piece is cut in half, unless it's already `levels` deep.
pub fn divided(portion: Portion, levels: Size) -> (Portion, Portion)? {
  if portion.value() == false { return (portion, portion) }
  whole = portion.view()
  match find_cut(whole) {
    :before(at) =>
      (painted(whole, 0, at, true, false), painted(whole, at, whole.nodes.size, true, false))
    :through(at) => {
      // The tree of a single piece has a branch and a leaf for each level, and the piece itself.
      if whole.nodes.size > 2 * levels { return none }
      (halved(whole, at, true), halved(whole, at, false))
    }
  }
}

// Where a portion is divided: between its pieces, or through its only one. Each has a node's index.
type Cut = before(Size) | through(Size)

// The subtrees that follow the first piece are the right halves of the branches above it, from the
// lowest up. So the last one that owns anything belongs to the highest branch that parts two
// pieces.
fn find_cut(portion: View<Bool>) -> Cut {
  var cursor = portion.cursor()
  while cursor.node() is not :leaf(true) {
    if cursor.node() is :branch { cursor.enter() } else { _ = cursor.pass() }
  }

  var cut = Cut.through(cursor.at)
  _ = cursor.pass()
  while not cursor.is_done() {
    if cursor.node() is not :leaf(false) { cut = :before(cursor.at) }
    _ = cursor.pass()
  }

  cut
}

// Returns the portion with just one half of the piece at that index.
fn halved(portion: View<Bool>, at: Size, is_left: Bool) -> Portion {
  var out = Builder<Bool>.new(portion.nodes.size + 2)
  out.add(portion)
  out.replace_leaf(at, [:branch, :leaf(is_left), :leaf(not is_left)])
  out.finish()
}

// Returns a tree that has `inside` on the portion's pieces whose indexes are in `start..end`, and
// `outside` on the rest of the line.
pub fn painted<T: Plain + Equal>(
  portion: View<Bool>,
  start: Size,
  end: Size,
  inside: T,
  outside: T,
) -> Packed<T> {
  var cursor = portion.cursor(), out = Builder<T>.new(portion.nodes.size)
  while not cursor.is_done() {
    if cursor.node() is :leaf(is_owned) {
      out.add_leaf(if is_owned and start <= cursor.at < end { inside } else { outside })
      _ = cursor.pass()
    } else {
      out.add_branch()
      cursor.enter()
    }
  }

  out.finish()
}

// Returns all that the two portions own, or none if they overlap.
pub fn united(portion: Portion, other: Portion) -> Portion? {
  var ours = portion.cursor(), theirs = other.cursor()
  var out = Builder<Bool>.new(portion.view().nodes.size + other.view().nodes.size)
  while not ours.is_done() {
    match (ours.node(), theirs.node()) {
      (:leaf(false), _) => {
        _ = ours.pass()
        out.add(theirs.pass())
      }
      (_, :leaf(false)) => {
        out.add(ours.pass())
        _ = theirs.pass()
      }
      (:branch, :branch) => {
        out.add_branch()
        ours.enter()
        theirs.enter()
      }
      else => return none
    }
  }

  out.finish()
}
