// What the loops in notation.stet have still to write or to read, inside the branches that are
// open.

import ../notation { Side }
import ./layout { Draft, Forest, Path }
import ./spelling { Numbered, after_byte, after_tree, tree_text }
import ./tree { Tree }

// The text of the pending subtrees, if there are just enough of them to close each open branch.
pub spec fn text_to_come<T: Numbered + Plain + Equal>(pending: Forest<T>, open: [Side]) -> [u8]? {
  :more(tree, rest) = pending else return if open.size == 0 { "".bytes } else { none }
  tree_text(tree) + try text_after(rest, open)
}

// The same, from the end of a subtree.
pub spec fn text_after<T: Numbered + Plain + Equal>(pending: Forest<T>, open: [Side]) -> [u8]? {
  decreases open.size

  side = open.last() else return if pending is :empty { "".bytes } else { none }
  outer = open[..open.size - 1]
  if side is :right { return ")" + try text_after(pending, outer) }
  :more(right, rest) = pending else return none
  "," + tree_text(right) + ")" + try text_after(rest, outer)
}

pub spec fn sides_of<T: Plain + Equal>(path: Path<T>) -> [Side] {
  match path {
    :top => []
    :left(above) => sides_of(above) + [:left]
    :right(_, above) => sides_of(above) + [:right]
  }
}

// Whether nothing that's in the draft so far is more than `levels` deep.
pub spec fn draft_fits<T: Plain + Equal>(draft: Draft<T>, levels: Int) -> Bool {
  match draft {
    :gap(path) => path_fits(path, levels)
    :done(tree) => tree.depth() <= levels
  }
}

pub spec fn path_fits<T: Plain + Equal>(path: Path<T>, levels: Int) -> Bool {
  match path {
    :top => 0 <= levels
    :left(above) => sides_of(path).size <= levels and path_fits(above, levels)
    :right(left, above) => sides_of(path).size + left.depth() <= levels and path_fits(above, levels)
  }
}

pub proof fn filling_fits<T: Plain + Equal>(path: Path<T>, subtree: Tree<T>, levels: Int) {
  claim if path_fits(path, levels) and sides_of(path).size + subtree.depth() <= levels {
    draft_fits(path.filled(subtree), levels)
  }

  if path is :right(left, above) { filling_fits(above, Tree.of_halves(left, subtree), levels) }
}

// Returns the part of a tree that belongs in the gap, if the tree has all that comes before that.
pub spec fn part_for<T: Plain + Equal>(path: Path<T>, whole: Tree<T>) -> Tree<T>? {
  claim if result is some(part) { sides_of(path).size + part.depth() <= whole.depth() }

  if path is :top { return whole }
  :split(halves) = try part_for(path.above(), whole) else return none
  :right(left, _) = path else return halves.left
  if left == halves.left { halves.right } else { none }
}

// Returns what follows a tree, if the text starts with all of it that isn't in the draft yet.
pub spec fn after_draft<T: Numbered + Plain + Equal>(
  text: [u8],
  draft: Draft<T>,
  whole: Tree<T>,
) -> [u8]? {
  match draft {
    :gap(path) => after_gap(try after_tree(text, try part_for(path, whole)), path, whole)
    :done(tree) => if tree == whole { text } else { none }
  }
}

// The same, from the end of the part that belongs in the gap.
pub spec fn after_gap<T: Numbered + Plain + Equal>(
  text: [u8],
  path: Path<T>,
  whole: Tree<T>,
) -> [u8]? {
  match path {
    :top => text
    :left(above) => {
      after_right = try after_tree(try after_byte(text, ','), (try part_for(above, whole)).right())
      after_gap(try after_byte(after_right, ')'), above, whole)
    }
    :right(_, above) => after_gap(try after_byte(text, ')'), above, whole)
  }
}
