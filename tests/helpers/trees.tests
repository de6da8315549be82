// The tests of the modules under itc.stet write their trees as text, or generate them.

import scan
import /model/history { Count }
import /model/tree { Tree }
import /notation { Leaf, read_tree, write_tree }
import /packed { Builder, Packed }

pub fn owned(text: Str) -> Packed<Bool> {
  var input = scan.new(text)
  read_tree<Bool>(edit input)
}

pub fn counts(text: Str) -> Packed<Count> {
  var input = scan.new(text)
  read_tree<Count>(edit input)
}

pub fn written<T: Leaf>(tree: Packed<T>) -> Text {
  var out = ""
  write_tree(edit out, tree)
  out
}

// Generated lists of nodes are seldom trees, so tests generate a Tree and pack it.
pub fn pack<T: Plain + Equal>(tree: Tree<T>) -> Packed<T> {
  var out = Builder<T>.new(0)
  add_tree(edit out, tree)
  out.finish()
}

fn add_tree<T: Plain + Equal>(edit out: Builder<T>, tree: Tree<T>) {
  match tree {
    :flat(value) => out.add_leaf(value)
    :split(halves) => {
      out.add_branch()
      add_tree(edit out, halves.left)
      add_tree(edit out, halves.right)
    }
  }
}
