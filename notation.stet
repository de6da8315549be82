// Writes trees as text, and reads them back. A tree is a number, or its two halves as in "(3,0)".

must only panic explicitly

import scan { ParseError, Scanner }
import ./line { max_levels }
import ./model/history { Count }
import ./packed { Builder, Node, Packed }

const digits = ascii_set("0123456789")
const spaces = ascii_set(" \t\n\r\u{c}")

// What a tree can have in its leaves.
pub trait Leaf {
  write(self, edit out: Text)
  read(edit input: Scanner) -> Self fails ParseError
}

pub Bool is Leaf {
  fn write(self, edit out: Text) {
    out.push(if self { '1' } else { '0' })
  }

  fn read(edit input: Scanner) -> Bool {
    if eat_token(edit input, "0") { return false }
    if eat_token(edit input, "1") { return true }
    fail input.error("expected 0, 1 or (")
  }
}

pub Count is Leaf {
  fn write(self, edit out: Text) { out.add_int(self) }

  fn read(edit input: Scanner) -> Count {
    input.skip_while(spaces)
    start = input.offset()
    word = input.eat_while(digits)
    if word.is_empty() { fail input.error("expected a count or (") }
    if word.to_int() is some(count) and count >= 0 { return count }
    fail input.error_at(start, "the count is too large")
  }
}

// Which half of a branch is being written or read. There's one for each "(" that's still open.
type Side = left | right

pub fn write_tree<T: Leaf + Plain + Equal>(edit out: Text, tree: Packed<T>) {
  var open = List<Side>()
  view = tree.view()
  write_node(edit out, edit open, view.top)
  for node in view.below { write_node(edit out, edit open, node) }
}

inline fn write_node<T: Leaf + Plain + Equal>(
  edit out: Text,
  edit open: List<Side>,
  node: Node<T>,
) {
  match node {
    :branch => {
      out.push('(')
      open.push(:left)
    }
    :leaf(value) => {
      value.write(edit out)
      write_ending(edit out, edit open)
    }
  }
}

// After a leaf, closes each branch that it completes, and goes on to the next right half.
inline fn write_ending(edit out: Text, edit open: List<Side>) {
  while open.last() is some(:right) {
    out.push(')')
    _ = open.pop()
  }

  if open.is_empty() { return }
  out.push(',')
  open[open.size - 1] = :right
}

// This accepts halves that are alike, such as "(1,1)", and makes them one.
pub fn read_tree<T: Leaf + Plain + Equal>(edit input: Scanner) -> Packed<T> fails ParseError {
  var out = Builder<T>.new(0), open = List<Side>()
  loop {
    if eat_token(edit input, "(") {
      if open.size == max_levels { fail too_deep(input) }
      out.add_branch()
      open.push(:left)
    } else {
      out.add_leaf(T.read(edit input))
      read_ending(edit input, edit open)
      if open.is_empty() { return out.finish() }
    }
  }
}

inline fn read_ending(edit input: Scanner, edit open: List<Side>) {
  while open.last() is some(:right) {
    expect_token(edit input, ")")
    _ = open.pop()
  }

  if open.is_empty() { return }
  expect_token(edit input, ",")
  open[open.size - 1] = :right
}

// The Scanner's own methods of these names would skip comments too. Ours has none, but a claim
// can't say so of its private fields.
inline fn eat_token(edit input: Scanner, token: Str) -> Bool {
  input.skip_while(spaces)
  input.eat(token)
}

pub inline fn expect_token(edit input: Scanner, token: Str) {
  if not eat_token(edit input, token) { fail input.error("expected `{token}`") }
}

fn too_deep(input: Scanner) -> ParseError {
  input.error("the tree is more than {max_levels} levels deep")
}
