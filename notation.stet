// Writes trees as text, and reads them back. A tree is a number, or its two halves as in "(3,0)".

must only panic explicitly

import scan { ParseError, Scanner }
import ./line { max_levels }
import ./model/history { Count }
import ./model/layout { Forest, Path }
import ./model/nesting {
  after_draft, after_gap, draft_fits, part_for, sides_of, text_after, text_to_come,
}
import ./model/spelling { Numbered, after_count, after_tree, tree_text }
import ./model/tree { Tree }
import ./packed { Builder, Packed }

const digits = ascii_set("0123456789")
const spaces = ascii_set(" \t\n\r\u{c}")

// What a tree can have in its leaves.
pub trait Leaf: Numbered + Plain + Equal {
  write(self, edit out: Text)
    claim out == old out + decimal(@number())

  read(edit input: Scanner) -> Self fails ParseError
    claim input.rest.size <= old input.rest.size
    claim every written: Self {
      if after_count(old input.rest, written.number()) is some(rest) {
        succeeds and result == written and input.rest == rest
      }
    }
}

pub Bool is Leaf {
  fn write(self, edit out: Text) {
    out.push(if self { '1' } else { '0' })
  }

  fn read(edit input: Scanner) -> Bool {
    if eat_token(edit input, "0") { return false }
    if eat_token(edit input, "1") { return true }
    fail input.error("expected 0, 1 or (")
  }
}

pub Count is Leaf {
  fn write(self, edit out: Text) { out.add_int(self) }

  fn read(edit input: Scanner) -> Count {
    spec whole = input.rest
    input.skip_while(spaces)
    start = input.offset()
    word = input.eat_while(digits)
    prove if whole.size > 0 and '0' <= whole[0] <= '9' {
      word == whole[..whole.skip(0, digits)] and input.rest == whole[whole.skip(0, digits)..]
    }

    if word.is_empty() { fail input.error("expected a count or (") }
    if word.to_int() is some(count) and count >= 0 { return count }
    fail input.error_at(start, "the count is too large")
  }
}

// Which half of a branch is being written or read. There's one for each "(" that's still open.
pub type Side = left | right

pub fn write_tree<T: Leaf>(edit out: Text, tree: Packed<T>) {
  claim out == old out + tree_text(tree.tree())

  if tree.pair() is some((left, right)) {
    if left == right { return left.write(edit out) }
    out.push('(')
    left.write(edit out)
    out.push(',')
    right.write(edit out)
    return out.push(')')
  }

  var cursor = tree.cursor(), open = List<Side>()
  while not cursor.is_done() {
    invariant text_to_come(cursor.pending, open) is some(rest)
      and out + rest == old out + tree_text(tree.tree())
    decreases cursor.work()

    if cursor.node is :leaf(value) {
      value.write(edit out)
      _ = cursor.pass()
      write_ending(edit out, edit open, cursor.pending)
    } else {
      out.push('(')
      open.push(:left)
      cursor.enter()
    }
  }
}

// After a leaf, closes each branch that it completes, and goes on to the next right half.
fn write_ending<T: Leaf>(edit out: Text, edit open: List<Side>, pending: ProofOnly<Forest<T>>) {
  spec goal = old out + (text_after(pending, old open) else [])

  proved require text_after(pending, open) is not none

  claim text_to_come(pending, open) is some(rest) and out + rest == goal

  while open.last() is some(:right) {
    out.push(')')
    _ = open.pop()
  }

  if open.is_empty() { return }
  out.push(',')
  open[open.size - 1] = :right
}

// This accepts halves that are alike, such as "(1,1)", and makes them one.
pub fn read_tree<T: Leaf>(edit input: Scanner) -> Packed<T> fails ParseError {
  claim if succeeds { result.tree().depth() <= max_levels }
  claim every written: Tree<T> {
    if written.depth() <= max_levels and after_tree(old input.rest, written) is some(rest) {
      succeeds and result.tree() == written and input.rest == rest
    }
  }

  var out = Builder<T>.new(0), open = List<Side>()
  loop {
    invariant out.draft is :gap(path)
      and open == sides_of(path)
      and draft_fits(out.draft, max_levels)
    invariant every written: Tree<T> {
      if written.depth() <= max_levels and after_tree(old input.rest, written) is some(rest) {
        after_draft(input.rest, out.draft, written) == rest
      }
    }

    decreases input.rest.size

    if eat_token(edit input, "(") {
      if open.size == max_levels { fail too_deep(input) }
      out.add_branch()
      open.push(:left)

      // This step, and the one for a leaf, spare each app a long search.
      prove every written: Tree<T> {
        if written.depth() <= max_levels and after_tree(old input.rest, written) is some(rest) {
          after_draft(input.rest, out.draft, written) == rest
        }
      }
    } else {
      value = T.read(edit input)
      if open.is_empty() { return Packed.flat(value) }  // This needs no allocation.

      // The leaf that was read is the one that belongs in the gap.
      prove every written: Tree<T> {
        if written.depth() <= max_levels and after_tree(old input.rest, written) is some(rest) {
          part_for(out.draft.path(), written) == :flat(value)
            and after_gap(input.rest, out.draft.path(), written) == rest
        }
      }

      proof nesting.filling_fits(out.draft.path(), :flat(value), max_levels)
      read_ending<T>(edit input, edit open, proof_only(out.draft.path()), proof_only(:flat(value)))
      out.add_leaf(value)
      if open.is_empty() { return out.finish() }
    }
  }
}

// Reads what `write_ending` wrote, after the subtree that fills the gap.
fn read_ending<T: Leaf>(
  edit input: Scanner,
  edit open: List<Side>,
  gap: ProofOnly<Path<T>>,
  subtree: ProofOnly<Tree<T>>,
) {
  proved require open == sides_of(gap)

  claim if succeeds {
    if gap.filled(subtree) is :gap(next) {
      open == sides_of(next) and open.size > 0 and input.rest.size < old input.rest.size
    } else {
      open.size == 0
    }
  }

  claim every written: Tree<T> {
    if part_for(gap, written) == subtree and after_gap(old input.rest, gap, written) is some(rest) {
      succeeds and after_draft(input.rest, gap.filled(subtree), written) == rest
    }
  }

  spec var path: Path<T> = gap
  spec var closed: Tree<T> = subtree
  while open.last() is some(:right) {
    invariant open == sides_of(path) and path.filled(closed) == gap.filled(subtree)
    invariant input.rest.size <= old input.rest.size
    invariant every written: Tree<T> {
      if part_for(gap, written) == subtree
          and after_gap(old input.rest, gap, written) is some(rest) {
        part_for(path, written) == closed and after_gap(input.rest, path, written) == rest
      }
    }

    expect_token(edit input, ")")
    _ = open.pop()
    spec closed = if path is :right(left, _) { Tree.of_halves(left, closed) } else { closed }
    spec path = path.above()
  }

  if open.is_empty() { return }
  expect_token(edit input, ",")
  open[open.size - 1] = :right
}

// The Scanner's own methods of these names would skip comments too. Ours has none, but a claim
// can't say so of its private fields.
inline fn eat_token(edit input: Scanner, token: Str) -> Bool {
  input.skip_while(spaces)
  input.eat(token)
}

pub inline fn expect_token(edit input: Scanner, token: Str) {
  if not eat_token(edit input, token) { fail input.error("expected `{token}`") }
}

fn too_deep(input: Scanner) -> ParseError {
  input.error("the tree is more than {max_levels} levels deep")
}
