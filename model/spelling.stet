// How trees are spelled, for the claims on the code in notation.stet.

import ./history { Count }
import ./tree { Tree }

const digits = ascii_set("0123456789")

// A leaf is spelled as a number.
pub trait Numbered {
  spec number(self) -> Count
}

pub Bool is Numbered {
  spec fn number(self) -> Count {
    if self { 1 } else { 0 }
  }
}

pub Count is Numbered {
  spec fn number(self) -> Count { self }
}

pub spec fn tree_text<T: Numbered + Plain + Equal>(tree: Tree<T>) -> [u8] {
  claim every byte in result { byte < 128 }

  match tree {
    :flat(value) => decimal(value.number())
    :split(halves) => "(" + tree_text(halves.left) + "," + tree_text(halves.right) + ")"
  }
}

// Each of these returns what follows a value that's written at the start of the text, or none if
// the text doesn't start with it. They take it apart in the order that a reader does.

pub spec fn after_byte(text: [u8], byte: u8) -> [u8]? {
  if text.size > 0 and text[0] == byte { text[1..] } else { none }
}

pub spec fn after_count(text: [u8], count: Count) -> [u8]? {
  claim if result is not none {
    text.size > 0 and '0' <= text[0] <= '9' and parsed_int(text[..text.skip(0, digits)]) == count
  } by {
    int_reads_back(count, 0)
  }

  size = text.skip(0, digits)
  if text[..size] == decimal(count) { text[size..] } else { none }
}

pub spec fn after_tree<T: Numbered + Plain + Equal>(text: [u8], tree: Tree<T>) -> [u8]? {
  match tree {
    :flat(value) => after_count(text, value.number())
    :split(halves) => {
      after_left = try after_tree(try after_byte(text, '('), halves.left)
      after_right = try after_tree(try after_byte(after_left, ','), halves.right)
      after_byte(after_right, ')')
    }
  }
}

// What's written is found again, unless a digit follows, which would run on from its number.
pub proof fn tree_is_found<T: Numbered + Plain + Equal>(tree: Tree<T>, rest: [u8]) {
  require rest.size == 0 or not digits.has(rest[0])

  claim after_tree(tree_text(tree) + rest, tree) == rest

  match tree {
    :flat(value) => number_reads_back_at(decimal(value.number()) + rest, 0, value.number())
    :split(halves) => {
      tree_is_found(halves.left, "," + tree_text(halves.right) + ")" + rest)
      tree_is_found(halves.right, ")" + rest)
    }
  }
}

// No text starts with two different trees.
pub proof fn only_one_is_found(text: [u8], a: Tree<Count>, b: Tree<Count>) {
  claim if after_tree(text, a) is not none and after_tree(text, b) is not none { a == b }

  if a is :split(ours) and b is :split(theirs) and after_byte(text, '(') is some(inside) {
    only_one_is_found(inside, ours.left, theirs.left)
    if after_tree(inside, ours.left) is some(after_left)
        and after_byte(after_left, ',') is some(right) {
      only_one_is_found(right, ours.right, theirs.right)
    }
  }
}
