// Writes trees as text, and reads them back. A tree is a number, or its two halves as in "(3,0)".

must only panic explicitly

import scan { Scanner }
import ./history { Count, History }
import ../line { max_levels }
import ./portion { Portion }
import ./tree { Tree }
import ./spelling { after_count, after_history, after_portion, history_text, portion_text }

const digits = ascii_set("0123456789")
const spaces = ascii_set(" \t\n\r\u{c}")

pub fn write_portion(edit out: Text, portion: Portion) {
  claim out == old out + portion_text(portion)

  match portion {
    :flat(false) => out.push('0')
    :flat(true) => out.push('1')
    :split(halves) => {
      out.push('(')
      write_portion(edit out, halves.left)
      out.push(',')
      write_portion(edit out, halves.right)
      out.push(')')
    }
  }
}

pub fn write_history(edit out: Text, history: History) {
  claim out == old out + history_text(history)

  match history {
    :flat(count) => out.add_int(count)
    :split(halves) => {
      out.push('(')
      write_history(edit out, halves.left)
      out.push(',')
      write_history(edit out, halves.right)
      out.push(')')
    }
  }
}

// Like `read_history`, this accepts halves that are alike, such as "(1,1)", and makes them one.
pub fn read_portion(edit input: Scanner, levels: Size = max_levels) -> Portion {
  claim if succeeds { result.depth() <= levels }
  claim every written: Portion {
    if written.depth() <= levels and after_portion(old input.rest, written) is some(rest) {
      succeeds and result == written and input.rest == rest
    }
  }

  decreases levels

  if eat_token(edit input, "0") { return :flat(false) }
  if eat_token(edit input, "1") { return :flat(true) }
  if not eat_token(edit input, "(") { fail input.error("expected 0, 1 or (") }
  if levels == 0 { fail too_deep(input) }

  // allow(deep-input): `levels` limits the depth, and gives an error that says where.
  left = read_portion(edit input, levels - 1)
  expect_token(edit input, ",")
  right = read_portion(edit input, levels - 1)
  expect_token(edit input, ")")
  Portion.of_halves(left, right)
}

pub fn read_history(edit input: Scanner, levels: Size = max_levels) -> History {
  claim if succeeds { result.depth() <= levels }
  claim every written: History {
    if written.depth() <= levels and after_history(old input.rest, written) is some(rest) {
      succeeds and result == written and input.rest == rest
    }
  }

  decreases levels

  if not eat_token(edit input, "(") { return :flat(read_count(edit input)) }
  if levels == 0 { fail too_deep(input) }

  // allow(deep-input): `levels` limits the depth, and gives an error that says where.
  left = read_history(edit input, levels - 1)
  expect_token(edit input, ",")
  right = read_history(edit input, levels - 1)
  expect_token(edit input, ")")
  History.of_halves(left, right)
}

fn read_count(edit input: Scanner) -> Count {
  claim every written: Count {
    if after_count(old input.rest, written) is some(rest) {
      succeeds and result == written and input.rest == rest
    }
  }

  spec whole = input.rest
  input.skip_while(spaces)
  start = input.offset()
  word = input.eat_while(digits)
  prove if whole.size > 0 and '0' <= whole[0] <= '9' {
    word == whole[..whole.skip(0, digits)] and input.rest == whole[whole.skip(0, digits)..]
  }

  if word.is_empty() { fail input.error("expected a count or (") }
  if word.to_int() is some(count) and count >= 0 { return count }
  fail input.error_at(start, "the count is too large")
}

// The Scanner's own methods of these names would skip comments too. Ours has none, but a claim
// can't say so of its private fields.
inline fn eat_token(edit input: Scanner, token: Str) -> Bool {
  input.skip_while(spaces)
  input.eat(token)
}

pub inline fn expect_token(edit input: Scanner, token: Str) {
  if not eat_token(edit input, token) { fail input.error("expected `{token}`") }
}

fn too_deep(input: Scanner) -> scan.ParseError {
  input.error("the tree is more than {max_levels} levels deep")
}
