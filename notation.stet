// Writes trees as text, and reads them back. A tree is a number, or its two halves as in "(3,0)".

must only panic explicitly

import scan { Scanner }
import ./history { Count, History }
import ./line { max_levels }
import ./portion { Portion }

const digits = ascii_set("0123456789")

pub fn write_portion(edit out: Text, portion: Portion) {
  match portion {
    :nothing => out.push('0')
    :everything => out.push('1')
    :split(halves) => {
      out.push('(')
      write_portion(edit out, halves.left)
      out.push(',')
      write_portion(edit out, halves.right)
      out.push(')')
    }
  }
}

pub fn write_history(edit out: Text, history: History) {
  match history {
    :flat(count) => out.add_int(count)
    :split(halves) => {
      out.push('(')
      write_history(edit out, halves.left)
      out.push(',')
      write_history(edit out, halves.right)
      out.push(')')
    }
  }
}

// Like `read_history`, this accepts halves that are alike, such as "(1,1)", and makes them one.
pub fn read_portion(edit input: Scanner, levels: Size = max_levels) -> Portion {
  claim if succeeds { result.depth() <= levels }
  decreases levels

  if input.eat_token("0") { return :nothing }
  if input.eat_token("1") { return :everything }
  if not input.eat_token("(") { fail input.error("expected 0, 1 or (") }
  if levels == 0 { fail too_deep(input) }

  // allow(deep-input): `levels` limits the depth, and gives an error that says where.
  left = read_portion(edit input, levels - 1)
  input.expect_token(",")
  right = read_portion(edit input, levels - 1)
  input.expect_token(")")
  Portion.of_halves(left, right)
}

pub fn read_history(edit input: Scanner, levels: Size = max_levels) -> History {
  claim if succeeds { result.depth() <= levels }
  decreases levels

  if not input.eat_token("(") { return :flat(read_count(edit input)) }
  if levels == 0 { fail too_deep(input) }

  // allow(deep-input): `levels` limits the depth, and gives an error that says where.
  left = read_history(edit input, levels - 1)
  input.expect_token(",")
  right = read_history(edit input, levels - 1)
  input.expect_token(")")
  History.of_halves(left, right)
}

fn read_count(edit input: Scanner) -> Count {
  _ = input.skip_to_token()
  start = input.offset()
  word = input.eat_while(digits)
  if word.is_empty() { fail input.error("expected a count or (") }
  if word.to_int() is some(count) and count >= 0 { return count }
  fail input.error_at(start, "the count is too large")
}

fn too_deep(input: Scanner) -> scan.ParseError {
  input.error("the tree is more than {max_levels} levels deep")
}
