// How trees are spelled, for the claims on the code in notation.stet. Nothing here is ever run.

import ./history { Count, History }
import ./portion { Portion }

const digits = ascii_set("0123456789")

pub spec fn portion_text(portion: Portion) -> [u8] {
  claim every byte in result { byte < 128 }

  match portion {
    :flat(false) => "0"
    :flat(true) => "1"
    :split(halves) => "(" + portion_text(halves.left) + "," + portion_text(halves.right) + ")"
  }
}

pub spec fn history_text(history: History) -> [u8] {
  claim every byte in result { byte < 128 }

  match history {
    :flat(count) => decimal(count)
    :split(halves) => "(" + history_text(halves.left) + "," + history_text(halves.right) + ")"
  }
}

// Each of these returns what follows a value that's written at the start of the text, or none if
// the text doesn't start with it. They take it apart in the order that a reader does.

spec fn after_byte(text: [u8], byte: u8) -> [u8]? {
  if text.size > 0 and text[0] == byte { text[1..] } else { none }
}

pub spec fn after_count(text: [u8], count: Count) -> [u8]? {
  claim if result is not none {
    text.size > 0 and '0' <= text[0] <= '9' and parsed_int(text[..text.skip(0, digits)]) == count
  } by {
    int_reads_back(count, 0)
  }

  size = text.skip(0, digits)
  if text[..size] == decimal(count) { text[size..] } else { none }
}

pub spec fn after_portion(text: [u8], portion: Portion) -> [u8]? {
  match portion {
    :flat(false) => after_byte(text, '0')
    :flat(true) => after_byte(text, '1')
    :split(halves) => {
      after_left = try after_portion(try after_byte(text, '('), halves.left)
      after_right = try after_portion(try after_byte(after_left, ','), halves.right)
      after_byte(after_right, ')')
    }
  }
}

pub spec fn after_history(text: [u8], history: History) -> [u8]? {
  match history {
    :flat(count) => after_count(text, count)
    :split(halves) => {
      after_left = try after_history(try after_byte(text, '('), halves.left)
      after_right = try after_history(try after_byte(after_left, ','), halves.right)
      after_byte(after_right, ')')
    }
  }
}

// What's written is found again, whatever follows it.
pub proof fn portion_is_found(portion: Portion, rest: [u8]) {
  claim after_portion(portion_text(portion) + rest, portion) == rest

  if portion is :split(halves) {
    portion_is_found(halves.left, "," + portion_text(halves.right) + ")" + rest)
    portion_is_found(halves.right, ")" + rest)
  }
}

// So is a history, unless a digit follows, which would run on from its count.
pub proof fn history_is_found(history: History, rest: [u8]) {
  require rest.size == 0 or not digits.has(rest[0])

  claim after_history(history_text(history) + rest, history) == rest

  match history {
    :flat(count) => number_reads_back_at(decimal(count) + rest, 0, count)
    :split(halves) => {
      history_is_found(halves.left, "," + history_text(halves.right) + ")" + rest)
      history_is_found(halves.right, ")" + rest)
    }
  }
}
