// The text of stamps and versions, alone and as fields of what a user saves.

import bytes { Bytes }
import itc { ParseError, Stamp, Version }
import json { Json }
import ./helpers/deep { deep_counts }
import ./helpers/formats { expect_refusal_if_cut_short }

test "stamps are written as their two trees" {
  var laptop = Stamp.seed()
  expect "{laptop}" == "1:0"
  var phone = laptop.fork()
  phone.event()
  expect "{laptop}" == "(1,0):0" and "{phone}" == "(0,1):(0,1)" and "{phone.version()}" == "(0,1)"
}

test "the largest count reads back" {
  text = "(1,(0,1)):(9223372036854775807,(0,12))"
  expect "{Stamp.parse(text)}" == text
}

test "spaces, and halves that are alike, are accepted and tidied" {
  expect "{Stamp.parse(" ((1, 1), (0, 0)) : ((2, 2), 02)\n")}" == "(1,0):2"
}

test "every kind of space is skipped around every token, and no other character is" {
  byte = u8(each(0..128))
  gap = "{Char(byte)}"
  text = gap + "(1,0):(3,2)".char_list().map(c => "{c}").join(gap) + gap
  expect Stamp.read(text) == if byte.is_space() { Stamp.read("(1,0):(3,2)") } else { none }
}

fn complaint(text: Str) -> Text {
  _ = Stamp.parse(text) catch e { return "{e.offset}: {e.message}" }
  "accepted"
}

test complaint {
  ""                      => "0: expected 0, 1 or ("
  "2:0"                   => "0: expected 0, 1 or ("
  "0:5"                   => "0: a stamp has to own some of the line"
  "(0,0):5"               => "0: a stamp has to own some of the line"
  "1:"                    => "2: expected a count or ("
  "1:-1"                  => "2: expected a count or ("
  "1:9223372036854775808" => "2: the count is too large"
  "1 0"                   => "2: expected `:`"
  "(1 0):0"               => "3: expected `,`"
  "(1,0 :0"               => "5: expected `)`"
  "1:(1 0)"               => "5: expected `,`"
  "1:(1,0 "               => "7: expected `)`"
  "1:0 1"                 => "4: expected the end"
}

test "text that's cut short, or has more after it, is refused" {
  for text in ["1", "10:0", "(1,0:0", "1:(1,0", "1:(1)", "1:(0,1,0)", "1:0 1", "1:0:0"] {
    expect Stamp.parse(text) fails ParseError { .. }
  }

  expect Version.parse("1:0") fails ParseError { .. }
}

test "a flood of parentheses is refused, and doesn't overflow the stack" {
  flood = "(".repeat(1_000_000)
  expect complaint(flood) == "50001: the tree is more than 50000 levels deep"
  expect complaint("1:{flood}") == "50003: the tree is more than 50000 levels deep"
}

data Saved is Json, Bytes { clock: Stamp, edited: Version }

test "stamps and versions can be fields of what's saved" {
  saved = Saved { clock: Stamp.parse("(1,0):(3,2)"), edited: Version.parse("2") }
  expect json.encode(saved) == `{"clock":"(1,0):(3,2)","edited":"2"}`
  expect json.try_decode<Saved>(json.encode(saved)) == saved
  expect bytes.try_decode<Saved>(bytes.encode(saved)) == saved
  expect json.try_decode<Saved>(`{"clock":"0:1","edited":"2"}`) is none
}

test "a saved version that's damaged is refused" {
  expect json.try_decode<Saved>(`{"clock":"1:2","edited":"(2,"}`) is none
}

// The bare text can't show this, since "1:12" that's cut short is the stamp "1:1".
test "a record that's cut short anywhere is refused, and never read as an older one" {
  saved = Saved { clock: Stamp.parse("1:12"), edited: Version.parse("12") }
  expect_refusal_if_cut_short(saved)
}

// Every piece has a count of its own, near the largest.
fn wide_counts(levels: Size, first: Int = 0) -> Text {
  if levels == 0 { return "{Int.max_value() - first}" }
  "({wide_counts(levels - 1, 2 * first)},{wide_counts(levels - 1, 2 * first + 1)})"
}

test "the deepest counts read back in every format, and so do very wide ones" {
  counts = if each(true, false) { deep_counts(50_000, last: 0) } else { wide_counts(14) }
  saved = Saved { clock: Stamp.parse("(0,1):{counts}"), edited: Version.parse(counts) }
  expect "{saved.edited}" == counts and saved.clock.version() == saved.edited
  expect Version.read(counts) == saved.edited
  expect json.try_decode<Saved>(json.encode(saved)) == saved
  expect bytes.try_decode<Saved>(bytes.encode(saved)) == saved
}

test "a tree that's one level too deep is refused" {
  counts = deep_counts(50_001, last: 0)
  expect Version.parse(counts) fails ParseError { offset: 150_001, .. }
  expect Stamp.parse("1:{counts}") fails ParseError { offset: 150_003, .. }
  expect Stamp.parse("{counts}:0") fails ParseError { offset: 150_001, .. }
}
