// Compares what the readers accept with a plain description of the text: a tree is a number, or two
// trees as in "(3,0)".

import itc { Stamp, Version }

// `shape` has a "t" for each number. Pairs are rubbed out until no more can be.
fn is_tree(shape: Str) -> Bool {
  var left = shape.replace(" ", "")
  while left.contains("(t,t)") { left = left.replace("(t,t)", "t") }
  left == "t"
}

fn is_version(text: Str) -> Bool {
  var shape = copy text
  for digit in 0..10 { shape = shape.replace("{digit}", "t") }
  while shape.contains("tt") { shape = shape.replace("tt", "t") }
  is_tree(shape)
}

fn is_stamp(text: Str) -> Bool {
  (portion, counts) = text.cut(':')
  portion.has('1')
    and is_tree(portion.replace("0", "t").replace("1", "t"))
    and is_version(counts else "")
}

fn check_text(text: Str) {
  expect (Stamp.read(text) is not none) == is_stamp(text)
  expect (Version.read(text) is not none) == is_version(text)
}

const marks: List<Text> = ["", "0", "1", "2", "(", ")", ",", ":", " ", "-", "+", "é"]

test "a text with any part cut out or replaced is only accepted if it's still well formed" {
  sample = each("((1,0),(0,1)):((12,0),(3,(0,4)))", "((12,0),(3,(0,4)))")
  for start in 0..=sample.size {
    for end in start..=sample.size {
      for mark in marks { check_text("{sample[..start]}{mark}{sample[end..]}") }
    }
  }
}

test "a text of up to four marks is only accepted if it's well formed" {
  for a in marks {
    for b in marks {
      for c in marks {
        for d in marks { check_text("{a}{b}{c}{d}") }
      }
    }
  }
}
