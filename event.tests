import ./tests/helpers/trees { counts, owned, written }

const largest = Int.max_value()

fn simpler(portion: Str, history: Str) -> Text {
  (simplest, _) = simplify_and_find_graft(owned(portion), counts(history))
  written(simplest.finish())
}

fn later(portion: Str, history: Str) -> Text { written(advanced(owned(portion), counts(history))) }

test "what's wholly owned is flattened to its highest count" {
  expect simpler("1", "((1,4),2)") == "4"
  expect simpler("(1,0)", "((1,4),2)") == "(4,2)"
}

test "an owned piece rises to meet its neighbor, but never falls to" {
  expect simpler("(1,0)", "(1,5)") == "5"
  expect simpler("(1,0)", "(5,1)") == "(5,1)"
}

test "one merger of pieces can lead to the next" {
  expect simpler("(1,(1,0))", "(0,(1,3))") == "3"
  expect simpler("(1,(0,(0,1)))", "(0,(3,(3,1)))") == "3"
}

test "a piece that's only partly owned doesn't rise" {
  expect simpler("((1,0),0)", "(1,5)") == "(1,5)"
  expect simpler("((1,0),0)", "((0,1),5)") == "(1,5)"
}

test "an event that can simplify the tree does nothing more" {
  expect later("(1,0)", "(1,5)") == "5"
}

test "an event that can't simplify the tree adds 1, and branches if it has to" {
  expect later("1", "7") == "8"
  expect later("(1,0)", "7") == "(8,7)"
  expect later("(1,0)", "(8,7)") == "(9,7)"
}

test "an event prefers the piece that already has a count of its own" {
  expect later("((1,0),(1,0))", "((1,0),0)") == "((2,0),0)"
  expect later("((1,0),(1,0))", "(0,(1,0))") == "(0,(2,0))"
}

test "an event that has to branch prefers the largest piece, and then the furthest right" {
  expect later("(1,(1,0))", "0") == "(1,0)"
  expect later("((1,0),(1,0))", "0") == "(0,(1,0))"
  expect later("((1,0),(1,0))", "(5,0)") == "(5,(1,0))"
}

test "a count never wraps around" {
  expect later("(1,0)", "({largest - 1},0)") == "({largest},0)"
  expect later("(1,0)", "({largest},0)") fails CountExhausted {}
  expect later("(1,0)", "(0,{largest})") == "{largest}"
}

test "a piece at the limit is passed over, even for one that needs a new branch" {
  expect later("(1,(1,0))", "({largest},0)") == "({largest},(1,0))"
  expect later("(1,(1,0))", "({largest},({largest},0))") fails CountExhausted {}
}
