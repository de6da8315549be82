import ./model/tree { Tree }
import ./tests/helpers/trees { counts, owned, pack }

test "a history is within another only if no count is higher" {
  expect is_within(counts("(1,2)"), counts("2")) and is_within(counts("1"), counts("(1,2)"))
  expect not is_within(counts("(1,2)"), counts("(2,1)"))
  expect not is_within(counts("(2,1)"), counts("(1,2)"))
  expect not is_within(counts("((0,3),0)"), counts("2"))
}

test "a history is only ahead where the portion is, whichever tree is the deepest" {
  expect is_ahead_of(counts("(0,(0,3))"), counts("2"), owned("(0,1)"))
  expect is_ahead_of(counts("2"), counts("(2,(1,2))"), owned("(0,1)"))
  expect is_ahead_of(counts("3"), counts("2"), owned("(0,(0,1))"))
  expect not is_ahead_of(counts("((9,8),(2,3))"), counts("2"), owned("(0,(1,0))"))
}

test "merging keeps the higher count of each piece" {
  expect merged(counts("(5,0)"), counts("(1,(0,3))")) == counts("(5,(0,3))")
}

test "pieces that a merge makes alike become one" {
  expect merged(counts("((2,0),2)"), counts("(2,1)")) == counts("2")
}

test "merging changes nothing exactly when there's no news" (a: Tree<Count>, b: Tree<Count>) {
  (ours, theirs) = (pack(a), pack(b))
  expect (merged(ours, theirs) == ours) == is_within(theirs, ours)
  expect (merged(ours, theirs) != ours) == is_ahead_of(theirs, ours, owned("1"))
}
