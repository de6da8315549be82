fn pair(left: Count, right: Count) -> History { History.of_halves(:flat(left), :flat(right)) }

test "a history is within another only if no count is higher" {
  expect is_within(pair(1, 2), :flat(2)) and is_within(History.flat(1), pair(1, 2))
  expect not is_within(pair(1, 2), pair(2, 1)) and not is_within(pair(2, 1), pair(1, 2))
  expect not is_within(History.of_halves(pair(0, 3), :flat(0)), :flat(2))
}

test "merging keeps the higher count of each piece" {
  expect merged(pair(5, 0), History.of_halves(:flat(1), pair(0, 3)))
    == History.of_halves(:flat(5), pair(0, 3))
}

test "pieces that a merge makes alike become one" {
  expect merged(History.of_halves(pair(2, 0), :flat(2)), pair(2, 1)) == :flat(2)
}

test "merging changes nothing exactly when there's no news" (ours: History, theirs: History) {
  expect (merged(ours, theirs) == ours) == is_within(theirs, ours)
}
