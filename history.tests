fn pair(left: Count, right: Count) -> History { History.of_halves(:flat(left), :flat(right)) }

test "a history is within another only if no count is higher" {
  expect pair(1, 2).is_within(:flat(2)) and History.flat(1).is_within(pair(1, 2))
  expect not pair(1, 2).is_within(pair(2, 1)) and not pair(2, 1).is_within(pair(1, 2))
  expect not History.of_halves(pair(0, 3), :flat(0)).is_within(:flat(2))
}

test "merging keeps the higher count of each piece" {
  expect pair(5, 0).merged(History.of_halves(:flat(1), pair(0, 3)))
    == History.of_halves(:flat(5), pair(0, 3))
}

test "pieces that a merge makes alike become one" {
  expect History.of_halves(pair(2, 0), :flat(2)).merged(pair(2, 1)) == :flat(2)
}

test "merging changes nothing exactly when there's no news" (ours: History, theirs: History) {
  expect (ours.merged(theirs) == ours) == theirs.is_within(ours)
}
