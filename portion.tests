fn left_half() -> Portion { Portion.of_halves(:everything, :nothing) }
fn right_half() -> Portion { Portion.of_halves(:nothing, :everything) }

test "the whole line is cut in half" {
  expect Portion.everything.divided() == (left_half(), right_half())
}

test "a single piece is cut where it lies" {
  expect right_half().divided()
    == (Portion.of_halves(:nothing, left_half()), Portion.of_halves(:nothing, right_half()))
}

test "two pieces are shared out, and neither is cut" {
  expect Portion.of_halves(left_half(), :everything).divided()
    == (Portion.of_halves(left_half(), :nothing), right_half())
}

test "portions that overlap, even in a small piece, aren't united" {
  expect left_half().united(left_half()) is none
  expect left_half().united(Portion.of_halves(right_half(), :everything)) is none
  expect Portion.everything.united(right_half()) is none
}

test "uniting undoes dividing, in either order" (whole: Portion) {
  (first, second) = whole.divided()
  expect first.united(second) == whole and second.united(first) == whole
}
