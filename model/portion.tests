fn left_half() -> Portion { Portion.of_halves(:flat(true), :flat(false)) }
fn right_half() -> Portion { Portion.of_halves(:flat(false), :flat(true)) }

test "the whole line is cut in half" {
  expect divided(Portion.flat(true)) == (left_half(), right_half())
}

test "a single piece is cut where it lies" {
  expect divided(right_half())
    == (Portion.of_halves(:flat(false), left_half()), Portion.of_halves(:flat(false), right_half()))
}

test "two pieces are shared out, and neither is cut" {
  expect divided(Portion.of_halves(left_half(), :flat(true)))
    == (Portion.of_halves(left_half(), :flat(false)), right_half())
}

test "portions that overlap, even in a small piece, aren't united" {
  expect united(left_half(), left_half()) is none
  expect united(left_half(), Portion.of_halves(right_half(), :flat(true))) is none
  expect united(Portion.flat(true), right_half()) is none
}

test "uniting undoes dividing, in either order" (whole: Portion) {
  (first, second) = divided(whole)
  expect united(first, second) == whole and united(second, first) == whole
}
