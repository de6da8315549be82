fn left_half() -> Portion { Portion.of_halves(:flat(true), :flat(false)) }
fn pair(left: Count, right: Count) -> History { History.of_halves(:flat(left), :flat(right)) }

test "what's wholly owned is flattened to its highest count" {
  expect simplified(:flat(true), History.of_halves(pair(1, 4), :flat(2))) == :flat(4)
  expect simplified(left_half(), History.of_halves(pair(1, 4), :flat(2))) == pair(4, 2)
}

test "an owned piece rises to meet its neighbor, but never falls to" {
  expect simplified(left_half(), pair(1, 5)) == :flat(5)
  expect simplified(left_half(), pair(5, 1)) == pair(5, 1)
}

test "one merger of pieces can lead to the next" {
  three_quarters = Portion.of_halves(:flat(true), left_half())
  expect simplified(three_quarters, History.of_halves(:flat(0), pair(1, 3))) == :flat(3)
}

test "a piece that's only partly owned doesn't rise" {
  expect simplified(Portion.of_halves(left_half(), :flat(false)), pair(1, 5)) == pair(1, 5)
}

test "an event that can simplify the tree does nothing more" {
  expect advanced(left_half(), pair(1, 5)) == :flat(5)
}

test "otherwise it adds 1, and branches if it has to" {
  expect advanced(:flat(true), :flat(7)) == :flat(8)
  expect advanced(left_half(), :flat(7)) == pair(8, 7)
  expect advanced(left_half(), pair(8, 7)) == pair(9, 7)
}

test "it prefers the piece that already has a count of its own" {
  scattered = Portion.of_halves(left_half(), left_half())
  expect advanced(scattered, History.of_halves(pair(1, 0), :flat(0)))
    == History.of_halves(pair(2, 0), :flat(0))

  expect advanced(scattered, History.of_halves(:flat(0), pair(1, 0)))
    == History.of_halves(:flat(0), pair(2, 0))
}

test "a count never wraps around" {
  largest = Int.max_value()
  expect advanced(left_half(), pair(largest - 1, 0)) == pair(largest, 0)
  expect advanced(left_half(), pair(largest, 0)) fails CountExhausted {}
  expect advanced(left_half(), pair(0, largest)) == :flat(largest)
}

test "a piece at the limit is passed over, even for one that needs a new branch" {
  largest = Int.max_value()
  scattered = Portion.of_halves(:flat(true), left_half())
  expect advanced(scattered, pair(largest, 0)) == History.of_halves(:flat(largest), pair(1, 0))
  expect advanced(
    scattered,
    History.of_halves(:flat(largest), pair(largest, 0)),
  ) fails CountExhausted {}
}
