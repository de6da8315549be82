import ./model/tree { Tree }
import ./tests/helpers/trees { counts, owned, pack, written }

test "a leaf closes as many branches as it completes" {
  expect counts("((1,(2,3)),4)").view().below
    == [:branch, :leaf(1), :branch, :leaf(2), :leaf(3), :leaf(4)]

  expect written(counts("((1,(2,3)),(4,(5,5)))")) == "((1,(2,3)),(4,5))"
}

test "any tree reads back" (portion: Tree<Bool>, history: Tree<Count>) {
  expect owned(written(pack(portion))) == pack(portion)
  expect counts(written(pack(history))) == pack(history)
}
