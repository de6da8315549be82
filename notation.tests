import ./model/tree { Tree }
import ./packed { pack }

// Other modules' tests write their trees as text.
pub fn owned(text: Str) -> Packed<Bool> {
  var input = scan.new(text)
  read_tree<Bool>(edit input)
}

pub fn counts(text: Str) -> Packed<Count> {
  var input = scan.new(text)
  read_tree<Count>(edit input)
}

pub fn written<T: Leaf>(tree: Packed<T>) -> Text {
  var out = ""
  write_tree(edit out, tree)
  out
}

test "a leaf closes as many branches as it completes" {
  expect counts("((1,(2,3)),4)").view().below
    == [:branch, :leaf(1), :branch, :leaf(2), :leaf(3), :leaf(4)]

  expect written(counts("((1,(2,3)),(4,(5,5)))")) == "((1,(2,3)),(4,5))"
}

test "any tree reads back" (portion: Tree<Bool>, history: Tree<Count>) {
  expect owned(written(pack(portion))) == pack(portion)
  expect counts(written(pack(history))) == pack(history)
}
