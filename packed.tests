import ./model/history { Count }
import ./model/tree { Tree }
import ./tests/helpers/trees { counts, pack }

test "halves that are alike become one, as far up as that goes" {
  expect counts("(3,(3,(3,3)))") == Packed.flat(3)
  expect counts("((3,3),(3,2))") == counts("(3,(3,2))")
  expect counts("((1,2),2)").view().below == [:branch, :leaf(1), :leaf(2), :leaf(2)]
}

test "a cursor passes a whole subtree at once" {
  tree = counts("((1,(2,3)),4)")
  var cursor = tree.cursor()
  cursor.enter()
  expect cursor.pass().below == counts("(1,(2,3))").view().below
  expect cursor.pass().top == :leaf(4) and cursor.is_done()
}

test "a cursor that enters a leaf meets it once for each half" {
  tree = counts("(1,2)")
  var cursor = tree.cursor(), met = List<Node<Count>>()
  for _ in 0..3 { cursor.enter() }
  while not cursor.is_done() { met.push(cursor.pass().top) }
  expect met == [:leaf(1), :leaf(1), :leaf(1), :leaf(2)]
}

test "any tree is rebuilt from its two halves" (tree: Tree<Bool>) {
  whole = pack(tree)
  var cursor = whole.cursor(), out = Builder<Bool>.new(0)
  cursor.enter()
  out.add_branch()
  for _ in 0..2 { out.add(cursor.pass()) }
  expect cursor.is_done() and out.finish() == whole
}
