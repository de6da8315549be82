import ./model/tree { Tree }

fn add_tree<T: Plain + Equal>(edit out: Builder<T>, tree: Tree<T>) {
  match tree {
    :flat(value) => out.add_leaf(value)
    :split(halves) => {
      out.add_branch()
      add_tree(edit out, halves.left)
      add_tree(edit out, halves.right)
    }
  }
}

// Generated lists of nodes are seldom trees, so tests generate a Tree and pack it.
pub fn pack<T: Plain + Equal>(tree: Tree<T>) -> Packed<T> {
  var out = Builder<T>.new(0)
  add_tree(edit out, tree)
  out.finish()
}

// Each digit is a leaf, and anything else is a branch.
fn built(steps: Str) -> Packed<Int> {
  var out = Builder<Int>.new(0)
  for step in steps.bytes {
    if step.to_digit(10) is some(digit) { out.add_leaf(digit) } else { out.add_branch() }
  }

  out.finish()
}

test "halves that are alike become one, as far up as that goes" {
  expect built("^3^3^33") == Packed.flat(3)
  expect built("^^33^32") == built("^3^32")
  expect built("^^122").view().below == [:branch, :leaf(1), :leaf(2), :leaf(2)]
}

test "a cursor passes a whole subtree at once" {
  tree = built("^^1^234")
  var cursor = tree.cursor()
  cursor.enter()
  expect cursor.pass().below == built("^1^23").view().below
  expect cursor.pass().top == :leaf(4) and cursor.is_done()
}

test "a cursor that enters a leaf meets it once for each half" {
  tree = built("^12")
  var cursor = tree.cursor(), met = List<Node<Int>>()
  for _ in 0..3 { cursor.enter() }
  while not cursor.is_done() { met.push(cursor.pass().top) }
  expect met == [:leaf(1), :leaf(1), :leaf(1), :leaf(2)]
}

test "any tree is rebuilt from its two halves" (tree: Tree<Bool>) {
  whole = pack(tree)
  var cursor = whole.cursor(), out = Builder<Bool>.new(0)
  cursor.enter()
  out.add_branch()
  for _ in 0..2 { out.add(cursor.pass()) }
  expect cursor.is_done() and out.finish() == whole
}
