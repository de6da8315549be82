import ./model/tree { Tree }
import ./tests/helpers/trees { owned, pack, written }

fn halves(portion: Str, levels: Size = 9) -> Text {
  (first, second) = divided(owned(portion), levels) else return "refused"
  "{written(first)} {written(second)}"
}

test "the whole line is cut in half" { expect halves("1") == "(1,0) (0,1)" }

test "a single piece is cut where it lies" {
  expect halves("(0,1)") == "(0,(1,0)) (0,(0,1))"
  expect halves("((0,1),0)") == "((0,(1,0)),0) ((0,(0,1)),0)"
}

test "two pieces are shared out, and neither is cut" {
  expect halves("((1,0),1)") == "((1,0),0) (0,1)"
}

test "many pieces are shared out at the highest branch that parts them" {
  expect halves("(0,(((1,(0,1)),(1,0)),0))") == "(0,(((1,(0,1)),0),0)) (0,((0,(1,0)),0))"
}

test "only a single piece can be too deep to divide" {
  expect halves("((0,1),0)", levels: 2) == "refused" and halves("((0,1),0)", levels: 3) != "refused"
  expect halves("((0,1),1)", levels: 2) != "refused"
}

test "portions that overlap, even in a small piece, aren't united" {
  expect united(owned("(1,0)"), owned("(1,0)")) is none
  expect united(owned("(1,0)"), owned("((0,1),1)")) is none
  expect united(owned("1"), owned("(0,1)")) is none
}

test "uniting undoes dividing, in either order" (tree: Tree<Bool>) {
  whole = pack(tree)
  (first, second) = divided(whole, 50_000) else panic("no generated tree is that deep")
  expect united(first, second) == whole and united(second, first) == whole
}
