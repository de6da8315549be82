import ./model/tree { Tree }
import ./tests/helpers/trees { counts, pack }

fn covers(ceiling: Str, other: Str) -> Bool { Ceiling.new(counts(ceiling)).covers(counts(other)) }

test covers {
  "2", "2"                     => true
  "2", "((1,2),0)"             => true
  "2", "((1,3),0)"             => false
  "((3,(4,2)),5)", "2"         => true
  "((3,(4,2)),5)", "3"         => false
  "((3,(4,2)),5)", "(2,(5,4))" => true
  "((3,(4,2)),5)", "(2,(5,6))" => false
  "((3,(4,2)),5)", "((3,2),5)" => true
}

test "a ceiling answers as a walk of both trees does" (a: Tree<Count>, b: Tree<Count>) {
  (ours, theirs) = (pack(a), pack(b))
  expect Ceiling.new(theirs).covers(ours) == history.is_within(ours, theirs)

  // Generated trees are seldom within one another.
  both = history.merged(ours, theirs)
  expect Ceiling.new(both).covers(ours)
  expect Ceiling.new(ours).covers(both) == (both == ours)
}
