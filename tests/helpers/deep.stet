// The text of very deep trees. The programs in test/ use these too, so they can't be in a .tests
// file.

pub type Side = left | right

// Puts a portion that many levels down one side of the line. None of the rest is owned.
pub fn deep_portion(inner: Str, levels: Size, side: Side = :left) -> Text {
  match side {
    :left => "(".repeat(levels) + inner + ",0)".repeat(levels)
    :right => "(0,".repeat(levels) + inner + ")".repeat(levels)
  }
}

// A stamp that owns one piece and has heard of nothing. With two levels it's "((1,0),0):0".
pub fn deep_stamp(levels: Size, side: Side = :left) -> Text {
  deep_portion("1", levels, side) + ":0"
}

// Counts that are all alike but for the last. With two levels they could be "(1,(1,7))".
pub fn deep_counts(levels: Size, last: Int, others: Int = 1) -> Text {
  "({others},".repeat(levels) + "{last}" + ")".repeat(levels)
}
