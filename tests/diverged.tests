// Replicas that disagree about the same events, as those from two seeds do.

import itc { Replica }
import ./syncing { shown }

fn seeded_twice() -> (Replica<Text>, Replica<Text>) {
  var first = Replica<Text>.seed(), second = Replica<Text>.seed()
  first.write("a", "a")
  second.write("b", "b")
  (first, second)
}

test "two seeds don't wipe each other" {
  var (first, second) = seeded_twice()
  sent = first.snapshot()
  first.merge(second.snapshot()) catch _ {}
  second.merge(sent) catch _ {}
  expect shown(first) == "1: a=a@1" and shown(second) == "1: b=b@1"
}
