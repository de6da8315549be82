import ./tests/helpers/deep { deep_stamp }
import ./tests/helpers/devices { lone_laptop, shown }

test "the first replica is empty" {
  replica = Replica<Text>.seed()
  expect "{replica.version()}" == "0" and replica.keys() == [] and replica.get("title") == []
}

test "a write is one event, and replaces just its own key's value" {
  var laptop = lone_laptop()
  expect "{laptop.write("body", "x")}" == "2"
  expect "{laptop.write("title", "b")}" == "3" and "{laptop.version()}" == "3"
  expect shown(laptop) == "3: body=x@2 title=b@3"
}

test "a deletion is one event if it removes something, and leaves no marker" {
  var laptop = lone_laptop()
  for key in ["body", "title", "title"] { laptop.delete(key) }
  expect laptop == Replica { stamp: Stamp.parse("1:2"), records: Map() }
}

test "keys are listed in byte order" {
  var replica = Replica<Int>.seed()
  for key in ["é", "b", "a\u{0}", "😀", "", "\u{ffff}", "Z", "a"] { replica.write(key, 0) }
  for key in ["😀", "é", "\u{ffff}", "Z"] { replica.write_over(key, 0, []) }
  expect replica.conflicts() == ["Z", "é", "\u{ffff}", "😀"]
  expect replica.keys() == ["", "Z", "a", "a\u{0}", "b", "é", "\u{ffff}", "😀"]
}

test "a key's values are read in the order of their versions' text, so 10 comes before 9" {
  var replica = Replica<Text>.seed()
  for _ in 0..9 { replica.write("title", "nine") }
  replica.write_over("title", "ten", [])
  expect shown(replica) == "10: title=ten@10 title=nine@9"
}

fn versions(texts: [Str]) -> List<Version> { texts.map(text => Version.parse(text)) }

test "a write that names values replaces just those, and ignores other names" {
  var laptop = lone_laptop()
  laptop.write("body", "x")
  laptop.write_over("title", "b", [])
  expect shown(laptop) == "3: body=x@2 title=apple@1 title=b@3" and laptop.conflicts() == ["title"]

  // These name another key's value, and the write's own version.
  expect "{laptop.write_over("title", "c", versions(["2", "1", "1", "4"]))}" == "4"
  expect shown(laptop) == "4: body=x@2 title=b@3 title=c@4"

  laptop.write("title", "d")
  expect shown(laptop) == "5: body=x@2 title=d@5" and laptop.conflicts() == []
}

test "a deletion that names values is an event only if one of them matches" {
  var laptop = lone_laptop()
  laptop.write_over("title", "b", [])
  earlier = laptop
  laptop.delete_only("title", versions(["0", "3", "(1,2)"]))
  laptop.delete_only("title", [])
  laptop.delete_only("body", versions(["1"]))
  expect laptop == earlier

  laptop.delete_only("title", versions(["9", "1"]))
  expect shown(laptop) == "3: title=b@2"
  laptop.delete_only("title", versions(["2"]))
  expect laptop == Replica { stamp: Stamp.parse("1:4"), records: Map() }
}

fn exhausted() -> Replica<Text> {
  var replica = Replica<Text> { stamp: Stamp.parse("1:{Int.max_value() - 1}"), records: Map() }
  replica.write("title", "a")
  replica
}

test "a change that's refused changes nothing, and one that removes nothing isn't refused" {
  var replica = exhausted()
  expect replica.write(each("title", "body"), "b") fails CountExhausted {}
  expect replica.delete("title") fails CountExhausted {}
  expect replica.write_over("title", "b", [replica.version()]) fails CountExhausted {}
  expect replica.delete_only("title", [replica.version()]) fails CountExhausted {}
  replica.delete("body")
  replica.delete_only("title", versions(["1"]))
  expect replica == exhausted()
}

test "a fork that's refused changes nothing" {
  stamp = Stamp.parse(deep_stamp(50_000))
  var replica = Replica<Text> { stamp, records: Map() }
  replica.write("title", "a")
  earlier = replica
  expect replica.fork() fails TooSmallToFork {}
  expect replica == earlier
}

unique type Ticket { seat: Int }

test "values needn't be comparable, or even copyable until they're read" {
  var replica = Replica<Ticket>.seed()
  replica.write("mine", Ticket { seat: 4 })
  expect replica.keys() == ["mine"]
}
