// Returns a key's values as in "b@(2,1) c@2".
fn shown(replica: Replica<Text>, key: Str) -> Text {
  replica.get(key).map(each => "{each.value}@{each.version}").join(" ")
}

// The ticket's cases start from this.
fn first_laptop() -> Replica<Text> {
  var laptop = Replica<Text>.seed()
  laptop.write("title", "a")
  laptop
}

test "the first replica is empty" {
  replica = Replica<Text>.seed()
  expect "{replica.version()}" == "0" and replica.keys() == [] and replica.get("title") == []
}

test "a write is one event, and replaces just its own key's value" {
  var laptop = first_laptop()
  expect "{laptop.write("body", "x")}" == "2"
  expect "{laptop.write("title", "b")}" == "3" and "{laptop.version()}" == "3"
  expect shown(laptop, "title") == "b@3" and shown(laptop, "body") == "x@2"
}

test "a deletion is one event if it removes something, and leaves no marker" {
  var laptop = first_laptop()
  for key in ["body", "title", "title"] { laptop.delete(key) }
  expect laptop == Replica { stamp: Stamp.parse("1:2"), records: Map() }
}

test "keys are listed in byte order" {
  var replica = Replica<Int>.seed()
  for key in ["é", "b", "a\u{0}", "😀", "", "\u{ffff}", "Z", "a"] { replica.write(key, 0) }
  expect replica.keys() == ["", "Z", "a", "a\u{0}", "b", "é", "\u{ffff}", "😀"]
}

fn exhausted() -> Replica<Text> {
  var replica = Replica<Text> { stamp: Stamp.parse("1:{Int.max_value() - 1}"), records: Map() }
  replica.write("title", "a")
  replica
}

test "a change that's refused changes nothing, and one that removes nothing isn't refused" {
  var replica = exhausted()
  expect replica.write(each("title", "body"), "b") fails CountExhausted {}
  expect replica.delete("title") fails CountExhausted {}
  replica.delete("body")
  expect replica == exhausted()
}

unique type Ticket { seat: Int }

test "values needn't be comparable, or even copyable until they're read" {
  var replica = Replica<Ticket>.seed()
  replica.write("mine", Ticket { seat: 4 })
  expect replica.keys() == ["mine"]
}
