// The devices that tests of replicas start from, and how those tests look at them.

import itc { Replica }

// Returns the version and all the values, as in "2: body=x@2 title=c@(1,2) title=b@(2,1)".
pub fn shown(replica: Replica<Text>) -> Text {
  var out = "{replica.version()}:"
  for key in replica.keys() {
    for each in replica.get(key) { out.add(" {key}={each.value}@{each.version}") }
  }

  out
}

// Each makes a snapshot, and merges the other's.
pub fn exchange(edit one: Replica<Text>, edit other: Replica<Text>) {
  sent = one.snapshot()
  one.merge(other.snapshot())
  other.merge(sent)
}

// The laptop is seeded, and writes "apple" under "title", at version 1.
pub fn lone_laptop() -> Replica<Text> {
  var laptop = Replica<Text>.seed()
  expect "{laptop.write("title", "apple")}" == "1"
  laptop
}

// That laptop then forks the phone.
pub fn laptop_and_phone() -> (Replica<Text>, Replica<Text>) {
  var laptop = lone_laptop()
  phone = laptop.fork()
  (laptop, phone)
}

// After that fork the laptop is backed up. It writes each of the later titles, which the phone
// hears of, and is then restored from the backup.
pub fn restored_and_phone(later_titles: [Str]) -> (Replica<Text>, Replica<Text>) {
  var (laptop, phone) = laptop_and_phone()
  backup = copy laptop
  for title in later_titles { laptop.write("title", title) }
  phone.merge(laptop.snapshot())
  (backup, phone)
}

// Each has its own seed. The first writes "a" under "a", and the second "b" under "b".
pub fn seeded_twice() -> (Replica<Text>, Replica<Text>) {
  var first = Replica<Text>.seed(), second = Replica<Text>.seed()
  first.write("a", "a")
  second.write("b", "b")
  (first, second)
}
