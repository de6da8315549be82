// Replicas that sync by updates, as a user of the package sees them.

import bytes
import itc { MissingValues, Replica, Update, Version, VersionAhead }
import json
import ./helpers/devices { laptop_and_phone, restored_and_phone, shown }

// Returns the values that are in the update's JSON, as in "apple cheese".
fn carried(update: Update<Text>) -> Text {
  text = json.encode(update)
  ["apple", "bread", "cheese"].filter(value => text.contains(value)).join(" ")
}

// The laptop is at 2, with "apple" at 1, "bread" at (2,1) and "cheese" at (1,2).
fn carried_since(version: Str) -> Text {
  var (laptop, phone) = laptop_and_phone()
  laptop.write("body", "bread")
  phone.write("body", "cheese")
  laptop.merge(phone.snapshot())
  update = laptop.update_since(Version.parse(version))
  expect "{update.version()}" == "2"
  carried(update)
}

test carried_since {
  "0"             => "apple bread cheese"
  "(9,0)"         => "apple bread cheese"
  "1"             => "bread cheese"
  "(2,1)"         => "cheese"
  "(1,2)"         => "bread"
  "(1,9)"         => "bread"
  "(2,(9,1))"     => "cheese"
  "((9,1),(2,3))" => "bread"
  "2"             => ""
  "7"             => ""
}

test "an update brings a new value and spares an old one, and a second merge changes nothing" {
  var (laptop, phone) = laptop_and_phone()
  expect "{laptop.write("body", "bread")}" == "(2,1)"
  update = laptop.update_since(Version.parse("1"))
  expect "{update.version()}" == "(2,1)" and carried(update) == "bread"

  phone.merge_update(update)
  expect shown(phone) == "(2,1): body=bread@(2,1) title=apple@1"
  earlier = phone
  phone.merge_update(update)
  expect phone == earlier
}

// Each makes an update since the other's version, and merges the other's.
fn exchange_updates(edit one: Replica<Text>, edit other: Replica<Text>) {
  sent = one.update_since(other.version())
  one.merge_update(other.update_since(one.version()))
  other.merge_update(sent)
}

test "concurrent writes cross in updates, and stay side by side" {
  var (laptop, phone) = laptop_and_phone()
  expect "{laptop.write("title", "bread")}" == "(2,1)"
  expect "{phone.write("title", "cheese")}" == "(1,2)"
  exchange_updates(edit laptop, edit phone)
  for device in [laptop, phone] {
    expect shown(device) == "2: title=cheese@(1,2) title=bread@(2,1)"
  }
}

test "an update with no news changes nothing, even one since a version that nobody has" {
  var (laptop, phone) = laptop_and_phone()
  (since, values) = each(("1", ""), ("7", ""), ("0", "apple"))
  update = laptop.update_since(Version.parse(since))
  expect carried(update) == values

  earlier = phone
  phone.merge_update(update)
  expect phone == earlier
}

test "a deletion spreads by an update that carries nothing, and an older one doesn't undo it" {
  var (laptop, phone) = laptop_and_phone()
  early = laptop.update_since(Version.parse(each("0", "1")))
  laptop.write_over("title", "bread", [])
  phone.merge(laptop.snapshot())
  laptop.delete_only("title", [Version.parse("1")])

  update = laptop.update_since(phone.version())
  expect carried(update) == ""
  phone.merge_update(update)
  phone.merge_update(early)
  expect shown(phone) == "(3,1): title=bread@(2,1)"
}

test "two deletions of the same value cross in updates, and neither is refused" {
  var (laptop, phone) = laptop_and_phone()
  laptop.delete("title")
  phone.delete("title")
  exchange_updates(edit laptop, edit phone)
  expect shown(laptop) == "2:" and shown(phone) == "2:"
}

test "an old copy refuses an update as it would the snapshot, whatever is left out" {
  var (restored, phone) = restored_and_phone(["bread", "cheese"])
  expect "{restored.write("note", "zest")}" == "(2,1)"
  update = phone.update_since(Version.parse(each("(2,1)", "(3,1)")))
  expect restored.merge_update(update) fails VersionAhead {}
  expect shown(restored) == "(2,1): note=zest@(2,1) title=apple@1"
}

test "after a lost update the next is refused, until the lost one or a fuller one has come" {
  var (laptop, phone) = laptop_and_phone()
  laptop.write("body", "bread")
  lost = laptop.update_since(phone.version())
  laptop.write("title", "cheese")
  next = laptop.update_since(lost.version())

  earlier = phone
  expect phone.merge_update(next) fails MissingValues {}
  expect phone == earlier

  phone.merge_update(each(lost, laptop.update_since(phone.version())))
  phone.merge_update(next)
  expect shown(phone) == "(3,1): body=bread@(2,1) title=cheese@(3,1)"
}

test "the text of MissingValues says what to ask for" {
  expect "{MissingValues {}}"
    == "the update leaves out values that the replica hasn't heard of, so ask for one since its version"
}

test "a lost update does no harm if its values have since been replaced" {
  var (laptop, phone) = laptop_and_phone()
  laptop.write("body", "bread")
  laptop.delete("title")
  lost = laptop.update_since(phone.version())
  laptop.write("body", "cheese")
  phone.merge_update(laptop.update_since(lost.version()))
  expect shown(phone) == "(4,1): body=cheese@(4,1)"
}

test "an update for one device is refused by another that has heard less" {
  var (laptop, phone) = laptop_and_phone()
  var tablet = phone.fork()
  phone.write("body", "bread")
  laptop.merge(phone.snapshot())
  expect tablet.merge_update(laptop.update_since(phone.version())) fails MissingValues {}
  expect shown(tablet) == "1: title=apple@1"
}

test "one new note among a thousand takes under a tenth of a snapshot" {
  letters = "a".repeat(1000)
  var laptop = Replica<Text>.seed()
  for n in 0..1000 { laptop.write("note{n}", letters) }
  var phone = laptop.fork()
  laptop.write("note1000", letters)

  update = laptop.update_since(Version.parse("1000"))
  expect 10 * json.encode(update).size < json.encode(laptop.snapshot()).size
  expect 10 * bytes.encode(update).size < bytes.encode(laptop.snapshot()).size
  phone.merge_update(update)
  expect phone.keys().size == 1001 and phone.snapshot() == laptop.snapshot()
}
