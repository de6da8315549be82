// What README.md and docs/recovery.md warn of, and the way out that they give.

import itc { Diverged, Replica, Snapshot, Stamp, Update, Version, VersionAhead }
import json
import ./helpers/devices {
  exchange, laptop_and_phone, lone_laptop, restored_and_phone, seeded_twice, shown,
}

test "with bare stamps, hearing of a later change makes an unseen one pass for old news" {
  var laptop = Stamp.seed()
  var phone = laptop.fork()
  laptop.event()
  title = laptop.version()
  laptop.event()
  phone.observe(laptop.version())  // Only the body arrives.
  phone.event()
  expect "{title}" == "(1,0)" and "{phone.version()}" == "2"
  expect title.compare(phone.version()) == :before
}

test "with replicas, a change that's followed by another is either seen or kept as a conflict" {
  var (laptop, phone) = laptop_and_phone()
  laptop.write("title", "b")
  laptop.write("body", "x")
  if each(true, false) {
    phone.merge(laptop.snapshot())
    expect shown(phone) == "(3,1): body=x@(3,1) title=b@(2,1)"
  } else {
    phone.write("title", "c")
    exchange(edit laptop, edit phone)
    expect shown(phone) == "(3,2): body=x@(3,1) title=c@(1,2) title=b@(2,1)"
  }
}

test "a false snapshot that claims some news can remove every value, and the loss spreads" {
  var (laptop, phone) = laptop_and_phone()
  var tablet = phone.fork()
  expect phone.merge(json.decode<Snapshot<Text>>(`{"version":"1","records":{}}`)) fails Diverged {}
  phone.merge(json.decode<Snapshot<Text>>(`{"version":"(2,1)","records":{}}`))
  expect shown(phone) == "(2,1):" and shown(laptop) == "1: title=apple@1"
  tablet.merge(phone.snapshot())
  expect shown(tablet) == "(2,1):"
}

test "a false update that claims some news can remove every value" {
  var (_, phone) = laptop_and_phone()
  expect phone.merge_update(
    json.decode<Update<Text>>(`{"version":"1","records":{}}`)
  ) fails Diverged {}
  phone.merge_update(json.decode<Update<Text>>(`{"version":"(2,1)","records":{}}`))
  expect shown(phone) == "(2,1):"
}

test "a false snapshot can plant a value, and get its receiver's snapshots refused" {
  var (laptop, phone) = laptop_and_phone()
  forged = `{"version":"(9,1)","records":{"title":{"(9,1)":{"value":"forged"}}}}`
  phone.merge(json.decode<Snapshot<Text>>(forged))
  expect shown(phone) == "(9,1): title=forged@(9,1)"
  expect laptop.merge(phone.snapshot()) fails VersionAhead {}
}

test "once an old copy has news, its snapshot loses both its own write and the original's" {
  var (restored, phone) = restored_and_phone(["b"])
  restored.write("note", "z")
  expect phone.merge(restored.snapshot()) fails Diverged {}
  restored.write("more", "m")
  phone.merge(restored.snapshot())
  expect shown(phone) == "(3,1): more=m@(3,1)"
}

test "a backup from before a fork loses the new device's write, with no refusal" {
  var laptop = lone_laptop()
  var restored = copy laptop
  var phone = laptop.fork()
  expect "{restored.write("x", "x")}" == "2" and "{phone.write("y", "y")}" == "(1,2)"
  exchange(edit restored, edit phone)
  expect shown(restored) == "2: title=apple@1 x=x@2" and shown(phone) == shown(restored)
}

test "recovering an old copy doesn't help a fork that it had already made" {
  var old_copy = Stamp.parse("(1,0):0")
  var tablet = old_copy.fork()
  newest = Version.parse("(3,0)")
  old_copy.recover_from(newest)
  tablet.event()
  expect "{tablet}" == "((0,1),0):((0,1),0)"
  expect tablet.compare(Stamp.parse("(0,1):(3,0)")) == :before
  expect tablet.observe(newest) fails VersionAhead {}
}

test "where an old copy has reused a key's version, each side keeps its own value" {
  var (restored, phone) = restored_and_phone(["b"])
  restored.write("title", "z")
  exchange(edit restored, edit phone)
  expect shown(restored) == "(2,1): title=z@(2,1)" and shown(phone) == "(2,1): title=b@(2,1)"
}

// This is docs/recovery.md's way to replace a replica.
fn replaced(old_copy: Replica<Text>, edit healthy: Replica<Text>) -> Replica<Text> {
  var fresh = healthy.fork()
  for key in old_copy.keys() {
    for each in old_copy.get(key) {
      is_there = fresh.get(key).any(held => held.value == each.value)
      if not is_there { fresh.write_over(key, each.value, []) }
    }
  }

  fresh
}

test "an old copy's values are carried to a new fork, and replace nothing there" {
  var (old_copy, healthy) = restored_and_phone(["b"])
  old_copy.write("title", "z")
  old_copy.write("note", "n")
  old_copy.write("same", "s")
  healthy.write("same", "s")

  fresh = replaced(old_copy, edit healthy)
  healthy.merge(fresh.snapshot())
  expect healthy.keys().map(key => healthy.get(key).map(each => each.value).sorted().join(" "))
    == ["n", "s", "b z"]
}

test "replacing one of two seeds keeps the values of both" {
  var (first, second) = seeded_twice()
  second.write("a", "rival")
  second = replaced(second, edit first)
  exchange(edit first, edit second)
  expect shown(first) == "(1,3): a=rival@(1,2) a=a@1 b=b@(1,3)" and shown(second) == shown(first)
}

test "two seeds go unnoticed if one has news outside the other's portion" {
  var (first, second) = seeded_twice()
  _ = first.fork()
  var seconds_fork = second.fork()
  seconds_fork.write("c", "c")
  first.merge(seconds_fork.snapshot())
  expect shown(first) == "(1,2): c=c@(1,2)"
}

test "two seeds go unnoticed if nothing would be removed, and the other's values never arrive" {
  var (first, second) = seeded_twice()
  first.write("a", "newer")
  first.merge(second.snapshot())
  expect shown(first) == "2: a=newer@2"
}

test "joining another seed's fork loses its values if it has no news and would remove nothing" {
  var (first, second) = seeded_twice()
  first.write("a", "newer")
  _ = first.fork()
  first.join(second.fork())
  expect json.encode(first) == `{"stamp":"1:2","records":{"a":{"2":{"value":"newer"}}}}`
}

test "a join can't tell a repeated retirement from a new fork, whose write is then lost" {
  var (laptop, phone) = laptop_and_phone()
  laptop.join(phone)
  var tablet = laptop.fork()
  expect tablet == phone

  laptop.join(phone)
  laptop.write("x", "x")
  tablet.write("y", "y")
  exchange(edit laptop, edit tablet)
  expect shown(laptop) == "2: title=apple@1 x=x@2" and shown(tablet) == shown(laptop)
}

// After its backup, the phone wrote 50 keys, which the laptop has. The tablet wrote one 50 times.
fn laptop_tablet_and_restored_phone() -> (Replica<Text>, Replica<Text>, Replica<Text>) {
  var (laptop, phone) = laptop_and_phone()
  var tablet = phone.fork()
  restored = copy phone
  for n in 0..50 {
    phone.write("key {n}", "p")
    tablet.write("count", "{n}")
  }

  laptop.merge(phone.snapshot())
  (laptop, tablet, restored)
}

test "one write lets a restored backup remove 50 keys, with no refusal" {
  var (laptop, tablet, restored) = laptop_tablet_and_restored_phone()
  restored.merge(tablet.snapshot())
  restored.write("note", "n")
  exchange(edit laptop, edit restored)
  expect laptop.keys() == ["count", "note", "title"] and restored.keys() == laptop.keys()
}

test "a restored backup that's replaced before it does anything loses no key" {
  var (laptop, tablet, restored) = laptop_tablet_and_restored_phone()
  restored = if each(true, false) {
    replaced(restored, edit laptop)
  } else {
    replaced(restored, edit tablet)
  }

  restored.merge(tablet.snapshot())
  restored.write("note", "n")
  exchange(edit laptop, edit restored)
  exchange(edit laptop, edit tablet)
  expect laptop.keys().size == 53 and laptop.conflicts() == []
  expect shown(restored) == shown(laptop) and shown(tablet) == shown(laptop)
}

test "stamps keep growing if each new phone is forked from the last, and not from the laptop" {
  is_from_the_last = each(true, false)
  var laptop = Stamp.seed()
  var phone = laptop.fork()
  for _ in 0..1000 {
    next = if is_from_the_last { phone.fork() } else { laptop.fork() }
    laptop.join(phone)
    phone = next
    laptop.event()
    phone.event()
    laptop.observe(phone.version())
    phone.observe(laptop.version())
  }

  expect "{laptop}".size == if is_from_the_last { 10_016 } else { 16 }
}
