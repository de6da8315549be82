// Replicas that disagree about the same events, as those from two seeds do.

import itc { Diverged, Overlap, Replica, Version, VersionAhead }
import json
import ./helpers/devices { laptop_and_phone, restored_and_phone, seeded_twice, shown }

fn expect_refusal(edit receiver: Replica<Text>, sender: Replica<Text>) {
  earlier = receiver
  expect receiver.merge(sender.snapshot()) fails Diverged {}
  for since in ["0", "1"] {
    expect receiver.merge_update(sender.update_since(Version.parse(since))) fails Diverged {}
  }

  expect receiver == earlier
}

test "two seeds don't wipe each other" {
  var (first, second) = seeded_twice()
  expect_refusal(edit first, second)
  expect_refusal(edit second, first)
  expect shown(first) == "1: a=a@1" and shown(second) == "1: b=b@1"
}

test "the text of Diverged names its likely causes" {
  expect "{Diverged {}}".contains(each("seeded separately", "restored backup", "false"))
}

test "if one seed has written more, the other refuses it as ahead" {
  var (first, second) = seeded_twice()
  first.write("c", "c")
  expect_refusal(edit first, second)
  expect second.merge(first.snapshot()) fails VersionAhead {}
  expect shown(first) == "2: a=a@1 c=c@2" and shown(second) == "1: b=b@1"
}

test "a join is refused for overlap first, and takes no portion when it has diverged" {
  var (first, second) = seeded_twice()
  _ = first.fork()
  seconds_fork = second.fork()
  expect first.join(second) fails Overlap {}
  expect first.join(seconds_fork) fails Diverged {}
  expect json.encode(first) == `{"stamp":"(1,0):1","records":{"a":{"1":{"value":"a"}}}}`
}

test "a restored backup and a device at the same version refuse each other" {
  var (restored, phone) = restored_and_phone(["bread"])
  restored.write("note", "zest")

  expect_refusal(edit phone, restored)
  expect_refusal(edit restored, phone)
  expect shown(phone) == "(2,1): title=bread@(2,1)"
  expect shown(restored) == "(2,1): note=zest@(2,1) title=apple@1"
}

test "a repeated deletion, and a late snapshot from before it, aren't refused" {
  var (laptop, phone) = laptop_and_phone()
  first = laptop.snapshot()
  laptop.delete("title")
  second = laptop.snapshot()
  for snapshot in [second, second, first] {
    phone.merge(snapshot)
    expect shown(phone) == "(2,1):"
  }
}

test "a merge with no news is refused if it would remove just one of a key's values" {
  var (first, second) = seeded_twice()
  first.write_over("a", "same", [])
  second.write("a", "same")
  expect_refusal(edit first, second)
}
