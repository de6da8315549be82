// Replicas that sync, as a user of the package sees them.

import itc { Overlap, Version, VersionAhead }
import ./helpers/devices { exchange, laptop_and_phone, restored_and_phone, shown }

test "a fork has the same version and values" {
  (laptop, phone) = laptop_and_phone()
  expect shown(laptop) == "1: title=apple@1" and shown(phone) == "1: title=apple@1"
  expect laptop.snapshot() == phone.snapshot() and laptop != phone
  expect phone.snapshot().version() == phone.version()
}

test "concurrent writes stay side by side, even equal ones, until one replaces both" {
  var (laptop, phone) = laptop_and_phone()
  theirs = each("c", "b")
  expect "{laptop.write("title", "b")}" == "(2,1)" and "{phone.write("title", theirs)}" == "(1,2)"
  early = [laptop.snapshot(), phone.snapshot()]
  exchange(edit laptop, edit phone)
  for device in [laptop, phone] {
    expect shown(device) == "2: title={theirs}@(1,2) title=b@(2,1)"
    expect device.conflicts() == ["title"]
  }

  laptop.write("title", "d")
  phone.merge(laptop.snapshot())
  expect shown(phone) == "(3,2): title=d@(3,2)" and phone.conflicts() == []

  settled = (laptop, phone)
  for snapshot in early {
    laptop.merge(snapshot)
    phone.merge(snapshot)
  }

  expect (laptop, phone) == settled
}

test "if two devices both resolve a conflict, their answers are a new one" {
  var (laptop, phone) = laptop_and_phone()
  laptop.write("title", "bread")
  phone.write("title", "cheese")
  exchange(edit laptop, edit phone)
  laptop.write("title", "left")
  phone.write("title", "right")
  exchange(edit laptop, edit phone)
  for device in [laptop, phone] {
    expect shown(device) == "3: title=right@(2,3) title=left@(3,2)"
    expect device.conflicts() == ["title"]
  }
}

test "a deletion spreads, and an older snapshot doesn't undo it" {
  var (laptop, phone) = laptop_and_phone()
  early = laptop.snapshot()
  for _ in 0..2 {
    phone.delete("title")
    expect shown(phone) == "(1,2):"
  }

  laptop.merge(phone.snapshot())
  laptop.merge(early)
  phone.merge(early)
  expect laptop.keys() == [] and phone.keys() == []
}

test "a deletion spares a write that it hadn't heard of" {
  var (laptop, phone) = laptop_and_phone()
  phone.delete("title")
  laptop.write("title", "b")
  exchange(edit laptop, edit phone)
  expect shown(laptop) == "2: title=b@(2,1)" and shown(phone) == shown(laptop)
}

test "a change that names its values spares news that arrived during the edit" {
  var (laptop, phone) = laptop_and_phone()
  expect "{phone.write("title", "c")}" == "(1,2)"
  laptop.merge(phone.snapshot())
  laptop.write_over("title", "b", [Version.parse("1")])
  expect shown(laptop) == "2: title=c@(1,2) title=b@2"

  laptop.write_over("title", "bb", [Version.parse("2")])
  phone.merge(laptop.snapshot())
  expect shown(laptop) == "(3,2): title=c@(1,2) title=bb@(3,2)" and shown(phone) == shown(laptop)

  laptop.delete_only("title", [Version.parse("(1,2)")])
  phone.merge(laptop.snapshot())
  expect shown(laptop) == "(4,2): title=bb@(3,2)" and shown(phone) == shown(laptop)
}

test "news passes through a third device, in either order" {
  var (laptop, phone) = laptop_and_phone()
  var tablet = phone.fork()
  laptop.write("title", "b")
  laptop.write("body", "x")
  phone.write("title", "c")
  phone.write("Note", "y")
  for sender in each([laptop, phone], [phone, laptop]) { tablet.merge(sender.snapshot()) }
  laptop.merge(tablet.snapshot())
  phone.merge(tablet.snapshot())
  for device in [laptop, phone, tablet] {
    expect device.keys() == ["Note", "body", "title"] and device.conflicts() == ["title"]
    expect device.get("title").map(each => each.value) == ["c", "b"]
  }
}

test "a join brings the values, and the retired device's snapshot doesn't bring them back" {
  var (laptop, phone) = laptop_and_phone()
  phone.write("note", "n")
  last = phone.snapshot()
  laptop.join(phone)
  expect shown(laptop) == "(1,2): note=n@(1,2) title=apple@1"

  laptop.delete("note")
  expect "{laptop.version()}" == "2"
  laptop.merge(last)
  expect shown(laptop) == "2: title=apple@1"

  earlier = laptop
  var twin = copy laptop
  if each(false, true) { twin.write("title", "t") }
  expect laptop.join(twin) fails Overlap {}
  expect laptop == earlier
}

test "an old copy refuses a snapshot that's ahead of it, and can still be read" {
  var (restored, phone) = restored_and_phone(["b", "c"])
  restored.write("note", "z")
  expect restored.merge(phone.snapshot()) fails VersionAhead {}
  expect shown(restored) == "(2,1): note=z@(2,1) title=apple@1"
}

test "an old copy's join isn't refused just because the other replica is ahead of it" {
  var (restored, phone) = restored_and_phone(["b", "c"])
  restored.write("note", "z")
  restored.join(phone)
  expect shown(restored) == "(3,1): title=c@(3,1)"
}
