// The deepest trees that the limit allows. test/js.sh and test/wasm.sh run these where the stack is
// small.

import bytes { Bytes }
import itc { ParseError, Replica, Snapshot, Stamp, Update, Version }
import json { Json }
import ./helpers/checks { Saved, check_reads_back }
import ./helpers/deep { Side, deep_counts, deep_stamp }

// This has the same fields as Saved, and they can hold any text.
data Unchecked is Json, Bytes { stamp: Text, version: Text }

test "a peer's flood of parentheses is refused, alone or in a record" {
  (size, why, at) = each(
    (10_000, "expected a count or (", 10_001),
    (1_000_000, "the tree is more than 50000 levels deep", 50_002),
  )

  flood = "(".repeat(size)
  expect Version.parse(flood) fails ParseError { message, column, .. }
    and message == why
    and column == at

  record =
    each(Unchecked { stamp: "1:0", version: flood }, Unchecked { stamp: flood, version: "0" })
  expect json.try_decode<Saved>(json.encode(record)) is none
  expect bytes.try_decode<Saved>(bytes.encode(record)) is none
}

test "the deepest stamps fork, advance, read back, observe and join" {
  original = Stamp.parse(deep_stamp(49_999, each(Side.all)))
  var first = copy original
  var second = first.fork()
  expect first.fork() fails _

  first.event()
  second.event()
  expect first.compare(second) == :concurrent
  check_reads_back(first, "the first")
  check_reads_back(second, "the second")

  var old_copy = copy original
  expect old_copy.observe(second.version()) fails _
  old_copy.recover_from(second.version())
  expect old_copy.compare(second) == :equal

  first.observe(second.version())
  expect first.compare(second) == :after
  expect first.join(original) fails _
  first.join(second)
  first.event()
  expect first.compare(original) == :after
}

test "the deepest counts are told apart by their last piece" {
  (older, newer) =
    (Version.parse(deep_counts(50_000, last: 2)), Version.parse(deep_counts(50_000, last: 3)))
  var stamp = Stamp.parse("(1,0):" + deep_counts(50_000, last: 3))
  earlier = stamp
  stamp.observe(older)
  expect stamp == earlier
  expect older.compare(newer) == :before and older != newer
}

test "the deepest stamps and versions can be keys" {
  stamps = [2, 3, 2].map(last => Stamp.parse("(1,0):" + deep_counts(50_000, last)))
  expect Set.of(stamps).size == 2 and Set.of(stamps.map(stamp => stamp.version())).size == 2
}

test "an event flattens the deepest counts, whether they lie in one piece or in many" {
  portion = each("1", deep_counts(50_000, last: 0))  // The second owns all but its last piece.
  var stamp = Stamp.parse(portion + ":" + deep_counts(50_000, last: 3))
  stamp.event()
  expect "{stamp.version()}" == "3"
}

fn deepest_replicas() -> (Replica<Int>, Replica<Int>) {
  var first = json.decode<Replica<Int>>(`{"stamp":"` + deep_stamp(49_999) + `","records":{}}`)
  second = first.fork()
  (first, second)
}

test "the deepest replicas change, sync and read back" {
  var (first, second) = deepest_replicas()
  first.write("key", 1)
  theirs = second.write("key", 2)
  first.merge(json.decode<Snapshot<Int>>(json.encode(second.snapshot())))
  expect first.get("key").map(each => each.value) == [2, 1]
  expect bytes.try_decode<Replica<Int>>(bytes.encode(first)) == first

  first.delete_only("key", [theirs])
  second.join(first)
  expect second.get("key").map(each => each.value) == [1]
}

test "the deepest replicas sync by updates" {
  var (first, second) = deepest_replicas()
  early = first.write("key", 1)
  lost = first.update_since(second.version())
  first.write_over("key", 2, [])
  next = json.decode<Update<Int>>(json.encode(first.update_since(early)))
  expect bytes.try_decode<Update<Int>>(bytes.encode(next)) == next

  expect second.merge_update(next) fails _
  for update in [lost, next] { second.merge_update(update) }
  expect second.snapshot() == first.snapshot()
}

test "a flood of parentheses is refused as a value's version" {
  records = `{"key":{"` + "(".repeat(1_000_000) + `":{"value":1}}}`
  expect json.decode<Snapshot<Int>>(`{"version":"1","records":` + records + "}") fails _
  expect json.decode<Update<Int>>(`{"version":"1","records":` + records + "}") fails _
}
