// Replicas, snapshots and updates as fields of what a user saves or sends.

import bytes { Bytes }
import codec
import itc { Replica, Snapshot, Update, Version }
import json { Json }
import ./helpers/devices { exchange, laptop_and_phone, shown }
import ./helpers/formats { expect_refusal_if_cut_short, read_back, readable_after_damage }

data Saved is Json, Bytes { replica: Replica<Text> }
data Sent is Json, Bytes { snapshot: Snapshot<Text> }
data SentUpdate is Json, Bytes { update: Update<Text> }

// The laptop holds "b" at (2,1) and "c" at (1,2), and the phone hasn't heard of "b".
fn in_conflict() -> (Replica<Text>, Replica<Text>) {
  var (laptop, phone) = laptop_and_phone()
  laptop.write("title", "b")
  phone.write("title", "c")
  laptop.merge(phone.snapshot())
  (laptop, phone)
}

test "a replica and its snapshot read back, and then merge as the originals do" {
  var (laptop, phone) = in_conflict()
  as_json = each(true, false)
  var loaded = read_back(Saved { replica: laptop }, as_json).replica
  received = read_back(Sent { snapshot: laptop.snapshot() }, as_json).snapshot
  expect loaded == laptop and received == laptop.snapshot()

  phone.write("title", "e")
  var twin = copy phone
  loaded.merge(twin.snapshot())
  twin.merge(received)
  exchange(edit laptop, edit phone)
  expect (loaded, twin) == (laptop, phone) and shown(twin) == "(2,3): title=e@(1,3) title=b@(2,1)"
}

test "an update reads back and merges as the original does, unless a version is made later" {
  var (laptop, phone) = laptop_and_phone()
  laptop.write("body", "bread")
  sent = SentUpdate { update: laptop.update_since(Version.parse("1")) }
  received = read_back(sent, each(true, false))
  expect received == sent

  var twin = copy phone
  phone.merge_update(sent.update)
  twin.merge_update(received.update)
  expect twin == phone and shown(twin) == "(2,1): body=bread@(2,1) title=apple@1"

  changed = json.encode(sent).replace(`"(2,1)":{"value":"bread"}`, `"(3,1)":{"value":"bread"}`)
  expect json.try_decode<SentUpdate>(changed) is none
}

const records_json = `"records":{"title":{"(2,1)":{"value":"b"},"(1,2)":{"value":"c"}}}`

test "only a replica's JSON has the stamp, and neither can be read as the other" {
  (laptop, _) = in_conflict()
  expect json.encode(laptop) == `{"stamp":"(1,0):2",` + records_json + "}"
  expect json.encode(laptop.snapshot()) == `{"version":"2",` + records_json + "}"
  expect json.try_decode<Replica<Text>>(json.encode(laptop.snapshot())) is none
  expect json.try_decode<Snapshot<Text>>(json.encode(laptop)) is none
}

test "the bytes that were saved before there were updates still read back" {
  (laptop, _) = in_conflict()
  replica = "82c60db6924728312c30293a3262457469746c65644528322c312981949141624528312c32298194914163"
  snapshot = "82b692e6e862457469746c65644528322c312981949141624528312c322981949141634132"
  expect bytes.try_decode<Replica<Text>>(codec.from_hex(replica) else panic("not hex")) == laptop
  expect bytes.try_decode<Snapshot<Text>>(codec.from_hex(snapshot) else panic("not hex"))
    == laptop.snapshot()
}

// It carries "b" at (2,1), and leaves out "c" at (1,2).
fn partial_update() -> Update<Text> { in_conflict().0.update_since(Version.parse("(1,2)")) }

// As a snapshot, it would remove the values that it leaves out.
test "an update names the values that it leaves out, and then can't be read as a snapshot" {
  text = json.encode(partial_update())
  expect text == `{"version":"2","records":{"title":{"(2,1)":{"value":"b"},"(1,2)":null}}}`
  expect json.try_decode<Snapshot<Text>>(text) is none
  expect bytes.try_decode<Snapshot<Text>>(bytes.encode(partial_update())) is none
}

// These have the same fields as a replica, a snapshot and an update, and can hold anything.
data Value { value: Text }
data RawReplica is Json, Bytes { stamp: Text, records: Map<Text, Map<Text, Value>> }
data RawSnapshot is Json, Bytes { version: Text, records: Map<Text, Map<Text, Value>> }
data RawUpdate is Json, Bytes { version: Text, records: Map<Text, Map<Text, Value?>> }

// Whether each of the three at version 2 is accepted, with values of these versions.
fn is_accepted(versions: [Str]) -> Bool {
  held = Map.of(versions, version => (Text(version), Value { value: "b" }))
  replica = RawReplica { stamp: "(1,0):2", records: Map.of_pairs([("title", held)]) }
  snapshot = RawSnapshot { version: "2", records: replica.records }
  var answers: List<Bool> = [
    json.try_decode<Replica<Text>>(json.encode(replica)) is not none,
    json.try_decode<Snapshot<Text>>(json.encode(snapshot)) is not none,
    bytes.try_decode<Replica<Text>>(bytes.encode(replica)) is not none,
    bytes.try_decode<Snapshot<Text>>(bytes.encode(snapshot)) is not none,
  ]

  values: List<Value?> = [Value { value: "b" }, none]
  for value in values {
    entries = Map.of(versions, version => (Text(version), value))
    update = RawUpdate { version: "2", records: Map.of_pairs([("title", entries)]) }
    answers.push(json.try_decode<Update<Text>>(json.encode(update)) is not none)
    answers.push(bytes.try_decode<Update<Text>>(bytes.encode(update)) is not none)
  }

  expect answers.all(answer => answer == answers[0])
  answers[0]
}

test is_accepted {
  ["(2,1)", "(1,2)"]   => true
  ["(1,2)", "(2,1)"]   => true
  ["2", "0"]           => true
  []                   => false
  ["3"]                => false
  ["(1,2)", "(3,1)"]   => false
  ["(1,2)", "(1, 02)"] => false
  ["1", "(1,1)"]       => false
  ["(1,"]              => false
}

test "a snapshot is refused if a value's version is changed to a later one, or to another's" {
  (laptop, _) = in_conflict()
  text = json.encode(Sent { snapshot: laptop.snapshot() })
  expect json.try_decode<Sent>(text.replace("(2,1)", each("(3,1)", "(1,2)"))) is none
}

test "an update is refused if it both carries a value and leaves it out" {
  text = json.encode(partial_update())
  expect json.try_decode<Update<Text>>(text.replace(each("(2,1)", "(1,2)"), "1")) is not none
  expect json.try_decode<Update<Text>>(text.replace("(2,1)", "1").replace("(1,2)", "1")) is none
}

// If missing records were taken for none, merging the snapshot would remove every value.
test "a snapshot or an update is refused if its records are missing, or have a key twice" {
  one = `"title":{"1":{"value":"a"}}`
  rest = each("", `,"records":null`, `,"records":{` + one + "," + one + "}")
  expect json.try_decode<Snapshot<Text>>(`{"version":"2"` + rest + "}") is none
  expect json.try_decode<Update<Text>>(`{"version":"2"` + rest + "}") is none
}

test "a snapshot that's cut short anywhere is refused" {
  (laptop, _) = in_conflict()
  expect_refusal_if_cut_short(Sent { snapshot: laptop.snapshot() })
}

test "an update that's cut short anywhere is refused" {
  expect_refusal_if_cut_short(SentUpdate { update: partial_update() })
}

fn can_be_saved(replica: Replica<Text>) -> Bool {
  [true, false].all(as_json => read_back(replica, as_json) == replica)
}

test "whatever a snapshot with one damaged byte does to a replica, it can still be saved" {
  (laptop, phone) = in_conflict()
  for snapshot in readable_after_damage(laptop.snapshot()) {
    var receiver = copy phone
    receiver.merge(snapshot) catch _ { expect receiver == phone }
    expect can_be_saved(receiver)
  }
}

test "whatever an update with one damaged byte does to a replica, it can still be saved" {
  var (laptop, phone) = laptop_and_phone()
  laptop.write_over("title", "b", [])
  for update in readable_after_damage(laptop.update_since(phone.version())) {
    var receiver = copy phone
    receiver.merge_update(update) catch _ { expect receiver == phone }
    expect can_be_saved(receiver)
  }
}

// None of these has a line of its own, or it has one for just one format.
data Point { x: Int, y: Int = 0 }
type Shape = dot | line(Point, Point)
data OnlyJson is Json { rest: json.Unknown }

data Assorted is Json, Bytes {
  shapes: Replica<Shape>,
  optionals: Replica<Int??>,
  blobs: Snapshot<List<u8>>,
  maps: Snapshot<Map<Int, Point>>,
  new_shapes: Update<Shape>,
  new_optionals: Update<Int??>,
}

data AssortedJson is Json { replica: Replica<OnlyJson>, update: Update<OnlyJson> }
data AssortedBytes is Bytes { replica: Replica<Duration>, update: Update<Duration> }

fn holding<V: Owned>(key: Str, take values: List<V>) -> Replica<V> {
  var replica = Replica<V>.seed()
  for value in take values { replica.write_over(key, value, []) }
  replica
}

test "any key reads back, and any type of value that a field could hold" (
  key: Text,
  shapes: List<Shape>,
  optionals: List<Int??>,
  blobs: List<List<u8>>,
  map: Map<Int, Point>,
) {
  record = Assorted {
    shapes: holding(key, shapes),
    optionals: holding(key, optionals),
    blobs: holding(key, blobs).snapshot(),
    maps: holding(key, [map]).snapshot(),
    new_shapes: holding(key, shapes).update_since(Version.parse("1")),
    new_optionals: holding(key, optionals).update_since(Version.parse("1")),
  }

  expect read_back(record, true) == record and read_back(record, false) == record
}

test "values that have just one format can be saved in that one" {
  unknown = holding("a", [json.decode<OnlyJson>(`{"new":1}`)])
  loose = AssortedJson { replica: unknown, update: unknown.update_since(Version.parse("0")) }
  expect json.try_decode<AssortedJson>(json.encode(loose)) == loose
  durations = holding("a", [5s])
  timed = AssortedBytes { replica: durations, update: durations.update_since(Version.parse("0")) }
  expect bytes.try_decode<AssortedBytes>(bytes.encode(timed)) == timed
}
