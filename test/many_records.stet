// Runs many keys, and many values under one key, through replicas in a built program. It would
// take minutes if a change walked the other keys, or a merge compared every two values.

import bytes { Bytes }
import itc { Replica, Snapshot, Update, Version }
import json { Json }
import /tests/helpers/checks { Wrong, check }
import /tests/helpers/deep { deep_counts }

data Saved is Json, Bytes { replica: Replica<Text> }
data Sent is Json, Bytes { snapshot: Snapshot<Text> }

fn sent_as_json(replica: Replica<Text>) -> Snapshot<Text> {
  json.decode<Sent>(json.encode(Sent { snapshot: replica.snapshot() })).snapshot
}

fn update_as_bytes(replica: Replica<Text>, since: Version) -> Update<Text> {
  packed = bytes.encode(replica.update_since(since))
  bytes.try_decode<Update<Text>>(packed) else fail Wrong { what: "an update reads back" }
}

fn written_and_deleted() {
  var replica = Replica<Text>.seed()
  for n in 0..10_000 { replica.write("key {n}", "value {n}") }
  for n in 0..10_000 { replica.delete("key {n}") }
  check("{replica.version()}" == "20000", "each write and deletion is one event")
  check(json.encode(Saved { replica }).size < 200, "deleted keys leave no marker")
}

fn gathered_from_ten() -> Replica<Text> {
  var first = Replica<Text>.seed()
  var others = List.filled_by(9, _ => first.fork())
  for n in 0..10_000 { first.write("first {n}", "value {n}") }
  for who, edit other in others {
    for n in 0..10_000 { other.write("{who} {n}", "value {n}") }
    first.merge(sent_as_json(other))
  }

  check(first.keys().size == 100_000 and first.conflicts() == [], "ten replicas' keys are merged")
  first
}

// Walking the deep version once for each value would take 10 billion steps.
fn synced_by_updates(take laptop: Replica<Text>) {
  var phone = laptop.fork()
  deep = Version.parse(deep_counts(50_000, last: 999_999, others: 1_000_000))
  for round, since in [Version.parse("0"), phone.version(), deep] {
    laptop.delete("first {round}")
    if since != deep { laptop.write("news {round}", "value") }
    phone.merge_update(update_as_bytes(laptop, since))
    check(phone.snapshot() == laptop.snapshot(), "many keys sync by an update")
  }
}

fn each_key_changed(take replica: Replica<Text>) {
  saved = Saved { replica }
  check(bytes.try_decode<Saved>(bytes.encode(saved)) == saved, "many keys read back")
  for key in replica.keys() {
    shown = replica.get(key).map(each => each.version)
    added = replica.write_over(key, "edited", shown)
    replica.delete_only(key, [added])
    replica.write(key, "restored")
    replica.delete(key)
  }

  replica.merge(saved.replica.snapshot())
  check(replica.keys() == [], "many deleted keys stay gone")
}

fn all_under_one_key() {
  var laptop = Replica<Text>.seed()
  var phone = laptop.fork()
  for n in 0..50_000 {
    laptop.write_over("title", "laptop {n}", [])
    phone.write_over("title", "phone {n}", [])
  }

  phone.merge(sent_as_json(laptop))
  laptop.merge(sent_as_json(phone))
  values = laptop.get("title")
  check(values.size == 100_000 and values == phone.get("title"), "many values read alike")

  phone.delete_only("title", values[50_000..].map(each => each.version))
  var tablet = laptop.fork()
  tablet.merge_update(update_as_bytes(phone, tablet.version()))
  check(tablet.get("title") == values[..50_000], "an update spares many values of one key")

  phone.delete_only("title", values[1..].map(each => each.version))
  laptop.join(phone)
  check(laptop.get("title") == values[..1], "many named values are removed")
}

fn main() {
  start = Clock.monotonic()
  written_and_deleted()
  gathered = gathered_from_ten()
  elapsed = Clock.monotonic() - start

  // The limit is for native code, so js.sh and wasm.sh pass an argument to lift it.
  is_timed = Env.args().is_empty()
  check(not is_timed or elapsed < 10s, "the writes and merges take under 10s, not {elapsed}")

  updates_start = Clock.monotonic()
  synced_by_updates(gathered)
  updating = Clock.monotonic() - updates_start
  check(not is_timed or updating < 5s, "the updates take under 5s, not {updating}")

  each_key_changed(gathered)
  all_under_one_key()
}
