// An app for releases.sh. A release only proves the claims that the app's calls depend on, and for
// its own types of value, so this makes every call, with several types and both formats.

import bytes { Bytes }
import itc { Replica, Snapshot, Stamp, Update, Version }
import json { Json }

data Note { text: Text, due: Text? = none, weight: F64 = 1.0, tags: List<Text> = [] }

data Saved is Json, Bytes {
  stamp: Stamp,
  version: Version,
  notes: Synced<Note>,
  texts: Synced<Text>,
  numbers: Synced<Int>,
}

data Synced<V: Owned> { replica: Replica<V>, snapshot: Snapshot<V>, update: Update<V> }

fn use_stamps() -> Stamp {
  var laptop = Stamp.seed()
  var phone = laptop.fork()
  phone.event()
  Console.print("{laptop.compare(phone)} {laptop.version().compare(phone.version())}")
  laptop.observe(Version.parse("{phone.version()}"))
  laptop.recover_from(phone.version())
  laptop.join(Stamp.parse("{phone}"))
  laptop
}

fn use_replicas<V: Owned + Copy>(value: V) -> Synced<V> {
  var laptop = Replica<V>.seed()
  first = laptop.write("a", value)
  var phone = laptop.fork()
  phone.write_over("a", value, [first])
  laptop.delete_only("a", [first])
  laptop.delete("b")
  snapshot = phone.snapshot()
  update = laptop.update_since(snapshot.version())
  laptop.merge(snapshot)
  phone.merge_update(update)
  laptop.join(phone)
  Console.print("{laptop.keys()} {laptop.conflicts()} {laptop.get("a").size}")
  Console.print("{laptop.version()} {update.version()}")
  Synced { replica: laptop, snapshot, update }
}

fn main() {
  stamp = use_stamps()
  saved = Saved {
    stamp,
    version: stamp.version(),
    notes: use_replicas(Note { text: "rent" }),
    texts: use_replicas<Text>("rent"),
    numbers: use_replicas(1),
  }

  Console.print("{json.decode<Saved>(json.encode(saved)) == saved}")
  Console.print("{bytes.try_decode<Saved>(bytes.encode(saved)) == saved}")
}
