// One device's copy of a map from text keys to values. Users get these types from itc.stet.

must only panic explicitly

import bytes { Bytes }
import json { Json }
import ./itc { CountExhausted, Overlap, Stamp, TooSmallToFork, Version, VersionAhead }
import ./records { Records, Versioned }

// A copy of a replica has the same stamp, so only one of the copies may go on being used.
pub type Replica<V: Owned> { stamp: Stamp, records: Records<V> }
  // Readers test these, as they do a snapshot's. They can't if they're in a generic spec function.
  claim every _, held in @records { held.size > 0 }, "must have a value under each key"
  claim every _, held in @records {
    every version, _ in held { version.is_within(@stamp.version()) }
  },
    "must have heard of each value's version"

pub Replica is Equal
pub Replica<V: Owned + Json> is Json { carries = V.unlined }
pub Replica<V: Owned + Bytes<For>> is Bytes { carries = V.unlined }

// A replica's version and values at some moment. It owns nothing, so it's safe to copy, and to send
// to anyone.
pub type Snapshot<V: Owned> { version: Version, records: Records<V> }
  claim every _, held in @records { held.size > 0 }, "must have a value under each key"
  claim every _, held in @records {
    every version, _ in held { version.is_within(@version) }
  },
    "must have heard of each value's version"

pub Snapshot is Equal
pub Snapshot<V: Owned + Json> is Json { carries = V.unlined }
pub Snapshot<V: Owned + Bytes<For>> is Bytes { carries = V.unlined }

// Returns the first replica, which is empty. All that will ever sync have to descend from one seed.
pub fn Replica.seed() -> Replica<V> { Replica { stamp: Stamp.seed(), records: Map() } }

// Returns what this replica has heard of so far.
pub fn Replica.version(self) -> Version { @stamp.version() }

// Returns copies of all the key's values, in the same order on every device.
pub fn Replica.get<V: Owned + Copy>(self, key: Str) -> List<Versioned<V>> {
  records.values_of(@records, key)
}

// Returns the keys, in byte order.
pub fn Replica.keys(self) -> List<Text> { @records.keys().sorted() }

// Returns the keys that have several values, in byte order.
pub fn Replica.conflicts(self) -> List<Text> {
  @records.keys().filter(key => @records.get(key) is some(held) and held.size > 1).sorted()
}

// Puts the value in place of all that this replica holds under the key, and returns its version.
pub fn Replica.write(edit self, key: Str, take value: V) -> ignorable Version fails CountExhausted {
  @stamp.event()
  _ = @records.swap_remove(key)
  records.add(edit @records, key, @stamp.version(), value)
  @stamp.version()
}

// Like `write`, but replaces only the key's values that have these versions, such as those that
// were on the screen when an edit began. A version that matches none is ignored.
pub fn Replica.write_over(
  edit self,
  key: Str,
  take value: V,
  versions: [Version],
) -> ignorable Version fails CountExhausted {
  @stamp.event()
  records.remove(edit @records, key, versions)
  records.add(edit @records, key, @stamp.version(), value)
  @stamp.version()
}

// Removes all that this replica holds under the key. If that's nothing, it isn't an event.
pub fn Replica.delete(edit self, key: Str) fails CountExhausted {
  if not @records.has(key) { return }
  @stamp.event()
  _ = @records.swap_remove(key)
}

// Like `delete`, but removes only the key's values that have these versions.
pub fn Replica.delete_only(edit self, key: Str, versions: [Version]) fails CountExhausted {
  if not versions.any(version => records.holds(@records, key, version)) { return }
  @stamp.event()
  records.remove(edit @records, key, versions)
}

// Returns a replica for a new device, which has the same values and part of this one's portion.
pub fn Replica.fork<V: Owned + Copy>(edit self) -> Replica<V> fails TooSmallToFork {
  Replica { stamp: @stamp.fork(), records: @records }
}

pub fn Replica.snapshot<V: Owned + Copy>(self) -> Snapshot<V> {
  Snapshot { version: @stamp.version(), records: @records }
}

// Returns what the snapshot's maker had heard of.
pub fn Snapshot.version(self) -> Version { @version }

// Hears of all that the snapshot's maker had, including what it removed. This isn't an event.
pub fn Replica.merge<V: Owned + Copy>(edit self, snapshot: Snapshot<V>) fails VersionAhead {
  earlier = @stamp.version()
  @stamp.observe(snapshot.version)
  records.merge(edit @records, earlier, snapshot.records, snapshot.version)
}

// Takes over the other replica's portion, and merges its values. That retires the other replica,
// which mustn't be used again.
pub fn Replica.join<V: Owned + Copy>(edit self, other: Replica<V>) fails Overlap {
  earlier = @stamp.version()
  @stamp.join(other.stamp)
  records.merge(edit @records, earlier, other.records, other.version())
}
