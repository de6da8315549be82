// One device's copy of a map from text keys to values. Users get these types from itc.stet.

must only panic explicitly

import bytes { Bytes }
import json { Json }
import ./itc { CountExhausted, Overlap, Stamp, TooSmallToFork, Version, VersionAhead }
import ./records {
  Abridged, Diverged, Records, Versioned, is_abridged_merge, is_abridgment, is_diverged, is_merge,
  value_at,
}

// A copy of a replica has the same stamp, so only one of the copies may go on being used.
pub type Replica<V: Owned> { stamp: Stamp, records: Records<V> }

pub Replica is Equal

// A replica's version and values at some moment. It owns nothing, so it's safe to copy, and to send
// to anyone.
pub type Snapshot<V: Owned> { version: Version, records: Records<V> }

pub Snapshot is Equal

// Like a snapshot, but it only names the values that its receiver is expected to have heard of.
pub type Update<V: Owned> { version: Version, records: Abridged<V> }

pub Update is Equal

// An update leaves out a value that a replica hasn't heard of, as when an earlier update was lost.
pub data MissingValues {}

MissingValues is Shown {
  fn text(self) -> Text {
    "the update leaves out values that the replica hasn't heard of, so ask for one since its version"
  }
}

// Formats write these in place of the types above, so that what's read can be checked. Their fields
// are private, since anyone can call `stand_in`.
internal type SavedReplica<V: Owned> { stamp: Stamp, records: Records<V> }
internal type SavedSnapshot<V: Owned> { version: Version, records: Records<V> }
internal type SavedUpdate<V: Owned> { version: Version, records: Abridged<V> }

pub SavedReplica<V: Owned + Json> is Json { carries = V.unlined }
pub SavedReplica<V: Owned + Bytes<For>> is Bytes { carries = V.unlined }
pub SavedSnapshot<V: Owned + Json> is Json { carries = V.unlined }
pub SavedSnapshot<V: Owned + Bytes<For>> is Bytes { carries = V.unlined }
pub SavedUpdate<V: Owned + Json> is Json { carries = V.unlined }
pub SavedUpdate<V: Owned + Bytes<For>> is Bytes { carries = V.unlined }

const invalid_records = "must have a value under each key, and have heard of each value's version"

pub Replica<V: Owned + Copy> is StandIn {
  rejection = invalid_records

  fn stand_in(self) -> SavedReplica<V> { SavedReplica { stamp: @stamp, records: @records } }

  fn from_stand_in(take saved: SavedReplica<V>) -> Replica<V>? {
    claim result is not some(replica) or replica.is_valid()

    if not records.can_be_held(saved.records, saved.stamp.version()) { return none }
    Replica { stamp: saved.stamp, records: saved.records }
  }
}

pub Snapshot<V: Owned + Copy> is StandIn {
  rejection = invalid_records

  fn stand_in(self) -> SavedSnapshot<V> { SavedSnapshot { version: @version, records: @records } }

  fn from_stand_in(take saved: SavedSnapshot<V>) -> Snapshot<V>? {
    claim result is not some(snapshot) or snapshot.is_valid()

    if not records.can_be_held(saved.records, saved.version) { return none }
    Snapshot { version: saved.version, records: saved.records }
  }
}

pub Update<V: Owned + Copy> is StandIn {
  rejection = invalid_records

  fn stand_in(self) -> SavedUpdate<V> { SavedUpdate { version: @version, records: @records } }

  fn from_stand_in(take saved: SavedUpdate<V>) -> Update<V>? {
    claim result is not some(update) or update.is_valid()

    if not records.can_be_held(saved.records, saved.version) { return none }
    Update { version: saved.version, records: saved.records }
  }
}

// Returns the first replica, which is empty. All that will ever sync have to descend from one seed.
pub fn Replica.seed() -> Replica<V> {
  claim result.stamp == Stamp.seed() and result.records.is_empty() and result.is_valid()

  Replica { stamp: Stamp.seed(), records: Map() }
}

// Returns what this replica has heard of so far.
pub fn Replica.version(self) -> Version { @stamp.version() }

// Returns copies of all the key's values, in the same order on every device.
pub fn Replica.get<V: Owned + Copy>(self, key: Str) -> List<Versioned<V>> {
  claim records.is_reading(result, @records, key)

  records.values_of(@records, key)
}

// Returns the keys, in byte order.
pub fn Replica.keys(self) -> List<Text> {
  claim result.strictly_sorted((a, b) => a < b)
  claim if @is_valid() {
    every key: Text {
      result.has(key) == any version: Version { value_at(@records, key, version) is not none }
    }
  }

  @records.keys().sorted()
}

// Returns the keys that have several values, in byte order.
pub fn Replica.conflicts(self) -> List<Text> {
  claim result.strictly_sorted((a, b) => a < b)
  claim every key: Text { result.has(key) == has_several(@records, key) }

  prove every key, siblings in @records {
    if siblings.size > 1 {
      value_at(@records, key, siblings.key_at(0)) is not none
        and value_at(@records, key, siblings.key_at(1)) is not none
        and siblings.key_at(0) != siblings.key_at(1)
    }
  }

  @records.keys().filter(key => @records.get(key) is some(siblings) and siblings.size > 1).sorted()
}

// Puts the value in place of all that this replica holds under the key, and returns its version.
pub fn Replica.write(edit self, key: Str, take value: V) -> ignorable Version fails CountExhausted {
  claim after_event(old @stamp) == if succeeds { @stamp } else { none }
  claim if fails { identical(self, old self) }
  claim if (old self).is_valid() { @is_valid() }
  claim if succeeds {
    result == @stamp.version() and is_change(@records, old @records, key, none, result, value)
  }

  @stamp.event()
  _ = @records.swap_remove(key)
  records.add(edit @records, key, @stamp.version(), value)
  @stamp.version()
}

// Like `write`, but replaces only the key's values that have these versions, such as those that
// were on the screen when an edit began. A version that matches none is ignored.
pub fn Replica.write_over(
  edit self,
  key: Str,
  take value: V,
  versions: [Version],
) -> ignorable Version fails CountExhausted {
  claim after_event(old @stamp) == if succeeds { @stamp } else { none }
  claim if fails { identical(self, old self) }
  claim if (old self).is_valid() { @is_valid() }
  claim if succeeds {
    result == @stamp.version() and is_change(@records, old @records, key, versions, result, value)
  }

  @stamp.event()
  records.remove(edit @records, key, versions)
  records.add(edit @records, key, @stamp.version(), value)
  @stamp.version()
}

// Removes all that this replica holds under the key. If that's nothing, it isn't an event.
pub fn Replica.delete(edit self, key: Str) fails CountExhausted {
  claim if (old @records).has(key) {
    after_event(old @stamp) == if succeeds { @stamp } else { none }
  } else {
    succeeds and identical(self, old self)
  }

  claim if fails { identical(self, old self) }
  claim if (old self).is_valid() { @is_valid() }
  claim if succeeds {
    is_change(@records, old @records, key, none, @stamp.version(), none)
  }

  if not @records.has(key) { return }
  @stamp.event()
  _ = @records.swap_remove(key)
}

// Like `delete`, but removes only the key's values that have these versions.
pub fn Replica.delete_only(edit self, key: Str, versions: [Version]) fails CountExhausted {
  claim if any version in versions { value_at(old @records, key, version) is not none } {
    after_event(old @stamp) == if succeeds { @stamp } else { none }
  } else {
    succeeds and identical(self, old self)
  }

  claim if fails { identical(self, old self) }
  claim if (old self).is_valid() { @is_valid() }
  claim if succeeds {
    is_change(@records, old @records, key, versions, @stamp.version(), none)
  }

  if not versions.any(version => records.holds(@records, key, version)) { return }
  @stamp.event()
  records.remove(edit @records, key, versions)
}

// Returns a replica for a new device, which has the same values and part of this one's portion.
pub fn Replica.fork<V: Owned + Copy>(edit self) -> Replica<V> fails TooSmallToFork {
  claim after_fork(old @stamp) == if succeeds { (@stamp, result.stamp) } else { none }
  claim if fails { identical(self, old self) }
  claim if succeeds and (old self).is_valid() { @is_valid() and result.is_valid() }
  claim if succeeds {
    identical(@records, old @records) and identical(result.records, @records)
  }

  Replica { stamp: @stamp.fork(), records: @records }
}

pub fn Replica.snapshot<V: Owned + Copy>(self) -> Snapshot<V> {
  claim result.version == @stamp.version() and identical(result.records, @records)
  claim result.is_valid() == @is_valid()

  Snapshot { version: @stamp.version(), records: @records }
}

// Returns what the snapshot's maker had heard of.
pub fn Snapshot.version(self) -> Version { @version }

// Hears of all that the snapshot's maker had, including what it removed. This isn't an event.
// It fails with `VersionAhead` if the snapshot is ahead in this replica's own portion, and
// otherwise with `Diverged` if the snapshot has no news and yet would remove a value.
pub fn Replica.merge<V: Owned + Copy>(edit self, snapshot: Snapshot<V>)
    fails VersionAhead | Diverged {
  spec observed = after_observing(old @stamp, snapshot.version)

  claim (fails VersionAhead) == (observed is none)
  claim (fails Diverged)
    == (observed is not none
      and is_diverged(old @records, (old @stamp).version(), snapshot.records, snapshot.version))
  claim if fails { identical(self, old self) }
  claim if (old self).is_valid() and snapshot.is_valid() { @is_valid() }
  claim if succeeds {
    observed == @stamp
      and is_merge(
        @records,
        old @records,
        (old @stamp).version(),
        snapshot.records,
        snapshot.version,
      )
  }

  // The stamp has to refuse first, but mustn't change until the records have accepted too, and
  // they're merged by its earlier version. So it's a copy that observes.
  var stamp = copy @stamp
  stamp.observe(snapshot.version)
  records.merge(edit @records, @stamp.version(), snapshot.records, snapshot.version)
  @stamp = stamp
}

// Like `snapshot`, but leaves out each value whose version is before or equal to the given one.
pub fn Replica.update_since<V: Owned + Copy>(self, version: Version) -> Update<V> {
  claim result.version == @stamp.version() and is_abridgment(result.records, @records, version)
  claim if @is_valid() { result.is_valid() }

  Update { version: @stamp.version(), records: records.abridged(@records, version) }
}

// Returns what the update's maker had heard of.
pub fn Update.version(self) -> Version { @version }

// Does what merging the whole snapshot would have, including failing with `VersionAhead` or
// `Diverged`. But if that would have brought a value that the update leaves out, it fails with
// `MissingValues`. That never happens to an update since this replica's own version.
pub fn Replica.merge_update<V: Owned + Copy>(edit self, update: Update<V>)
    fails VersionAhead | MissingValues | Diverged {
  spec observed = after_observing(old @stamp, update.version)

  claim (fails VersionAhead) == (observed is none)
  claim (fails MissingValues)
    == (observed is not none and records.leaves_out_news(update.records, (old @stamp).version()))
  claim (fails Diverged)
    == (observed is not none
      and not records.leaves_out_news(update.records, (old @stamp).version())
      and is_diverged(old @records, (old @stamp).version(), update.records, update.version))
  claim if fails { identical(self, old self) }
  claim if (old self).is_valid() and update.is_valid() { @is_valid() }
  claim if succeeds {
    observed == @stamp
      and is_abridged_merge(
        @records,
        old @records,
        (old @stamp).version(),
        update.records,
        update.version,
      )
  }

  // An old copy has to be told that first, since no other update would help it. As in `merge`, the
  // stamp is copied so that a later refusal leaves it as it was.
  var stamp = copy @stamp
  stamp.observe(update.version)

  // Having heard of a value that it lacks, this replica would tell others that it was removed.
  earlier = @stamp.version()
  if records.leaves_out_news(update.records, earlier) { fail MissingValues {} }

  records.merge(edit @records, earlier, update.records, update.version)
  @stamp = stamp
}

// Takes over the other replica's portion, and merges its values. That retires the other replica,
// which mustn't be used again. It fails with `Overlap` if their portions overlap, and otherwise
// with `Diverged` if the other has no news and yet would remove a value.
pub fn Replica.join<V: Owned + Copy>(edit self, other: Replica<V>) fails Overlap | Diverged {
  spec joined = after_joining(old @stamp, other.stamp)

  claim (fails Overlap) == (joined is none)
  claim (fails Diverged)
    == (joined is not none
      and is_diverged(old @records, (old @stamp).version(), other.records, other.stamp.version()))
  claim if fails { identical(self, old self) }
  claim if (old self).is_valid() and other.is_valid() { @is_valid() }
  claim if succeeds {
    joined == @stamp
      and is_merge(
        @records,
        old @records,
        (old @stamp).version(),
        other.records,
        other.stamp.version(),
      )
  }

  // As in `merge`, the stamp is copied so that `Diverged` leaves it as it was.
  var stamp = copy @stamp
  stamp.join(other.stamp)
  records.merge(edit @records, @stamp.version(), other.records, other.version())
  @stamp = stamp
}

// Claims are written in terms of these.

// Every call that makes or changes a replica, snapshot or update claims this. It mustn't be a claim
// on the types, which each user's release would have to prove again for its own type of value.
internal spec fn Replica.is_valid(self) -> Bool { records.is_valid(@records, @stamp.version()) }

internal spec fn Snapshot.is_valid(self) -> Bool { records.is_valid(@records, @version) }

internal spec fn Update.is_valid(self) -> Bool { records.is_valid(@records, @version) }

internal spec fn Replica.clock(self) -> Stamp { @stamp }

internal spec fn Replica.contents(self) -> Records<V> { @records }

internal spec fn Snapshot.contents(self) -> Records<V> { @records }

// Whether the records differ only in that the key's named values are gone, or all of its values if
// there are no names, and that any new value is there with its version.
internal spec fn is_change<V: Owned>(
  after: Records<V>,
  before: Records<V>,
  key: Str,
  names: [Version]?,
  version: Version,
  value: V?,
) -> Bool {
  every k: Text {
    every v: Version {
      identical(
        value_at(after, k, v),
        if k == key and v == version and value is not none {
          value
        } else if k == key and (names is not some(named) or named.has(v)) {
          none
        } else {
          value_at(before, k, v)
        },
      )
    }
  }
}

spec fn has_several<V: Owned>(contents: Records<V>, key: Str) -> Bool {
  any a: Version {
    any b: Version {
      a != b and value_at(contents, key, a) is not none and value_at(contents, key, b) is not none
    }
  }
}

// Each says what a bare stamp becomes, and is none if the stamp refuses.

internal fn after_event(take stamp: Stamp) -> Stamp? {
  stamp.event() catch _ { return none }
  stamp
}

internal fn after_fork(take stamp: Stamp) -> (Stamp, Stamp)? {
  other = stamp.fork() catch _ { return none }
  (stamp, other)
}

internal fn after_observing(take stamp: Stamp, version: Version) -> Stamp? {
  stamp.observe(version) catch _ { return none }
  stamp
}

internal fn after_joining(take stamp: Stamp, other: Stamp) -> Stamp? {
  stamp.join(other) catch _ { return none }
  stamp
}
