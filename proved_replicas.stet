// Laws about replicas. They build on the stamps' `Network`, which says who has heard of what.

part of proved

// A format writes a replica, a snapshot or an update as its stand-in, so it reads back in two
// steps.

pub data StandIns is Json, Bytes {
  replica: SavedReplica<Text>,
  snapshot: SavedSnapshot<Text>,
  update: SavedUpdate<Text>,
}

pub proof fn stand_ins_read_back(saved: StandIns) {
  claim json.try_decode<StandIns>(json.encode(saved)) == saved
  claim bytes.try_decode<StandIns>(bytes.encode(saved)) == saved
}

pub proof fn stand_ins_lose_nothing(
  replica: Replica<Int>,
  snapshot: Snapshot<Int>,
  update: Update<Int>,
) {
  claim if replica.is_valid() { Replica<Int>.from_stand_in(replica.stand_in()) == replica }
  claim if snapshot.is_valid() { Snapshot<Int>.from_stand_in(snapshot.stand_in()) == snapshot }
  claim if update.is_valid() { Update<Int>.from_stand_in(update.stand_in()) == update }
}

data SavedRecords is Json, Bytes {
  replica: Replica<Int>,
  snapshot: Snapshot<Int>,
  update: Update<Int>,
}

pub type ReplicaCall =
  | seed
  | fork
  | read(Text)
  | write(Text, Int)
  | write_over(Text, Int, List<Version>)
  | delete(Text)
  | delete_only(Text, List<Version>)
  | merge(Snapshot<Int>)
  | update_since(Version)
  | merge_update(Update<Int>)
  | join(Replica<Int>)
  | equals(Replica<Int>)
  | encode(Update<Int>)
  | decode_json(Text)
  | decode_bytes(List<u8>)

// This is `every_call_ends` for replicas, including those that were read from outside.
pub fn every_replica_call_ends(edit replica: Replica<Int>, call: ReplicaCall) {
  claim never panics
  claim terminates

  match call {
    :seed => replica = Replica.seed()
    :fork => _ = replica.fork()
    :read(key) => _ = (replica.get(key), replica.keys(), replica.conflicts(), replica.version())
    :write(key, value) => replica.write(key, value)
    :write_over(key, value, versions) => replica.write_over(key, value, versions)
    :delete(key) => replica.delete(key)
    :delete_only(key, versions) => replica.delete_only(key, versions)
    :merge(snapshot) => replica.merge(snapshot)
    :update_since(version) => {
      update = replica.update_since(version)
      _ = (update.version(), update == replica.update_since(replica.version()))
    }
    :merge_update(update) => replica.merge_update(update)
    :join(other) => replica.join(other)
    :equals(other) => _ = (replica == other, replica.snapshot() == other.snapshot())
    :encode(update) => {
      saved = SavedRecords { replica, snapshot: replica.snapshot(), update }
      _ = (json.encode(saved), bytes.encode(saved))
    }
    :decode_json(text) => _ = json.try_decode<SavedRecords>(text)
    :decode_bytes(packed) => _ = bytes.try_decode<SavedRecords>(packed)
  }
}

// A value only goes when its replica makes a change or hears of a new one. This holds whatever the
// call is given, even something false, or from an old copy or another seed.
pub fn only_news_removes_values(edit replica: Replica<Int>, call: ReplicaCall) {
  spec before = old replica

  proved require replica.is_valid() and call is not :seed

  claim if replica.version().is_within(before.version()) {
    every key: Text {
      every version: Version {
        if value_at(before.contents(), key, version) is some(value) {
          value_at(replica.contents(), key, version) == value
        }
      }
    }
  }

  every_replica_call_ends(edit replica, call)
}

// An update does what the whole snapshot would have, unless it lacks one of the values that the
// snapshot would have brought. This holds even of old copies, and of replicas from different seeds.
pub fn merge_update_from(edit receiver: Replica<Int>, maker: Replica<Int>, since: Version) {
  spec before = old receiver
  spec observed = after_observing(before.clock(), maker.version())

  claim (fails VersionAhead) == (observed is none)
  claim (fails MissingValues)
    == (observed is not none and any key: Text {
      any version: Version {
        value_at(maker.contents(), key, version) is not none
          and version.is_within(since)
          and not version.is_within(before.version())
      }
    })

  claim if fails { identical(receiver, before) }
  claim if before.is_valid() and maker.is_valid() { receiver.is_valid() }

  // These are what `merge` claims of the maker's snapshot.
  claim if maker.is_valid() {
    (fails Diverged)
      == (observed is not none
        and is_diverged(before.contents(), before.version(), maker.contents(), maker.version()))
  }

  claim if succeeds {
    observed == receiver.clock()
      and is_merge(
        receiver.contents(),
        before.contents(),
        before.version(),
        maker.contents(),
        maker.version(),
      )
  }

  receiver.merge_update(maker.update_since(since))
}

// Returns a replica that has merged the update once, and one that has merged it twice.
pub fn twice_is_once(replica: Replica<Int>, update: Update<Int>) -> (Replica<Int>, Replica<Int>)? {
  proved require update.is_valid()

  claim succeeds
    and if result is some((once, twice)) {
      once.clock() == twice.clock() and every key: Text {
        every version: Version {
          value_at(once.contents(), key, version) == value_at(twice.contents(), key, version)
        }
      }
    }

  var once = copy replica
  once.merge_update(update) catch _ { return none }
  var twice = copy once
  twice.merge_update(update)
  proof itc.has_one_form(once.clock(), twice.clock())
  (once, twice)
}

// A write, or a deletion if it has no value, and what its maker held just before it.
type Edit { key: Text, value: Int?, names: List<Version>?, before: Snapshot<Int>, version: Version }
  claim @before.is_valid() and @before.version().is_within(@version)

spec fn Edit.removed(self, key: Str, version: Version) -> Bool {
  key == @key
    and value_at(@before.contents(), key, version) is not none
    and (@names is not some(names) or names.has(version))
}

// Every replica that's in use, every snapshot that was ever taken, and every change. Each is at the
// same position as its participant, message or change in the network. The methods are all that
// devices can do if they start from one seed and never reuse a replica.
pub type Fleet {
  network: Network,
  replicas: List<Replica<Int>>,
  snapshots: List<Snapshot<Int>>,
  edits: List<Edit>,
}
  claim @replicas.size == @network.participants.size
    and @snapshots.size == @network.messages.size
    and @edits.size == @network.changes.size
  claim every i, each in @replicas {
    each.is_valid() and each.clock() == @network.participants[i].stamp
  }
  claim every i, each in @snapshots {
    each.is_valid() and each.version() == @network.messages[i].version
  }
  claim every i, each in @edits { each.version == @network.changes[i].after }
  claim every i, each in @replicas {
    holds_just(each.contents(), @network.participants[i].heard, @edits)
  }
  claim every i, each in @snapshots {
    holds_just(each.contents(), @network.messages[i].heard, @edits)
  }

// Whether each value is held exactly when its write was heard of, and no change that removed it.
spec fn holds_just(contents: Records<Int>, heard: Set<Int>, edits: [Edit]) -> Bool {
  opaque

  every key: Text {
    every version: Version {
      every value: Int {
        (value_at(contents, key, version) == value) == is_live(heard, edits, key, version, value)
      }
    }
  }
}

spec fn is_live(heard: Set<Int>, edits: [Edit], key: Str, version: Version, value: Int) -> Bool {
  heard_write(heard, edits, key, version, value) and not heard_removal(heard, edits, key, version)
}

spec fn heard_write(
  heard: Set<Int>,
  edits: [Edit],
  key: Str,
  version: Version,
  value: Int,
) -> Bool {
  opaque

  any id, each in edits {
    heard.has(id) and each.key == key and each.version == version and each.value == value
  }
}

spec fn heard_removal(heard: Set<Int>, edits: [Edit], key: Str, version: Version) -> Bool {
  opaque

  any id, each in edits { heard.has(id) and each.removed(key, version) }
}

pub fn Fleet.new() -> Fleet {
  Fleet { network: Network.new(), replicas: [Replica.seed()], snapshots: [], edits: [] }
}

pub fn Fleet.fork(edit self, who: Size) {
  require who < @replicas.size

  var network = copy @network, parent = copy @replicas[who]
  network.fork(who)
  child = parent.fork()
  @network = network
  @replicas[who] = parent
  @replicas.push(child)
}

pub fn Fleet.send(edit self, who: Size) {
  require who < @replicas.size

  @network.send(who)
  @snapshots.push(@replicas[who].snapshot())
}

// No snapshot is ever refused, however late or repeated it is.
pub fn Fleet.receive(edit self, who: Size, which: Size) {
  require who < @replicas.size, which < @snapshots.size

  claim succeeds

  spec earlier = self
  proof snapshots_never_diverge(self, who, which)
  @network.receive(who, which)
  @replicas[who].merge(@snapshots[which])
  proof versions_tell_what_was_heard(earlier)
  proof merging_holds_just(
    @replicas[who].contents(),
    @network.participants[who].heard,
    earlier.replicas[who].contents(),
    earlier.replicas[who].version(),
    earlier.network.participants[who].heard,
    @snapshots[which].contents(),
    @snapshots[which].version(),
    @network.messages[which].heard,
    @edits,
  )
}

// Delivers an update in place of a snapshot, made by that snapshot's maker since any version at
// all. If it's refused, nothing has happened.
pub fn Fleet.receive_update(
  edit self,
  who: Size,
  which: Size,
  maker: Replica<Int>,
  since: Version,
) {
  require who < @replicas.size, which < @snapshots.size
  proved require identical(maker.snapshot(), @snapshots[which])

  claim never (fails VersionAhead)
  claim never (fails Diverged)
  claim if since.is_within(old @replicas[who].version()) { succeeds }

  var network = copy @network, receiver = copy @replicas[who]
  network.receive(who, which)
  proof snapshots_never_diverge(self, who, which)
  merge_update_from(edit receiver, maker, since)
  proof versions_tell_what_was_heard(self)
  proof merging_holds_just(
    receiver.contents(),
    network.participants[who].heard,
    @replicas[who].contents(),
    @replicas[who].version(),
    @network.participants[who].heard,
    @snapshots[which].contents(),
    @snapshots[which].version(),
    @network.messages[which].heard,
    @edits,
  )
  @network = network
  @replicas[who] = receiver
}

// A replica can always retire into any other.
pub fn Fleet.retire(edit self, who: Size, heir: Size) {
  require who < @replicas.size, heir < @replicas.size, who != heir

  claim succeeds

  spec earlier = self
  @network.retire(who, heir)
  var joined = copy @replicas[heir]
  proof versions_tell_what_was_heard(earlier)
  proof old_news_removes_nothing(
    @replicas[heir].contents(),
    @replicas[heir].version(),
    earlier.network.participants[heir].heard,
    @replicas[who].contents(),
    @replicas[who].version(),
    earlier.network.participants[who].heard,
    @edits,
  )
  joined.join(@replicas[who])
  proof merging_holds_just(
    joined.contents(),
    @network.participants[if heir == @network.participants.size { who } else { heir }].heard,
    @replicas[heir].contents(),
    @replicas[heir].version(),
    earlier.network.participants[heir].heard,
    @replicas[who].contents(),
    @replicas[who].version(),
    earlier.network.participants[who].heard,
    @edits,
  )
  @replicas[heir] = joined
  _ = @replicas.swap_remove(who)
}

// Makes any of the four kinds of change, none of which is ever refused.
pub fn Fleet.change(edit self, who: Size, key: Text, value: Int?, names: List<Version>?) {
  require who < @replicas.size

  claim succeeds

  var network = copy @network, maker = copy @replicas[who]
  network.change(who)
  before = maker.snapshot()
  match (value, names) {
    (some(written), none) => maker.write(key, written)
    (some(written), some(named)) => maker.write_over(key, written, named)
    (none, none) => maker.delete(key)
    (none, some(named)) => maker.delete_only(key, named)
  }

  if maker.version() != before.version() {
    made = Edit { key, value, names, before, version: maker.version() }
    proof versions_tell_what_was_heard(self)
    proof changing_holds_just(
      maker.contents(),
      network.participants[who].heard,
      @network.participants[who].heard,
      @edits,
      made,
    )
    prove every each in @network.participants { not each.heard.has(@edits.size) }
    prove every each in @network.messages { not each.heard.has(@edits.size) }
    proof unheard_edit_changes_nothing(@edits, made)
    @network = network
    @edits.push(made)
  }

  @replicas[who] = maker
}

pub fn equal_versions_read_alike(fleet: Fleet, one: Size, other: Size, key: Text) -> Bool {
  require one < fleet.replicas.size, other < fleet.replicas.size
  require fleet.replicas[one].version() == fleet.replicas[other].version()

  claim result

  (a, b) = (fleet.replicas[one], fleet.replicas[other])
  values = (a.get(key), b.get(key))
  keys = (a.keys(), b.keys())
  conflicts = (a.conflicts(), b.conflicts())
  proof {
    versions_tell_what_was_heard(fleet)
    spec devices = fleet.network.participants
    equal_versions_hold_alike(a, devices[one].heard, b, devices[other].heard, fleet.edits)
    readings_agree(values.0, values.1, a.contents(), b.contents(), key)
    listings_agree(keys.0, keys.1)
    listings_agree(conflicts.0, conflicts.1)
  }

  values.0 == values.1 and keys.0 == keys.1 and conflicts.0 == conflicts.1
}

// Once a device has heard of a write, it reads that value, unless someone who had the value then
// changed its key. So nothing is thrown away unseen.
pub proof fn no_write_is_lost_unseen(fleet: Fleet, who: Size, which: Size) {
  require who < fleet.replicas.size, which < fleet.edits.size

  spec write = fleet.edits[which]

  claim if write.value is some(value) and write.version.is_within(fleet.replicas[who].version()) {
    (any each in fleet.replicas[who].get(write.key) {
      each.value == value and each.version == write.version
    })
      or any later in fleet.edits {
        later.key == write.key
          and value_at(later.before.contents(), write.key, write.version) is not none
      }
  }

  // The comparison in the claim means that the device has heard of the write.
  versions_tell_what_was_heard(fleet)
  spec heard = fleet.network.participants[who].heard
  if heard.has(which) {
    write_is_held(fleet.replicas[who], heard, fleet.edits, which)
  }
}

// No late snapshot or update brings a value back to a device that has heard of its removal.
pub proof fn no_removal_is_undone(fleet: Fleet, who: Size, which: Size) {
  require who < fleet.replicas.size, which < fleet.edits.size

  spec change = fleet.edits[which]

  claim if change.version.is_within(fleet.replicas[who].version()) {
    every each in fleet.replicas[who].get(change.key) {
      not change.removed(change.key, each.version)
    }
  }

  versions_tell_what_was_heard(fleet)
  spec heard = fleet.network.participants[who].heard
  if heard.has(which) {
    removed_are_gone(fleet.replicas[who], heard, fleet.edits, which)
  }
}

proof fn equal_versions_hold_alike(
  a: Replica<Int>,
  a_heard: Set<Int>,
  b: Replica<Int>,
  b_heard: Set<Int>,
  edits: [Edit],
) {
  require holds_just(a.contents(), a_heard, edits), tells(a.version(), a_heard, edits)
  require holds_just(b.contents(), b_heard, edits), tells(a.version(), b_heard, edits)

  claim every key: Text {
    every version: Version {
      value_at(a.contents(), key, version) == value_at(b.contents(), key, version)
    }
  } by {
    prove if value_at(a.contents(), key, version) is some(value) {
      is_live(a_heard, edits, key, version, value) and is_live(b_heard, edits, key, version, value)
    }

    prove if value_at(b.contents(), key, version) is some(value) {
      is_live(b_heard, edits, key, version, value) and is_live(a_heard, edits, key, version, value)
    }
  }
}

proof fn readings_agree(
  a: [Versioned<Int>],
  b: [Versioned<Int>],
  ours: Records<Int>,
  theirs: Records<Int>,
  key: Text,
) {
  require is_reading(a, ours, key), is_reading(b, theirs, key)
  require every version: Version {
    value_at(ours, key, version) == value_at(theirs, key, version)
  }

  claim a == b

  same_members_sorted(a, b, (x, y) => x.version.printed() < y.version.printed())
}

proof fn listings_agree(a: [Text], b: [Text]) {
  require a.strictly_sorted((x, y) => x < y), b.strictly_sorted((x, y) => x < y)
  require every key: Text { a.has(key) == b.has(key) }

  claim a == b
}

// Applies `holds_just` to the value of one write.
proof fn write_is_held(replica: Replica<Int>, heard: Set<Int>, edits: [Edit], which: Size) {
  require which < edits.size, heard.has(which), holds_just(replica.contents(), heard, edits)

  spec write = edits[which]

  claim if write.value is some(value)
      and not heard_removal(heard, edits, write.key, write.version) {
    value_at(replica.contents(), write.key, write.version) == value
  }

  prove if write.value is some(value) { heard_write(heard, edits, write.key, write.version, value) }
}

// Applies it to the values that one change removed.
proof fn removed_are_gone(replica: Replica<Int>, heard: Set<Int>, edits: [Edit], which: Size) {
  require which < edits.size, heard.has(which), holds_just(replica.contents(), heard, edits)

  spec change = edits[which]

  claim every version: Version {
    if change.removed(change.key, version) {
      value_at(replica.contents(), change.key, version) is none
    }
  } by {
    prove if value_at(replica.contents(), change.key, version) is some(value) {
      is_live(heard, edits, change.key, version, value)
    }
  }
}

// Whether the changes that were heard of are just those within the version.
spec fn tells(version: Version, heard: Set<Int>, edits: [Edit]) -> Bool {
  every id, each in edits { heard.has(id) == each.version.is_within(version) }
}

proof fn versions_tell_what_was_heard(fleet: Fleet) {
  claim every each in fleet.network.participants {
    tells(each.stamp.version(), each.heard, fleet.edits)
  }

  claim every each in fleet.network.messages { tells(each.version, each.heard, fleet.edits) }
}

// Nobody hears of a value's removal without hearing of its write.
proof fn removals_follow_writes(version: Version, heard: Set<Int>, edits: [Edit]) {
  require tells(version, heard, edits)

  claim every key: Text {
    every written: Version {
      if heard_removal(heard, edits, key, written) { written.is_within(version) }
    }
  }
}

// If they had heard of a value's removal, then so would we have.
proof fn old_news_removes_nothing(
  ours: Records<Int>,
  our_version: Version,
  we_heard: Set<Int>,
  theirs: Records<Int>,
  their_version: Version,
  they_heard: Set<Int>,
  edits: [Edit],
) {
  require holds_just(ours, we_heard, edits), tells(our_version, we_heard, edits)
  require holds_just(theirs, they_heard, edits), tells(their_version, they_heard, edits)

  claim not is_diverged(ours, our_version, theirs, their_version)

  if not their_version.is_within(our_version) { return }
  prove every key: Text {
    every version: Version {
      if value_at(ours, key, version) is some(value) and version.is_within(their_version) {
        value_at(theirs, key, version) == value
      }
    }
  } by {
    prove if value_at(ours, key, version) is some(value) and version.is_within(their_version) {
      is_live(we_heard, edits, key, version, value)
        and is_live(they_heard, edits, key, version, value)
    }
  }
}

proof fn snapshots_never_diverge(fleet: Fleet, who: Size, which: Size) {
  require who < fleet.replicas.size, which < fleet.snapshots.size

  spec ours = fleet.replicas[who]
  spec theirs = fleet.snapshots[which]

  claim not is_diverged(ours.contents(), ours.version(), theirs.contents(), theirs.version())

  versions_tell_what_was_heard(fleet)
  old_news_removes_nothing(
    ours.contents(),
    ours.version(),
    fleet.network.participants[who].heard,
    theirs.contents(),
    theirs.version(),
    fleet.network.messages[which].heard,
    fleet.edits,
  )
}

proof fn merging_holds_just(
  merged: Records<Int>,
  heard: Set<Int>,
  ours: Records<Int>,
  our_version: Version,
  we_heard: Set<Int>,
  theirs: Records<Int>,
  their_version: Version,
  they_heard: Set<Int>,
  edits: [Edit],
) {
  require holds_just(ours, we_heard, edits), tells(our_version, we_heard, edits)
  require holds_just(theirs, they_heard, edits), tells(their_version, they_heard, edits)
  require is_merge(merged, ours, our_version, theirs, their_version)
  require every id: Int { heard.has(id) == (we_heard.has(id) or they_heard.has(id)) }

  claim holds_just(merged, heard, edits)

  removals_follow_writes(our_version, we_heard, edits)
  removals_follow_writes(their_version, they_heard, edits)
  prove every key: Text {
    every version: Version {
      every value: Int {
        (value_at(merged, key, version) == value) == is_live(heard, edits, key, version, value)
      }
    }
  } by {
    prove (value_at(ours, key, version) == value) == is_live(we_heard, edits, key, version, value)
    prove if value_at(theirs, key, version) is some(other) {
      is_live(they_heard, edits, key, version, other)
    }
  }
}

proof fn changing_holds_just(
  after: Records<Int>,
  heard: Set<Int>,
  had_heard: Set<Int>,
  edits: [Edit],
  made: Edit,
) {
  require holds_just(made.before.contents(), had_heard, edits),
    tells(made.before.version(), had_heard, edits)
  require not made.version.is_within(made.before.version())
  require is_change(after, made.before.contents(), made.key, made.names, made.version, made.value)
  require every id: Int { heard.has(id) == (had_heard.has(id) or id == edits.size) }

  claim holds_just(after, heard, edits + [made])

  removals_follow_writes(made.before.version(), had_heard, edits)
}

proof fn unheard_edit_changes_nothing(edits: [Edit], made: Edit) {
  claim every contents: Records<Int> {
    every heard: Set<Int> {
      if holds_just(contents, heard, edits) and not heard.has(edits.size) {
        holds_just(contents, heard, edits + [made])
      }
    }
  }
}
