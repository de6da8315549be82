// What's promised of any number of replicas that sync. It builds on the stamps' `Network`, which
// says who has heard of what. The lemmas that the proofs use are in fleet_lemmas.stet.

part of proved

// A write, or a deletion if it has no value, and what its maker held just before it.
type Edit { key: Text, value: Int?, names: List<Version>?, before: Snapshot<Int>, version: Version }
  claim @before.is_valid() and @before.version().is_within(@version)

spec fn Edit.removed(self, key: Str, version: Version) -> Bool {
  key == @key
    and value_at(@before.contents(), key, version) is not none
    and (@names is not some(names) or names.has(version))
}

// Every replica that's in use, every snapshot that was ever taken, and every change. Each is at the
// same position as its participant, message or change in the network. The methods are all that
// devices can do if they start from one seed and never reuse a replica.
pub type Fleet {
  network: Network,
  replicas: List<Replica<Int>>,
  snapshots: List<Snapshot<Int>>,
  edits: List<Edit>,
}
  claim @replicas.size == @network.participants.size
    and @snapshots.size == @network.messages.size
    and @edits.size == @network.changes.size
  claim every i, each in @replicas {
    each.is_valid() and each.clock() == @network.participants[i].stamp
  }
  claim every i, each in @snapshots {
    each.is_valid() and each.version() == @network.messages[i].version
  }
  claim every i, each in @edits { each.version == @network.changes[i].after }
  claim every i, each in @replicas {
    holds_just(each.contents(), @network.participants[i].heard, @edits)
  }
  claim every i, each in @snapshots {
    holds_just(each.contents(), @network.messages[i].heard, @edits)
  }

// Whether each value is held exactly when its write was heard of, and no change that removed it.
spec fn holds_just(contents: Records<Int>, heard: Set<Int>, edits: [Edit]) -> Bool {
  opaque

  every key: Text {
    every version: Version {
      every value: Int {
        (value_at(contents, key, version) == value) == is_live(heard, edits, key, version, value)
      }
    }
  }
}

spec fn is_live(heard: Set<Int>, edits: [Edit], key: Str, version: Version, value: Int) -> Bool {
  heard_write(heard, edits, key, version, value) and not heard_removal(heard, edits, key, version)
}

spec fn heard_write(
  heard: Set<Int>,
  edits: [Edit],
  key: Str,
  version: Version,
  value: Int,
) -> Bool {
  opaque

  any id, each in edits {
    heard.has(id) and each.key == key and each.version == version and each.value == value
  }
}

spec fn heard_removal(heard: Set<Int>, edits: [Edit], key: Str, version: Version) -> Bool {
  opaque

  any id, each in edits { heard.has(id) and each.removed(key, version) }
}

pub fn Fleet.new() -> Fleet {
  Fleet { network: Network.new(), replicas: [Replica.seed()], snapshots: [], edits: [] }
}

pub fn Fleet.fork(edit self, who: Size) {
  require who < @replicas.size

  var network = copy @network, parent = copy @replicas[who]
  network.fork(who)
  child = parent.fork()
  @network = network
  @replicas[who] = parent
  @replicas.push(child)
}

pub fn Fleet.send(edit self, who: Size) {
  require who < @replicas.size

  @network.send(who)
  @snapshots.push(@replicas[who].snapshot())
}

// No snapshot is ever refused, however late or repeated it is.
pub fn Fleet.receive(edit self, who: Size, which: Size) {
  require who < @replicas.size, which < @snapshots.size

  claim succeeds

  spec ours = @replica_side(who)
  spec theirs = @snapshot_side(which)
  proof versions_tell_what_was_heard(self)
  proof old_news_removes_nothing(ours, theirs, @edits)
  @network.receive(who, which)
  @replicas[who].merge(@snapshots[which])
  spec merged = side_of(@replicas[who], @network.participants[who])
  proof merging_holds_just(merged, ours, theirs, @edits)
}

// Delivers an update in place of a snapshot, made by that snapshot's maker since any version at
// all. If it's refused, nothing has happened.
pub fn Fleet.receive_update(
  edit self,
  who: Size,
  which: Size,
  maker: Replica<Int>,
  since: Version,
) {
  require who < @replicas.size, which < @snapshots.size
  proved require identical(maker.snapshot(), @snapshots[which])

  claim never (fails VersionAhead)
  claim never (fails Diverged)
  claim if since.is_within(old @replicas[who].version()) { succeeds }

  spec ours = @replica_side(who)
  spec theirs = @snapshot_side(which)
  proof versions_tell_what_was_heard(self)
  proof old_news_removes_nothing(ours, theirs, @edits)
  var network = copy @network, receiver = copy @replicas[who]
  network.receive(who, which)
  merge_update_from(edit receiver, maker, since)
  proof merging_holds_just(side_of(receiver, network.participants[who]), ours, theirs, @edits)
  @network = network
  @replicas[who] = receiver
}

// A replica can always retire into any other.
pub fn Fleet.retire(edit self, who: Size, heir: Size) {
  require who < @replicas.size, heir < @replicas.size, who != heir

  claim succeeds

  spec ours = @replica_side(heir)
  spec theirs = @replica_side(who)
  proof versions_tell_what_was_heard(self)
  proof old_news_removes_nothing(ours, theirs, @edits)
  @network.retire(who, heir)
  var joined = copy @replicas[heir]
  joined.join(@replicas[who])

  // If the heir was the network's last participant, it has moved into the gap.
  spec heir_at = if heir == @network.participants.size { who } else { heir }
  proof merging_holds_just(side_of(joined, @network.participants[heir_at]), ours, theirs, @edits)
  @replicas[heir] = joined
  _ = @replicas.swap_remove(who)
}

// Makes any of the four kinds of change, none of which is ever refused.
pub fn Fleet.change(edit self, who: Size, key: Text, value: Int?, names: List<Version>?) {
  require who < @replicas.size

  claim succeeds

  var network = copy @network, maker = copy @replicas[who]
  network.change(who)
  before = maker.snapshot()
  match (value, names) {
    (some(written), none) => maker.write(key, written)
    (some(written), some(named)) => maker.write_over(key, written, named)
    (none, none) => maker.delete(key)
    (none, some(named)) => maker.delete_only(key, named)
  }

  if maker.version() != before.version() {
    made = Edit { key, value, names, before, version: maker.version() }
    proof versions_tell_what_was_heard(self)
    spec after = side_of(maker, network.participants[who])
    proof changing_holds_just(after, @replica_side(who), @edits, made)
    prove every each in @network.participants { not each.heard.has(@edits.size) }
    prove every each in @network.messages { not each.heard.has(@edits.size) }
    proof unheard_edit_changes_nothing(@edits, made)
    @network = network
    @edits.push(made)
  }

  @replicas[who] = maker
}

pub fn equal_versions_read_alike(fleet: Fleet, one: Size, other: Size, key: Text) -> Bool {
  require one < fleet.replicas.size, other < fleet.replicas.size
  require fleet.replicas[one].version() == fleet.replicas[other].version()

  claim result

  (a, b) = (fleet.replicas[one], fleet.replicas[other])
  values = (a.get(key), b.get(key))
  keys = (a.keys(), b.keys())
  conflicts = (a.conflicts(), b.conflicts())
  proof {
    versions_tell_what_was_heard(fleet)
    equal_versions_hold_alike(fleet.replica_side(one), fleet.replica_side(other), fleet.edits)
    readings_agree(values.0, values.1, a.contents(), b.contents(), key)
    listings_agree(keys.0, keys.1)
    listings_agree(conflicts.0, conflicts.1)
  }

  values.0 == values.1 and keys.0 == keys.1 and conflicts.0 == conflicts.1
}

// Once a device has heard of a write, it reads that value, unless someone who had the value then
// changed its key. So nothing is thrown away unseen.
pub proof fn no_write_is_lost_unseen(fleet: Fleet, who: Size, which: Size) {
  require who < fleet.replicas.size, which < fleet.edits.size

  spec write = fleet.edits[which]

  claim if write.value is some(value) and write.version.is_within(fleet.replicas[who].version()) {
    (any each in fleet.replicas[who].get(write.key) {
      each.value == value and each.version == write.version
    })
      or any later in fleet.edits {
        later.key == write.key
          and value_at(later.before.contents(), write.key, write.version) is not none
      }
  }

  // The comparison in the claim means that the device has heard of the write.
  versions_tell_what_was_heard(fleet)
  spec side = fleet.replica_side(who)
  if side.heard.has(which) { write_is_held(side, fleet.edits, which) }
}

// No late snapshot or update brings a value back to a device that has heard of its removal.
pub proof fn no_removal_is_undone(fleet: Fleet, who: Size, which: Size) {
  require who < fleet.replicas.size, which < fleet.edits.size

  spec change = fleet.edits[which]

  claim if change.version.is_within(fleet.replicas[who].version()) {
    every each in fleet.replicas[who].get(change.key) {
      not change.removed(change.key, each.version)
    }
  }

  versions_tell_what_was_heard(fleet)
  spec side = fleet.replica_side(who)
  if side.heard.has(which) { removed_are_gone(side, fleet.edits, which) }
}
