// Laws about replicas. They build on the stamps' `Network`, which says who has heard of what.

part of proved

// A write, or a deletion if it has no value, and what its maker held just before it.
type Edit { key: Text, value: Int?, names: List<Version>?, before: Snapshot<Int>, version: Version }
  claim @before.version().is_within(@version)

spec fn Edit.removed(self, key: Str, version: Version) -> Bool {
  key == @key
    and value_at(@before.contents(), key, version) is not none
    and (@names is not some(names) or names.has(version))
}

// Every replica that's in use, every snapshot that was ever taken, and every change. Each is at the
// same position as its participant, message or change in the network. The methods are all that
// devices can do if they start from one seed and never reuse a replica.
pub type Fleet {
  network: Network,
  replicas: List<Replica<Int>>,
  snapshots: List<Snapshot<Int>>,
  edits: List<Edit>,
}
  claim @replicas.size == @network.participants.size
    and @snapshots.size == @network.messages.size
    and @edits.size == @network.changes.size
  claim every i, each in @replicas { each.clock() == @network.participants[i].stamp }
  claim every i, each in @snapshots { each.version() == @network.messages[i].version }
  claim every i, each in @edits { each.version == @network.changes[i].after }
  claim every i, each in @replicas {
    holds_just(each.contents(), @network.participants[i].heard, @edits)
  }
  claim every i, each in @snapshots {
    holds_just(each.contents(), @network.messages[i].heard, @edits)
  }

// Whether each value is held exactly when its write was heard of, and no change that removed it.
spec fn holds_just(held: Records<Int>, heard: Set<Int>, edits: [Edit]) -> Bool {
  opaque

  every key: Text {
    every version: Version {
      every value: Int {
        (value_at(held, key, version) == value) == is_live(heard, edits, key, version, value)
      }
    }
  }
}

spec fn is_live(heard: Set<Int>, edits: [Edit], key: Str, version: Version, value: Int) -> Bool {
  heard_write(heard, edits, key, version, value) and not heard_removal(heard, edits, key, version)
}

spec fn heard_write(
  heard: Set<Int>,
  edits: [Edit],
  key: Str,
  version: Version,
  value: Int,
) -> Bool {
  opaque

  any id, each in edits {
    heard.has(id) and each.key == key and each.version == version and each.value == value
  }
}

spec fn heard_removal(heard: Set<Int>, edits: [Edit], key: Str, version: Version) -> Bool {
  opaque

  any id, each in edits { heard.has(id) and each.removed(key, version) }
}

pub fn Fleet.new() -> Fleet {
  Fleet { network: Network.new(), replicas: [Replica.seed()], snapshots: [], edits: [] }
}

pub fn Fleet.fork(edit self, who: Size) {
  require who < @replicas.size

  var network = copy @network, parent = copy @replicas[who]
  network.fork(who)
  child = parent.fork()
  @network = network
  @replicas[who] = parent
  @replicas.push(child)
}

pub fn Fleet.send(edit self, who: Size) {
  require who < @replicas.size

  @network.send(who)
  @snapshots.push(@replicas[who].snapshot())
}

// No snapshot is ever refused, however late or repeated it is.
pub fn Fleet.receive(edit self, who: Size, which: Size) {
  require who < @replicas.size, which < @snapshots.size

  claim succeeds

  spec earlier = self
  @network.receive(who, which)
  @replicas[who].merge(@snapshots[which])
  proof versions_tell_what_was_heard(earlier)
  proof merging_holds_just(
    @replicas[who].contents(),
    @network.participants[who].heard,
    earlier.replicas[who].contents(),
    earlier.replicas[who].version(),
    earlier.network.participants[who].heard,
    @snapshots[which].contents(),
    @snapshots[which].version(),
    @network.messages[which].heard,
    @edits,
  )
}

// A replica can always retire into any other.
pub fn Fleet.retire(edit self, who: Size, heir: Size) {
  require who < @replicas.size, heir < @replicas.size, who != heir

  claim succeeds

  spec earlier = self
  @network.retire(who, heir)
  var joined = copy @replicas[heir]
  joined.join(@replicas[who])
  proof versions_tell_what_was_heard(earlier)
  proof merging_holds_just(
    joined.contents(),
    @network.participants[if heir == @network.participants.size { who } else { heir }].heard,
    @replicas[heir].contents(),
    @replicas[heir].version(),
    earlier.network.participants[heir].heard,
    @replicas[who].contents(),
    @replicas[who].version(),
    earlier.network.participants[who].heard,
    @edits,
  )
  @replicas[heir] = joined
  _ = @replicas.swap_remove(who)
}

// Makes any of the four kinds of change, none of which is ever refused.
pub fn Fleet.change(edit self, who: Size, key: Text, value: Int?, names: List<Version>?) {
  require who < @replicas.size

  claim succeeds

  var network = copy @network, maker = copy @replicas[who]
  network.change(who)
  before = maker.snapshot()
  match (value, names) {
    (some(written), none) => maker.write(key, written)
    (some(written), some(named)) => maker.write_over(key, written, named)
    (none, none) => maker.delete(key)
    (none, some(named)) => maker.delete_only(key, named)
  }

  if maker.version() != before.version() {
    made = Edit { key, value, names, before, version: maker.version() }
    proof versions_tell_what_was_heard(self)
    proof changing_holds_just(
      maker.contents(),
      network.participants[who].heard,
      @network.participants[who].heard,
      @edits,
      made,
    )
    prove every each in @network.participants { not each.heard.has(@edits.size) }
    prove every each in @network.messages { not each.heard.has(@edits.size) }
    proof unheard_edit_changes_nothing(@edits, made)
    @network = network
    @edits.push(made)
  }

  @replicas[who] = maker
}

// Whether the changes that were heard of are just those within the version.
spec fn tells(version: Version, heard: Set<Int>, edits: [Edit]) -> Bool {
  every id, each in edits { heard.has(id) == each.version.is_within(version) }
}

proof fn versions_tell_what_was_heard(fleet: Fleet) {
  claim every each in fleet.network.participants {
    tells(each.stamp.version(), each.heard, fleet.edits)
  }

  claim every each in fleet.network.messages { tells(each.version, each.heard, fleet.edits) }
}

// Nobody hears of a value's removal without hearing of its write.
proof fn removals_follow_writes(version: Version, heard: Set<Int>, edits: [Edit]) {
  require tells(version, heard, edits)

  claim every key: Text {
    every written: Version {
      if heard_removal(heard, edits, key, written) { written.is_within(version) }
    }
  }

  prove every each in edits {
    every key: Text {
      every written: Version {
        if each.removed(key, written) { written.is_within(each.version) }
      }
    }
  } by {
    records.within_by_lookup(each.before.contents(), each.before.version())
  }
}

proof fn merging_holds_just(
  merged: Records<Int>,
  heard: Set<Int>,
  ours: Records<Int>,
  our_version: Version,
  we_heard: Set<Int>,
  theirs: Records<Int>,
  their_version: Version,
  they_heard: Set<Int>,
  edits: [Edit],
) {
  require holds_just(ours, we_heard, edits), tells(our_version, we_heard, edits)
  require holds_just(theirs, they_heard, edits), tells(their_version, they_heard, edits)
  require is_merge(merged, ours, our_version, theirs, their_version)
  require every id: Int { heard.has(id) == (we_heard.has(id) or they_heard.has(id)) }

  claim holds_just(merged, heard, edits)

  removals_follow_writes(our_version, we_heard, edits)
  removals_follow_writes(their_version, they_heard, edits)
  prove every key: Text {
    every version: Version {
      every value: Int {
        (value_at(merged, key, version) == value) == is_live(heard, edits, key, version, value)
      }
    }
  } by {
    prove (value_at(ours, key, version) == value) == is_live(we_heard, edits, key, version, value)
    prove (value_at(theirs, key, version) == value)
      == is_live(they_heard, edits, key, version, value)
    prove if value_at(theirs, key, version) is some(other) {
      is_live(they_heard, edits, key, version, other)
    }

    prove heard_removal(heard, edits, key, version)
      == (heard_removal(we_heard, edits, key, version)
        or heard_removal(they_heard, edits, key, version))
    prove heard_write(we_heard, edits, key, version, value)
      == (heard_write(heard, edits, key, version, value) and version.is_within(our_version))
    prove heard_write(they_heard, edits, key, version, value)
      == (heard_write(heard, edits, key, version, value) and version.is_within(their_version))
    prove if heard_write(heard, edits, key, version, value) {
      version.is_within(our_version) or version.is_within(their_version)
    }
  }
}

proof fn changing_holds_just(
  after: Records<Int>,
  heard: Set<Int>,
  had_heard: Set<Int>,
  edits: [Edit],
  made: Edit,
) {
  require holds_just(made.before.contents(), had_heard, edits),
    tells(made.before.version(), had_heard, edits)
  require not made.version.is_within(made.before.version())
  require is_change(after, made.before.contents(), made.key, made.names, made.version, made.value)
  require every id: Int { heard.has(id) == (had_heard.has(id) or id == edits.size) }

  claim holds_just(after, heard, edits + [made])

  removals_follow_writes(made.before.version(), had_heard, edits)
}

proof fn unheard_edit_changes_nothing(edits: [Edit], made: Edit) {
  claim every held: Records<Int> {
    every heard: Set<Int> {
      if holds_just(held, heard, edits) and not heard.has(edits.size) {
        holds_just(held, heard, edits + [made])
      }
    }
  }
}
