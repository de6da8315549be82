// The steps that prove fleet.stet. Nothing here is a promise of its own.

part of proved

proof fn equal_versions_hold_alike(
  a: Replica<Int>,
  a_heard: Set<Int>,
  b: Replica<Int>,
  b_heard: Set<Int>,
  edits: [Edit],
) {
  require holds_just(a.contents(), a_heard, edits), tells(a.version(), a_heard, edits)
  require holds_just(b.contents(), b_heard, edits), tells(a.version(), b_heard, edits)

  claim every key: Text {
    every version: Version {
      value_at(a.contents(), key, version) == value_at(b.contents(), key, version)
    }
  } by {
    prove if value_at(a.contents(), key, version) is some(value) {
      is_live(a_heard, edits, key, version, value) and is_live(b_heard, edits, key, version, value)
    }

    prove if value_at(b.contents(), key, version) is some(value) {
      is_live(b_heard, edits, key, version, value) and is_live(a_heard, edits, key, version, value)
    }
  }
}

proof fn readings_agree(
  a: [Versioned<Int>],
  b: [Versioned<Int>],
  ours: Records<Int>,
  theirs: Records<Int>,
  key: Text,
) {
  require is_reading(a, ours, key), is_reading(b, theirs, key)
  require every version: Version {
    value_at(ours, key, version) == value_at(theirs, key, version)
  }

  claim a == b

  same_members_sorted(a, b, (x, y) => x.version.printed() < y.version.printed())
}

proof fn listings_agree(a: [Text], b: [Text]) {
  require a.strictly_sorted((x, y) => x < y), b.strictly_sorted((x, y) => x < y)
  require every key: Text { a.has(key) == b.has(key) }

  claim a == b
}

// Applies `holds_just` to the value of one write.
proof fn write_is_held(replica: Replica<Int>, heard: Set<Int>, edits: [Edit], which: Size) {
  require which < edits.size, heard.has(which), holds_just(replica.contents(), heard, edits)

  spec write = edits[which]

  claim if write.value is some(value)
      and not heard_removal(heard, edits, write.key, write.version) {
    value_at(replica.contents(), write.key, write.version) == value
  }

  prove if write.value is some(value) { heard_write(heard, edits, write.key, write.version, value) }
}

// Applies it to the values that one change removed.
proof fn removed_are_gone(replica: Replica<Int>, heard: Set<Int>, edits: [Edit], which: Size) {
  require which < edits.size, heard.has(which), holds_just(replica.contents(), heard, edits)

  spec change = edits[which]

  claim every version: Version {
    if change.removed(change.key, version) {
      value_at(replica.contents(), change.key, version) is none
    }
  } by {
    prove if value_at(replica.contents(), change.key, version) is some(value) {
      is_live(heard, edits, change.key, version, value)
    }
  }
}

// Whether the changes that were heard of are just those within the version.
spec fn tells(version: Version, heard: Set<Int>, edits: [Edit]) -> Bool {
  every id, each in edits { heard.has(id) == each.version.is_within(version) }
}

proof fn versions_tell_what_was_heard(fleet: Fleet) {
  claim every each in fleet.network.participants {
    tells(each.stamp.version(), each.heard, fleet.edits)
  }

  claim every each in fleet.network.messages { tells(each.version, each.heard, fleet.edits) }
}

// Nobody hears of a value's removal without hearing of its write.
proof fn removals_follow_writes(version: Version, heard: Set<Int>, edits: [Edit]) {
  require tells(version, heard, edits)

  claim every key: Text {
    every written: Version {
      if heard_removal(heard, edits, key, written) { written.is_within(version) }
    }
  }
}

// If they had heard of a value's removal, then so would we have.
proof fn old_news_removes_nothing(
  ours: Records<Int>,
  our_version: Version,
  we_heard: Set<Int>,
  theirs: Records<Int>,
  their_version: Version,
  they_heard: Set<Int>,
  edits: [Edit],
) {
  require holds_just(ours, we_heard, edits), tells(our_version, we_heard, edits)
  require holds_just(theirs, they_heard, edits), tells(their_version, they_heard, edits)

  claim not is_diverged(ours, our_version, theirs, their_version)

  if not their_version.is_within(our_version) { return }
  prove every key: Text {
    every version: Version {
      if value_at(ours, key, version) is some(value) and version.is_within(their_version) {
        value_at(theirs, key, version) == value
      }
    }
  } by {
    prove if value_at(ours, key, version) is some(value) and version.is_within(their_version) {
      is_live(we_heard, edits, key, version, value)
        and is_live(they_heard, edits, key, version, value)
    }
  }
}

proof fn snapshots_never_diverge(fleet: Fleet, who: Size, which: Size) {
  require who < fleet.replicas.size, which < fleet.snapshots.size

  spec ours = fleet.replicas[who]
  spec theirs = fleet.snapshots[which]

  claim not is_diverged(ours.contents(), ours.version(), theirs.contents(), theirs.version())

  versions_tell_what_was_heard(fleet)
  old_news_removes_nothing(
    ours.contents(),
    ours.version(),
    fleet.network.participants[who].heard,
    theirs.contents(),
    theirs.version(),
    fleet.network.messages[which].heard,
    fleet.edits,
  )
}

proof fn merging_holds_just(
  merged: Records<Int>,
  heard: Set<Int>,
  ours: Records<Int>,
  our_version: Version,
  we_heard: Set<Int>,
  theirs: Records<Int>,
  their_version: Version,
  they_heard: Set<Int>,
  edits: [Edit],
) {
  require holds_just(ours, we_heard, edits), tells(our_version, we_heard, edits)
  require holds_just(theirs, they_heard, edits), tells(their_version, they_heard, edits)
  require is_merge(merged, ours, our_version, theirs, their_version)
  require every id: Int { heard.has(id) == (we_heard.has(id) or they_heard.has(id)) }

  claim holds_just(merged, heard, edits)

  removals_follow_writes(our_version, we_heard, edits)
  removals_follow_writes(their_version, they_heard, edits)
  prove every key: Text {
    every version: Version {
      every value: Int {
        (value_at(merged, key, version) == value) == is_live(heard, edits, key, version, value)
      }
    }
  } by {
    prove (value_at(ours, key, version) == value) == is_live(we_heard, edits, key, version, value)
    prove if value_at(theirs, key, version) is some(other) {
      is_live(they_heard, edits, key, version, other)
    }
  }
}

proof fn changing_holds_just(
  after: Records<Int>,
  heard: Set<Int>,
  had_heard: Set<Int>,
  edits: [Edit],
  made: Edit,
) {
  require holds_just(made.before.contents(), had_heard, edits),
    tells(made.before.version(), had_heard, edits)
  require not made.version.is_within(made.before.version())
  require is_change(after, made.before.contents(), made.key, made.names, made.version, made.value)
  require every id: Int { heard.has(id) == (had_heard.has(id) or id == edits.size) }

  claim holds_just(after, heard, edits + [made])

  removals_follow_writes(made.before.version(), had_heard, edits)
}

proof fn unheard_edit_changes_nothing(edits: [Edit], made: Edit) {
  claim every contents: Records<Int> {
    every heard: Set<Int> {
      if holds_just(contents, heard, edits) and not heard.has(edits.size) {
        holds_just(contents, heard, edits + [made])
      }
    }
  }
}
