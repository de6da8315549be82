// The steps that prove fleet.stet. Nothing here is a promise of its own.

part of proved

// A replica or a snapshot, together with the changes that the network says it has heard of.
spec data Side { contents: Records<Int>, version: Version, heard: Set<Int> }

spec fn side_of(replica: Replica<Int>, participant: Participant) -> Side {
  Side { contents: replica.contents(), version: replica.version(), heard: participant.heard }
}

spec fn Fleet.replica_side(self, who: Size) -> Side {
  require who < @replicas.size

  side_of(@replicas[who], @network.participants[who])
}

spec fn Fleet.snapshot_side(self, which: Size) -> Side {
  require which < @snapshots.size

  sent = @snapshots[which]
  Side { contents: sent.contents(), version: sent.version(), heard: @network.messages[which].heard }
}

// Whether both its values and its version are those of the changes that it has heard of.
spec fn Side.follows(self, edits: [Edit]) -> Bool {
  holds_just(@contents, @heard, edits) and tells(@version, @heard, edits)
}

// Whether the changes that were heard of are just those within the version.
spec fn tells(version: Version, heard: Set<Int>, edits: [Edit]) -> Bool {
  every id, each in edits { heard.has(id) == each.version.is_within(version) }
}

proof fn versions_tell_what_was_heard(fleet: Fleet) {
  claim every each in fleet.network.participants {
    tells(each.stamp.version(), each.heard, fleet.edits)
  }

  claim every each in fleet.network.messages { tells(each.version, each.heard, fleet.edits) }
}

proof fn equal_versions_hold_alike(a: Side, b: Side, edits: [Edit]) {
  require a.follows(edits), b.follows(edits), a.version == b.version

  claim every key: Text {
    every version: Version {
      value_at(a.contents, key, version) == value_at(b.contents, key, version)
    }
  } by {
    prove if value_at(a.contents, key, version) is some(value) {
      is_live(a.heard, edits, key, version, value) and is_live(b.heard, edits, key, version, value)
    }

    prove if value_at(b.contents, key, version) is some(value) {
      is_live(b.heard, edits, key, version, value) and is_live(a.heard, edits, key, version, value)
    }
  }
}

proof fn readings_agree(
  a: [Versioned<Int>],
  b: [Versioned<Int>],
  ours: Records<Int>,
  theirs: Records<Int>,
  key: Text,
) {
  require is_reading(a, ours, key), is_reading(b, theirs, key)
  require every version: Version {
    value_at(ours, key, version) == value_at(theirs, key, version)
  }

  claim a == b

  same_members_sorted(a, b, (x, y) => x.version.printed() < y.version.printed())
}

proof fn listings_agree(a: [Text], b: [Text]) {
  require a.strictly_sorted((x, y) => x < y), b.strictly_sorted((x, y) => x < y)
  require every key: Text { a.has(key) == b.has(key) }

  claim a == b
}

// Applies `holds_just` to the value of one write.
proof fn write_is_held(side: Side, edits: [Edit], which: Size) {
  require which < edits.size, side.heard.has(which), holds_just(side.contents, side.heard, edits)

  spec write = edits[which]

  claim if write.value is some(value)
      and not heard_removal(side.heard, edits, write.key, write.version) {
    value_at(side.contents, write.key, write.version) == value
  }

  prove if write.value is some(value) {
    heard_write(side.heard, edits, write.key, write.version, value)
  }
}

// Applies it to the values that one change removed.
proof fn removed_are_gone(side: Side, edits: [Edit], which: Size) {
  require which < edits.size, side.heard.has(which), holds_just(side.contents, side.heard, edits)

  spec change = edits[which]

  claim every version: Version {
    if change.removed(change.key, version) { value_at(side.contents, change.key, version) is none }
  } by {
    prove if value_at(side.contents, change.key, version) is some(value) {
      is_live(side.heard, edits, change.key, version, value)
    }
  }
}

// Nobody hears of a value's removal without hearing of its write.
proof fn removals_follow_writes(side: Side, edits: [Edit]) {
  require tells(side.version, side.heard, edits)

  claim every key: Text {
    every written: Version {
      if heard_removal(side.heard, edits, key, written) { written.is_within(side.version) }
    }
  }
}

// If they had heard of a value's removal, then so would we have.
proof fn old_news_removes_nothing(ours: Side, theirs: Side, edits: [Edit]) {
  require ours.follows(edits), theirs.follows(edits)

  claim not is_diverged(ours.contents, ours.version, theirs.contents, theirs.version)

  if not theirs.version.is_within(ours.version) { return }
  prove every key: Text {
    every version: Version {
      if value_at(ours.contents, key, version) is some(value)
          and version.is_within(theirs.version) {
        value_at(theirs.contents, key, version) == value
      }
    }
  } by {
    prove if value_at(ours.contents, key, version) is some(value)
        and version.is_within(theirs.version) {
      is_live(ours.heard, edits, key, version, value)
        and is_live(theirs.heard, edits, key, version, value)
    }
  }
}

proof fn merging_holds_just(merged: Side, ours: Side, theirs: Side, edits: [Edit]) {
  require ours.follows(edits), theirs.follows(edits)
  require is_merge(merged.contents, ours.contents, ours.version, theirs.contents, theirs.version)
  require every id: Int {
    merged.heard.has(id) == (ours.heard.has(id) or theirs.heard.has(id))
  }

  claim holds_just(merged.contents, merged.heard, edits)

  removals_follow_writes(ours, edits)
  removals_follow_writes(theirs, edits)
  prove every key: Text {
    every version: Version {
      every value: Int {
        (value_at(merged.contents, key, version) == value)
          == is_live(merged.heard, edits, key, version, value)
      }
    }
  } by {
    // What each side holds says what it has heard of this write, and of its removal.
    prove (value_at(ours.contents, key, version) == value)
      == is_live(ours.heard, edits, key, version, value)
    prove if value_at(theirs.contents, key, version) is some(other) {
      is_live(theirs.heard, edits, key, version, other)
    }
  }
}

proof fn changing_holds_just(after: Side, before: Side, edits: [Edit], made: Edit) {
  require identical(before.contents, made.before.contents()),
    before.version == made.before.version()
  require before.follows(edits), not made.version.is_within(before.version)
  require is_change(after.contents, before.contents, made.key, made.names, made.version, made.value)
  require every id: Int {
    after.heard.has(id) == (before.heard.has(id) or id == edits.size)
  }

  claim holds_just(after.contents, after.heard, edits + [made])

  removals_follow_writes(before, edits)
}

proof fn unheard_edit_changes_nothing(edits: [Edit], made: Edit) {
  claim every contents: Records<Int> {
    every heard: Set<Int> {
      if holds_just(contents, heard, edits) and not heard.has(edits.size) {
        holds_just(contents, heard, edits + [made])
      }
    }
  }
}
