// What's promised of calls on any one replica, even one that's an old copy or was sent something
// false.

part of proved

data SavedRecords is Json, Bytes {
  replica: Replica<Int>,
  snapshot: Snapshot<Int>,
  update: Update<Int>,
}

pub type ReplicaCall =
  | seed
  | fork
  | read(Text)
  | write(Text, Int)
  | write_over(Text, Int, List<Version>)
  | delete(Text)
  | delete_only(Text, List<Version>)
  | merge(Snapshot<Int>)
  | update_since(Version)
  | merge_update(Update<Int>)
  | join(Replica<Int>)
  | equals(Replica<Int>)
  | encode(Update<Int>)
  | decode_json(Text)
  | decode_bytes(List<u8>)

fn make_call(edit replica: Replica<Int>, call: ReplicaCall) {
  match call {
    :seed => replica = Replica.seed()
    :fork => _ = replica.fork()
    :read(key) => _ = (replica.get(key), replica.keys(), replica.conflicts(), replica.version())
    :write(key, value) => replica.write(key, value)
    :write_over(key, value, versions) => replica.write_over(key, value, versions)
    :delete(key) => replica.delete(key)
    :delete_only(key, versions) => replica.delete_only(key, versions)
    :merge(snapshot) => replica.merge(snapshot)
    :update_since(version) => {
      update = replica.update_since(version)
      _ = (update.version(), update == replica.update_since(replica.version()))
    }
    :merge_update(update) => replica.merge_update(update)
    :join(other) => replica.join(other)
    :equals(other) => _ = (replica == other, replica.snapshot() == other.snapshot())
    :encode(update) => {
      saved = SavedRecords { replica, snapshot: replica.snapshot(), update }
      _ = (json.encode(saved), bytes.encode(saved))
    }
    :decode_json(text) => _ = json.try_decode<SavedRecords>(text)
    :decode_bytes(packed) => _ = bytes.try_decode<SavedRecords>(packed)
  }
}

// This is `every_call_ends` for replicas, including those that were read from outside.
pub fn every_replica_call_ends(edit replica: Replica<Int>, call: ReplicaCall) {
  claim never panics
  claim terminates

  make_call(edit replica, call)
}

// A value only goes when its replica makes a change or hears of a new one. This holds whatever the
// call is given, even something false, or from an old copy or another seed.
pub fn only_news_removes_values(edit replica: Replica<Int>, call: ReplicaCall) {
  spec before = old replica

  proved require replica.is_valid() and call is not :seed

  claim if replica.version().is_within(before.version()) {
    every key: Text {
      every version: Version {
        if value_at(before.contents(), key, version) is some(value) {
          value_at(replica.contents(), key, version) == value
        }
      }
    }
  }

  make_call(edit replica, call)
}

// An update does what the whole snapshot would have, unless it lacks one of the values that the
// snapshot would have brought. This holds even of old copies, and of replicas from different seeds.
pub fn merge_update_from(edit receiver: Replica<Int>, maker: Replica<Int>, since: Version) {
  spec before = old receiver
  spec observed = after_observing(before.clock(), maker.version())

  claim (fails VersionAhead) == (observed is none)
  claim (fails MissingValues)
    == (observed is not none and any key: Text {
      any version: Version {
        value_at(maker.contents(), key, version) is not none
          and version.is_within(since)
          and not version.is_within(before.version())
      }
    })

  claim if fails { identical(receiver, before) }
  claim if before.is_valid() and maker.is_valid() { receiver.is_valid() }

  // These are what `merge` claims of the maker's snapshot.
  claim if maker.is_valid() {
    (fails Diverged)
      == (observed is not none
        and is_diverged(before.contents(), before.version(), maker.contents(), maker.version()))
  }

  claim if succeeds {
    observed == receiver.clock()
      and is_merge(
        receiver.contents(),
        before.contents(),
        before.version(),
        maker.contents(),
        maker.version(),
      )
  }

  receiver.merge_update(maker.update_since(since))
}

// Returns a replica that has merged the update once, and one that has merged it twice.
pub fn twice_is_once(replica: Replica<Int>, update: Update<Int>) -> (Replica<Int>, Replica<Int>)? {
  proved require update.is_valid()

  claim succeeds
    and if result is some((once, twice)) {
      once.clock() == twice.clock() and every key: Text {
        every version: Version {
          value_at(once.contents(), key, version) == value_at(twice.contents(), key, version)
        }
      }
    }

  var once = copy replica
  once.merge_update(update) catch _ { return none }
  var twice = copy once
  twice.merge_update(update)
  proof itc.has_one_form(once.clock(), twice.clock())
  (once, twice)
}
