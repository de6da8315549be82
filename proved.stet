// Laws about several calls. This file has those about stamps, and its parts have those about saving
// and about replicas. It has no "pub module" line, so the package's users can't import it.

part proved/saving, proved/replica_calls, proved/fleet, proved/fleet_lemmas

import bytes { Bytes }
import json { Json }
import ./itc {
  Diverged, MissingValues, Order, Replica, Snapshot, Stamp, Update, Version, VersionAhead,
}
import ./line { Point }
import ./records { Records, Versioned, is_diverged, is_merge, is_reading, value_at }
import ./replica as replicas {
  SavedReplica, SavedSnapshot, SavedUpdate, after_event, after_fork, after_joining, after_observing,
  is_change,
}

// Joining a fork restores the original exactly, whichever of the two retires.
pub fn join_undoes_fork(original: Stamp) -> Bool {
  claim succeeds and result

  var parent = copy original
  child = parent.fork() catch _ { return parent == original }
  var parent_stays = copy parent, child_stays = copy child
  parent_stays.join(child)
  child_stays.join(parent)
  proof itc.has_one_form(parent_stays, original)
  proof itc.has_one_form(child_stays, original)
  parent_stays == original and child_stays == original
}

pub fn event_is_later(earlier: Stamp) -> Bool {
  claim if succeeds { result }

  var later = copy earlier
  later.event()
  later.compare(earlier) == :after and earlier.compare(later) == :before
}

// Changes on both sides of a fork are a conflict, and neither passes for the newer one.
pub fn separate_events_are_concurrent(original: Stamp) -> Bool {
  claim if succeeds { result }

  var parent = copy original
  var child = parent.fork()
  parent.event()
  child.event()
  parent.compare(child) == :concurrent
}

// A recovered stamp no longer refuses the version, and its next change isn't taken for old news.
pub fn recovery_carries_on(old_copy: Stamp, newest: Version) -> Bool {
  claim succeeds and result

  var stamp = copy old_copy
  stamp.recover_from(newest)
  stamp.observe(newest)
  stamp.event() catch _ { return true }
  stamp.version().compare(newest) == :after
}

pub type Call =
  | seed
  | fork
  | event
  | join(Stamp)
  | observe(Version)
  | recover_from(Version)
  | compare(Stamp)
  | compare_versions(Version)
  | equals(Stamp)
  | hash
  | write
  | read(Text)
  | parse_stamp(Text)
  | parse_version(Text)

// Other claims are only about calls that end. This says that they all do, for any arguments, so
// nothing can be refused by a panic instead of a failure. That rules out recursion, and
// comparing or hashing a recursive type, since either could run out of stack.
pub fn every_call_ends(edit stamp: Stamp, call: Call) {
  claim never panics
  claim terminates

  match call {
    :seed => stamp = Stamp.seed()
    :fork => _ = stamp.fork()
    :event => stamp.event()
    :join(other) => stamp.join(other)
    :observe(version) => stamp.observe(version)
    :recover_from(version) => stamp.recover_from(version)
    :compare(other) => _ = stamp.compare(other)
    :compare_versions(other) => _ = stamp.version().compare(other)
    :equals(other) => _ = (stamp == other, stamp.version() == other.version())
    :hash => _ = (Set.of([stamp]), Set.of([stamp.version()]))
    :write => _ = (stamp.text(), stamp.version().text())
    :read(text) => _ = (Stamp.read(text), Version.read(text))
    :parse_stamp(text) => _ = Stamp.parse(text)
    :parse_version(text) => _ = Version.parse(text)
  }
}

// One event, as its maker's version just before it and just after.
type Change { before: Version, after: Version }
  claim is_within(@before, @after)
  claim any point: Point { @raised(point) }

spec fn Change.raised(self, point: Point) -> Bool {
  @after.count_at(point) > @before.count_at(point)
}

// `heard` is the definition of causality: the events that have reached a participant, each named by
// its position in the network's `changes`. The stamps never see it.
type Participant { stamp: Stamp, heard: Set<Int> }
type Message { version: Version, heard: Set<Int> }

// Every stamp that's in use, and every version that was ever given out. Its methods are all that
// participants can do if they start from one seed and never reuse a stamp.
pub type Network { participants: List<Participant>, messages: List<Message>, changes: List<Change> }
  claim every i, a in @participants {
    every j, b in @participants { i == j or are_apart(a.stamp, b.stamp) }
  }
  claim own_the_line(@participants)
  claim every owner in @participants {
    every other in @participants { leads(owner.stamp, other.stamp.version()) }
  }
  claim every owner in @participants {
    every message in @messages { leads(owner.stamp, message.version) }
  }
  claim every each in @participants { stands_for(each.stamp.version(), each.heard, @changes) }
  claim every each in @messages { stands_for(each.version, each.heard, @changes) }
  claim every owner in @participants {
    every id, change in @changes { owner.heard.has(id) or is_elsewhere(change, owner.stamp) }
  }
  claim every change in @changes { is_at_most(change.after, @changes.size) }

spec fn are_apart(a: Stamp, b: Stamp) -> Bool {
  every point: Point { not (a.owns(point) and b.owns(point)) }
}

spec fn own_the_line(participants: [Participant]) -> Bool {
  opaque

  every point: Point {
    any owner in participants { owner.stamp.owns(point) }
  }
}

// Whether the stamp knows at least as much about its own portion as the version does.
spec fn leads(owner: Stamp, version: Version) -> Bool {
  every point: Point {
    if owner.owns(point) { owner.count_at(point) >= version.count_at(point) }
  }
}

spec fn is_within(a: Version, b: Version) -> Bool {
  every point: Point { a.count_at(point) <= b.count_at(point) }
}

spec fn is_at_most(version: Version, limit: Int) -> Bool {
  every point: Point { version.count_at(point) <= limit }
}

// Whether the change raised nothing that the stamp owns, so no event of the stamp's can mimic it.
spec fn is_elsewhere(change: Change, stamp: Stamp) -> Bool {
  every point: Point { not (change.raised(point) and stamp.owns(point)) }
}

// Whether the version has all of each change that was heard of, and no trace of any other.
spec fn shows_just(version: Version, heard: Set<Int>, changes: [Change]) -> Bool {
  every id, change in changes {
    if heard.has(id) { is_within(change.after, version) } else { has_no_trace(version, change) }
  }
}

spec fn has_no_trace(version: Version, change: Change) -> Bool {
  every point: Point {
    if change.raised(point) { version.count_at(point) <= change.before.count_at(point) }
  }
}

// Whether each of the version's counts comes from a change that was heard of.
spec fn is_explained(version: Version, heard: Set<Int>, changes: [Change]) -> Bool {
  every point: Point {
    version.count_at(point) == 0 or any id, change in changes {
      heard.has(id) and change.after.count_at(point) == version.count_at(point)
    }
  }
}

// Whether the version's counts are those of exactly the events in `heard`.
spec fn stands_for(version: Version, heard: Set<Int>, changes: [Change]) -> Bool {
  (every id in heard { 0 <= id < changes.size })
    and shows_just(version, heard, changes)
    and is_explained(version, heard, changes)
}

pub fn Network.new() -> Network {
  Network {
    participants: [Participant { stamp: Stamp.seed(), heard: Set() }],
    messages: [],
    changes: [],
  }
}

pub fn Network.fork(edit self, who: Size) {
  require who < @participants.size

  claim if succeeds {
    @participants.size == old @participants.size + 1
      and after_fork((old @participants)[who].stamp)
        == (@participants[who].stamp, @participants[@participants.size - 1].stamp)
  }

  stamp = @participants[who].stamp.fork()
  @participants.push(Participant { stamp, heard: @participants[who].heard })
}

pub fn Network.send(edit self, who: Size) {
  require who < @participants.size

  sender = @participants[who]
  @messages.push(Message { version: sender.stamp.version(), heard: sender.heard })
}

// No version is ever refused, however late or repeated it is.
pub fn Network.receive(edit self, who: Size, which: Size) {
  require who < @participants.size, which < @messages.size

  claim succeeds

  edit receiver = @participants[who]
  receiver.stamp.observe(@messages[which].version)
  receiver.heard.add_all(@messages[which].heard)
}

// A participant can always retire into any other.
pub fn Network.retire(edit self, who: Size, heir: Size) {
  require who < @participants.size, heir < @participants.size, who != heir

  claim succeeds and @participants.size == old @participants.size - 1

  retired = @participants[who]
  var joined = copy @participants[heir]
  joined.stamp.join(retired.stamp)
  joined.heard.add_all(retired.heard)

  // These keep the search short.
  prove stands_for(joined.stamp.version(), joined.heard, @changes)
  prove every id, change in @changes { joined.heard.has(id) or is_elsewhere(change, joined.stamp) }
  spec heirs_stamp = joined.stamp
  @participants[heir] = joined
  _ = @participants.swap_remove(who)

  // Each point still has an owner, but the last participant has moved into the gap.
  prove @participants[if heir == @participants.size { who } else { heir }].stamp == heirs_stamp
  prove every i in 0..@participants.size + 1 {
    if i != who and i != heir {
      @participants[if i == @participants.size { who } else { i }].stamp
        == (old @participants)[i].stamp
    }
  }

  prove own_the_line(@participants)
}

// A new change is never refused, nor taken for one that someone has already seen, and so thrown
// away.
pub fn Network.change(edit self, who: Size) {
  require who < @participants.size

  claim succeeds
  claim every other in old @participants {
    @participants[who].stamp.compare(other.stamp) is :after | :concurrent
  }

  claim every message in @messages {
    @participants[who].stamp.version().compare(message.version) is :after | :concurrent
  }

  edit maker = @participants[who]
  before = maker.stamp.version()
  proof itc.owns_a_point(maker.stamp)
  maker.stamp.event()
  maker.heard.add(@changes.size)
  @changes.push(Change { before, after: maker.stamp.version() })
}

spec fn causal_order(ours: Set<Int>, theirs: Set<Int>) -> Order {
  match (theirs.has_all(ours), ours.has_all(theirs)) {
    (true, true) => :equal
    (true, false) => :before
    (false, true) => :after
    (false, false) => :concurrent
  }
}

// However the network got here, a comparison gives the answer that the sets of events would.
pub proof fn stamps_follow_causality(network: Network) {
  claim every a in network.participants {
    every b in network.participants { a.stamp.compare(b.stamp) == causal_order(a.heard, b.heard) }
  }
}

pub proof fn versions_follow_causality(network: Network) {
  claim every a in network.messages {
    every b in network.messages {
      a.version.compare(b.version) == causal_order(a.heard, b.heard)
    }
  }
}

// A device that throws away a message for being old news never loses an event by that.
pub proof fn old_news_was_heard(network: Network) {
  claim every device in network.participants {
    every message in network.messages {
      if message.version.compare(device.stamp.version()) is :before | :equal {
        every id in message.heard { device.heard.has(id) }
      }
    }
  }
}

// Once all the others have retired, the last stamp is the seed's size again after one event.
pub fn last_stamp_shrinks(network: Network) -> Stamp {
  require network.participants.size == 1

  claim if succeeds { result.is_smallest() }

  var last = copy network.participants[0].stamp
  last.event()
  last
}
