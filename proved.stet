// Laws about several calls. This file has no "pub module" line, so the package's users can't import
// it.

import ./itc { Stamp, Version }
import ./line { Point }

// Joining a fork restores the original exactly, whichever of the two retires.
pub fn join_undoes_fork(original: Stamp) -> Bool {
  claim succeeds and result

  var parent = copy original
  child = parent.fork() catch _ { return parent == original }
  var parent_stays = copy parent, child_stays = copy child
  parent_stays.join(child)
  child_stays.join(parent)
  proof itc.has_one_form(parent_stays, original)
  proof itc.has_one_form(child_stays, original)
  parent_stays == original and child_stays == original
}

pub fn event_is_later(earlier: Stamp) -> Bool {
  claim if succeeds { result }

  var later = copy earlier
  later.event()
  later.compare(earlier) == :after and earlier.compare(later) == :before
}

// Changes on both sides of a fork are a conflict, and neither passes for the newer one.
pub fn separate_events_are_concurrent(original: Stamp) -> Bool {
  claim if succeeds { result }

  var parent = copy original
  var child = parent.fork()
  parent.event()
  child.event()
  parent.compare(child) == :concurrent
}

// Every stamp that's in use, and every version that was ever given out. Its methods are all that
// participants can do if they start from one seed and never reuse a stamp.
pub type Network { stamps: List<Stamp>, versions: List<Version> }
  claim every i, a in @stamps {
    every j, b in @stamps { i == j or are_apart(a, b) }
  }
  claim every owner in @stamps {
    every other in @stamps { leads(owner, other.version()) }
  }
  claim every owner in @stamps {
    every version in @versions { leads(owner, version) }
  }

spec fn are_apart(a: Stamp, b: Stamp) -> Bool {
  every point: Point { not (a.owns(point) and b.owns(point)) }
}

// Whether the stamp knows at least as much about its own portion as the version does.
spec fn leads(owner: Stamp, version: Version) -> Bool {
  every point: Point {
    if owner.owns(point) { owner.count_at(point) >= version.count_at(point) }
  }
}

pub fn Network.new() -> Network { Network { stamps: [Stamp.seed()], versions: [] } }

pub fn Network.fork(edit self, who: Size) {
  require who < @stamps.size

  child = @stamps[who].fork()
  @stamps.push(child)
}

pub fn Network.send(edit self, who: Size) {
  require who < @stamps.size

  @versions.push(@stamps[who].version())
}

pub fn Network.receive(edit self, who: Size, which: Size) {
  require who < @stamps.size, which < @versions.size

  @stamps[who].observe(@versions[which])
}

// A participant can always retire into any other.
pub fn Network.retire(edit self, who: Size, heir: Size) {
  require who < @stamps.size, heir < @stamps.size, who != heir

  claim succeeds

  @stamps[heir].join(@stamps[who])
  _ = @stamps.swap_remove(who)
}

// A new change is never taken for one that someone has already seen, and so thrown away.
pub fn Network.change(edit self, who: Size) {
  require who < @stamps.size

  claim if succeeds {
    every other in old @stamps { @stamps[who].compare(other) is :after | :concurrent }
  }

  claim if succeeds {
    every version in @versions {
      @stamps[who].version().compare(version) is :after | :concurrent
    }
  }

  @stamps[who].event()
}
