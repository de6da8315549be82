// Interval tree clocks tell which changes came first, among participants who come and go without
// any registry of names. To keep a set of records in sync, use a Replica.
//
//     var laptop = Replica<Text>.seed()  // Do this once, for the first device.
//     var phone = laptop.fork()
//     laptop.write("title", "a")
//     phone.write("title", "b")
//     laptop.merge(phone.snapshot())
//     expect laptop.conflicts() == ["title"]
//
// A Stamp is the bare clock. To observe a version is to hear of every change before it, so data
// that's sent a record at a time can be lost (docs/stamps.md).
//
//     var laptop = Stamp.seed()  // Do this once, for the first participant.
//     var phone = laptop.fork()
//     phone.event()
//     expect laptop.compare(phone) == :before
//     laptop.event()
//     expect laptop.compare(phone) == :concurrent
//     laptop.observe(phone.version())  // The phone sends its news.
//     expect laptop.compare(phone) == :after
//     laptop.join(phone)  // The phone retires.
//
// The idea is from "Interval Tree Clocks: A Logical Clock for Dynamic Systems", by Almeida, Baquero
// and Fonte (2008).

pub module

must only panic explicitly

import scan
import ./ceiling { Ceiling }
import ./event
import ./history { History }
import ./line { Point, max_levels }
import ./model/event as events { is_event, is_exhausted }
import ./model/history as histories { Count }
import ./model/portion as portions { is_shared_by, pieces }
import ./model/spelling
import ./model/tree { Tree }
import ./notation
import ./portion { Portion }
import ./records
import ./replica

// One participant's clock: the portion of the line that it owns, and all that it has heard of.
// A copy of a stamp owns the same portion, so only one of the copies may go on being used.
pub type Stamp { portion: Portion, history: History } where portion.value() != false
  // No stamp is too deep to be read back.
  claim @portion.tree().depth() <= max_levels and @history.tree().depth() <= max_levels

pub Stamp is Equal

// What a stamp had heard of at some moment. It owns nothing, so it's safe to copy, to keep with the
// data that it describes, and to send to anyone.
pub type Version { history: History }
  claim @history.tree().depth() <= max_levels

pub Version is Equal

// How the first of two stamps or versions stands to the second.
pub type Order = before | after | equal | concurrent

// Two stamps own some of the same line, so one is a stale copy, or they come from different seeds.
pub data Overlap {}

Overlap is Shown {
  fn text(self) -> Text { "the stamps can't be joined, since their portions overlap" }
}

// A stamp's portion is one piece that has already been halved 50,000 times.
pub data TooSmallToFork {}

TooSmallToFork is Shown {
  fn text(self) -> Text {
    "the stamp's portion can't be halved more than {max_levels} times"
  }
}

// A version has a higher count than a stamp, somewhere in that stamp's own portion.
pub data VersionAhead {}

VersionAhead is Shown {
  fn text(self) -> Text {
    "the stamp is an old copy or the version is false, as it's ahead in the stamp's own portion"
  }
}

pub type CountExhausted = event.CountExhausted
pub type Diverged = records.Diverged
pub type MissingValues = replica.MissingValues
pub type ParseError = scan.ParseError

// One device's copy of a set of records. It has a stamp of its own, and does the syncing.
pub type Replica<V: Owned> = replica.Replica<V>
pub type Snapshot<V: Owned> = replica.Snapshot<V>
pub type Update<V: Owned> = replica.Update<V>
pub type Versioned<V: Owned> = records.Versioned<V>

// Returns the first stamp, which owns the whole line and has heard of nothing. All the stamps that
// will ever be compared have to descend from one seed.
pub fn Stamp.seed() -> Stamp {
  claim every point: Point { result.owns(point) and result.count_at(point) == 0 }

  Stamp { portion: Portion.flat(true), history: History.flat(0) }
}

// Gives part of this stamp's portion to a new stamp, which has heard of the same events.
pub fn Stamp.fork(edit self) -> Stamp fails TooSmallToFork {
  claim fails == (pieces(old @portion.tree()) == 1 and old @portion.tree().depth() == 50_000)
  claim if fails { self == old self }

  // It's only refused if every way of sharing out the portion would make a stamp too deep.
  claim if fails {
    every a: Tree<Bool> {
      every b: Tree<Bool> {
        if is_shared_by(@portion.tree(), a, b) { max(a.depth(), b.depth()) > 50_000 }
      }
    }
  }

  claim if succeeds { @history == old @history and result.history == old @history }
  claim if succeeds {
    every point: Point {
      not (@owns(point) and result.owns(point))
        and (old self).owns(point) == (@owns(point) or result.owns(point))
    }
  }

  (kept, given) = portion.divided(@portion, max_levels) else fail TooSmallToFork {}
  @portion = kept
  Stamp { portion: given, history: @history }
}

// Records a change, which makes this stamp strictly later than it was.
pub fn Stamp.event(edit self) fails CountExhausted {
  claim @portion == old @portion
  claim if fails {
    self == old self and is_exhausted(@portion.tree(), @history.tree())
  }

  claim if succeeds {
    is_event(@portion.tree(), old @history.tree(), @history.tree())
  }

  claim if succeeds {
    any point: Point { @count_at(point) > (old self).count_at(point) }
  }

  // It's only refused if there's no way to make the stamp later.
  claim if fails {
    every other: Tree<Count> { not is_event(@portion.tree(), @history.tree(), other) }
  }

  // Counts aren't used up any faster than events happen.
  claim if succeeds {
    any peak: Point {
      every point: Point { @count_at(point) <= (old self).count_at(peak) + 1 }
    }
  }

  // No event could have left a smaller tree.
  claim if succeeds {
    every other: Tree<Count> {
      if is_event(@portion.tree(), old @history.tree(), other) {
        @history.tree().size() <= other.size()
      }
    }
  }

  claim if succeeds and every point: Point { @owns(point) } { @is_smallest() }

  proof portions.leaves_a_point(@portion.tree())
  @history = event.advanced(@portion, @history)
  proof tree.has_one_tree(old @history.tree(), @history.tree())
}

// Takes over the other stamp's portion, and all that it has heard of. That retires the other stamp,
// which mustn't be used again. If the join is refused, nothing changes.
pub fn Stamp.join(edit self, other: Stamp) fails Overlap {
  claim fails == any point: Point { (old self).owns(point) and other.owns(point) }
  claim if fails { self == old self }
  claim if succeeds {
    every point: Point {
      @owns(point) == ((old self).owns(point) or other.owns(point))
        and @count_at(point) == max((old self).count_at(point), other.count_at(point))
    }
  }

  @portion = portion.united(@portion, other.portion) else fail Overlap {}
  @history = history.merged(@history, other.history)
}

// Says whether this stamp has heard of less than the other (`:before`), more (`:after`), the same,
// or some of each (`:concurrent`). Unlike `==`, this ignores what the stamps own.
pub fn Stamp.compare(self, other: Stamp) -> Order {
  claim (result is :before | :equal)
    == every point: Point { @count_at(point) <= other.count_at(point) }
  claim (result is :after | :equal)
    == every point: Point { @count_at(point) >= other.count_at(point) }

  @version().compare(other.version())
}

// Returns what this stamp has heard of so far. That takes constant time, as they share one tree.
pub fn Stamp.version(self) -> Version {
  claim result.history == @history

  Version { history: @history }
}

// Hears of all that's in the version, as when a message arrives. Its sender keeps its own stamp.
// Only this stamp raises the counts in its portion, so a version with a higher one there is
// refused.
pub fn Stamp.observe(edit self, version: Version) fails VersionAhead {
  claim fails == any point: Point {
    (old self).owns(point) and version.count_at(point) > (old self).count_at(point)
  }

  claim if fails { self == old self }
  claim @portion == old @portion
  claim if succeeds {
    every point: Point {
      @count_at(point) == max((old self).count_at(point), version.count_at(point))
    }
  }

  // No message can pass off a count as one that this stamp gave out.
  claim every point: Point {
    if @owns(point) { @count_at(point) == (old self).count_at(point) }
  }

  if history.is_ahead_of(version.history, @history, @portion) { fail VersionAhead {} }
  @history = history.merged(@history, version.history)
}

// Lets an old copy, such as a restored backup, take the place of its original, by believing all of
// the version. The original has to be gone, and the version the newest that it gave out.
pub fn Stamp.recover_from(edit self, version: Version) {
  claim @portion == old @portion
  claim every point: Point {
    @count_at(point) == max((old self).count_at(point), version.count_at(point))
  }

  @history = history.merged(@history, version.history)
}

// Answers as `Stamp.compare` would have for the stamps that the two versions were taken from.
pub fn Version.compare(self, other: Version) -> Order {
  claim (result is :before | :equal)
    == every point: Point { @count_at(point) <= other.count_at(point) }
  claim (result is :after | :equal)
    == every point: Point { @count_at(point) >= other.count_at(point) }

  order(history.is_within(@history, other.history), history.is_within(other.history, @history))
}

// Whether this version is before or equal to the other. That takes one walk, and `compare` two.
internal fn Version.is_within(self, other: Version) -> Bool {
  claim result == every point: Point { @count_at(point) <= other.count_at(point) }

  history.is_within(@history, other.history)
}

// These two answer as `is_within` does, for many versions that are compared with the same one.
internal fn Version.as_ceiling(self) -> Ceiling {
  claim every point: Point { result.tree.at(point) == @count_at(point) }

  Ceiling.new(@history)
}

internal fn Version.is_under(self, limit: Ceiling) -> Bool {
  claim result == every point: Point { @count_at(point) <= limit.tree.at(point) }

  limit.covers(@history)
}

table order(is_within_other: Bool, includes_other: Bool) -> Order {
  true  | true  => :equal
  true  | false => :before
  false | true  => :after
  false | false => :concurrent
}

// A stamp is written as its portion and its counts, as in "(1,0):(3,2)", and a version as its
// counts alone. JSON, bytes and other formats hold them as that text.
pub Stamp is Shown, FromText {
  misfit = "must be a stamp, such as (1,0):(3,2)"

  spec fn printed(self) -> List<u8> {
    claim is_utf8(result) by { utf8_ascii(result) }

    spelling.tree_text(@portion.tree()) + ":" + spelling.tree_text(@history.tree())
  }

  fn text(self) -> Text {
    claim result == @printed()

    var out = ""
    notation.write_tree(edit out, @portion)
    out.push(':')
    notation.write_tree(edit out, @history)
    out
  }

  fn read(text: Str) -> Stamp? {
    claim every stamp: Stamp {
      if text == stamp.printed() { result == stamp }
    }

    Stamp.parse(text) catch _ { return none }
  }
}

pub Version is Shown, FromText {
  misfit = "must be a version, such as (3,2)"

  spec fn printed(self) -> List<u8> {
    claim is_utf8(result) by { utf8_ascii(result) }

    spelling.tree_text(@history.tree())
  }

  fn text(self) -> Text {
    claim result == @printed()

    var out = ""
    notation.write_tree(edit out, @history)
    out
  }

  fn read(text: Str) -> Version? {
    claim every version: Version {
      if text == version.printed() { result == version }
    }

    Version.parse(text) catch _ { return none }
  }
}

// Reads what "{stamp}" wrote.
pub fn Stamp.parse(text: Str) -> Stamp fails ParseError {
  claim every stamp: Stamp {
    if text == stamp.printed() { succeeds and result == stamp }
  }

  prove every stamp: Stamp {
    if text == stamp.printed() {
      spelling.after_tree(text, stamp.portion.tree())
          == ":" + spelling.tree_text(stamp.history.tree())
        and spelling.after_tree(spelling.tree_text(stamp.history.tree()), stamp.history.tree())
          == ""
    }
  } by {
    spelling.tree_is_found(stamp.portion.tree(), ":" + spelling.tree_text(stamp.history.tree()))
    spelling.tree_is_found(stamp.history.tree(), "")
  }

  var input = scan.new(text)
  owned = notation.read_tree<Bool>(edit input)
  if owned.value() == false {
    fail input.error_at(0, "a stamp has to own some of the line")
  }

  notation.expect_token(edit input, ":")
  counts = notation.read_tree<Count>(edit input)
  input.expect_end()
  Stamp { portion: owned, history: counts }
}

// Reads what "{version}" wrote.
pub fn Version.parse(text: Str) -> Version fails ParseError {
  claim every version: Version {
    if text == version.printed() { succeeds and result == version }
  }

  prove every version: Version {
    if text == version.printed() { spelling.after_tree(text, version.history.tree()) == "" }
  } by {
    spelling.tree_is_found(version.history.tree(), "")
  }

  var input = scan.new(text)
  counts = notation.read_tree<Count>(edit input)
  input.expect_end()
  Version { history: counts }
}

// The claims above are written in terms of these.

internal spec fn Stamp.owns(self, point: Point) -> Bool { @portion.tree().at(point) }

internal spec fn Stamp.count_at(self, point: Point) -> Int { @history.tree().at(point) }

internal spec fn Version.count_at(self, point: Point) -> Int { @history.tree().at(point) }

// Whether neither of the stamp's trees branches, as in "1:7".
internal spec fn Stamp.is_smallest(self) -> Bool {
  @portion.tree() is :flat(true) and @history.tree() is :flat(_)
}

internal proof fn owns_a_point(stamp: Stamp) {
  claim any point: Point { stamp.owns(point) }

  portions.owns_a_point(stamp.portion.tree())
}

// Stamps that own the same points and have the same counts are the same value.
internal proof fn has_one_form(a: Stamp, b: Stamp) {
  claim if every point: Point {
    a.owns(point) == b.owns(point) and a.count_at(point) == b.count_at(point)
  } {
    a == b
  }

  tree.has_one_tree(a.portion.tree(), b.portion.tree())
  tree.has_one_tree(a.history.tree(), b.history.tree())
}

// So sorting versions by their text leaves no ties.
internal proof fn has_its_own_text(a: Version, b: Version) {
  claim if a.printed() == b.printed() { a == b }

  spelling.tree_is_found(a.history.tree(), "")
  spelling.tree_is_found(b.history.tree(), "")
  spelling.only_one_is_found(a.printed(), a.history.tree(), b.history.tree())
}
