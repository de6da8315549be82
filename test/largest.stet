// Runs the deepest and the widest stamps through every operation, in a built program.

import bytes { Bytes }
import itc { Stamp, Version }
import json { Json }

data Wrong { what: Text }

fn check(holds: Bool, what: Str) {
  if not holds { fail Wrong { what } }
}

data Saved is Json, Bytes { stamp: Stamp, version: Version }

fn check_reads_back(stamp: Stamp, what: Str) {
  saved = Saved { stamp, version: stamp.version() }
  check(Stamp.parse("{stamp}") == stamp, "{what} stamp reads back")
  check(Version.parse("{saved.version}") == saved.version, "{what} version reads back")
  check(json.try_decode<Saved>(json.encode(saved)) == saved, "{what} stamp's JSON reads back")
  check(bytes.try_decode<Saved>(bytes.encode(saved)) == saved, "{what} stamp's bytes read back")
}

fn deepest(open: Str, close: Str) {
  original = Stamp.parse(open.repeat(49_999) + "1" + close.repeat(49_999) + ":0")
  var parent = copy original
  var child = parent.fork()
  for _ in 0..2 {
    parent.event()
    child.event()
  }

  check(parent.compare(child) == :concurrent, "deep forks are concurrent")
  check_reads_back(child, "a deep")
  parent.observe(child.version())
  check(child.version().compare(parent.version()) == :before, "a deep version is observed")
  parent.join(child)
  parent.event()
  check(parent.compare(original) == :after, "a deep join is later")
}

// Forking the stamp that has waited longest keeps the trees shallow.
fn widest(devices: Int) {
  var pool = Deque<Stamp>()
  pool.push_back(Stamp.seed())
  while pool.size < devices {
    var oldest = pool.pop_front() else panic("the pool is never empty")
    pool.push_back(oldest.fork())
    pool.push_back(oldest)
  }

  for at in 0..pool.size {
    for _ in 0..=at % 3 { pool[at].event() }
  }

  while pool.size > 1 {
    var heir = pool.pop_front() else panic("the pool has two stamps")
    heir.join(pool.pop_front() else panic("the pool has two stamps"))
    pool.push_back(heir)
  }

  check_reads_back(pool[0], "a wide")
  pool[0].event()
  check("{pool[0]}" == "1:3", "a wide stamp shrinks to one count")
}

fn main() {
  deepest("(", ",0)")
  deepest("(0,", ")")
  widest(250_000)
}
