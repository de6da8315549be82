// Runs the deepest and the widest stamps through every operation, in a built program.

import itc { Stamp }
import /tests/helpers/checks { check, check_reads_back }
import /tests/helpers/deep { Side, deep_stamp }

fn deepest(side: Side) {
  original = Stamp.parse(deep_stamp(49_999, side))
  var parent = copy original
  var child = parent.fork()
  for _ in 0..2 {
    parent.event()
    child.event()
  }

  check(parent.compare(child) == :concurrent, "deep forks are concurrent")
  check_reads_back(child, "a deep")
  parent.observe(child.version())
  check(child.version().compare(parent.version()) == :before, "a deep version is observed")
  parent.join(child)
  parent.event()
  check(parent.compare(original) == :after, "a deep join is later")
}

// Forking the stamp that has waited longest keeps the trees shallow.
fn widest(devices: Int) {
  var pool = Deque<Stamp>()
  pool.push_back(Stamp.seed())
  while pool.size < devices {
    var oldest = pool.pop_front() else panic("the pool is never empty")
    pool.push_back(oldest.fork())
    pool.push_back(oldest)
  }

  for at in 0..pool.size {
    for _ in 0..=at % 3 { pool[at].event() }
  }

  while pool.size > 1 {
    var heir = pool.pop_front() else panic("the pool has two stamps")
    heir.join(pool.pop_front() else panic("the pool has two stamps"))
    pool.push_back(heir)
  }

  check_reads_back(pool[0], "a wide")
  pool[0].event()
  check("{pool[0]}" == "1:3", "a wide stamp shrinks to one count")
}

fn main() {
  for side in Side.all { deepest(side) }
  widest(250_000)
}
