import ./tests/helpers/deep { deep_portion, deep_stamp }
import ./tests/helpers/trees { pack }

type OwnedTree = Tree<Bool> where it is not :flat(false)

test "any stamp or version reads back" (owned: OwnedTree, counts: Tree<Count>) {
  stamp = Stamp { portion: pack(owned), history: pack(counts) }
  expect Stamp.parse("{stamp}") == stamp
  expect Version.parse("{stamp.version()}") == stamp.version()
}

test "comparing stamps can give all four answers" {
  var laptop = Stamp.seed()
  var phone = laptop.fork()
  expect laptop.compare(phone) == :equal and laptop != phone
  phone.event()
  expect laptop.compare(phone) == :before and phone.compare(laptop) == :after
  laptop.event()
  expect laptop.compare(phone) == :concurrent and phone.compare(laptop) == :concurrent
}

test "a join is later than both of two concurrent stamps" {
  var laptop = Stamp.seed()
  var phone = laptop.fork()
  laptop.event()
  phone.event()
  earlier = laptop
  laptop.join(phone)
  expect laptop.compare(earlier) == :after and laptop.compare(phone) == :after
}

test "a stamp can't be joined twice, or to its own copy, or to another seed" {
  var laptop = Stamp.seed()
  var phone = laptop.fork()
  _ = laptop.fork()
  laptop.join(phone)
  phone.event()
  earlier = laptop
  for other in [phone, earlier, Stamp.seed()] {
    expect laptop.join(other) fails Overlap {}
    expect laptop == earlier
  }
}

test "once everyone has rejoined, an event leaves a single count" {
  var first = Stamp.seed(), others = List<Stamp>()
  for events in 1..=5 {
    var other = first.fork()
    for _ in 0..events { other.event() }
    others.push(other)
  }

  for other in others { first.join(other) }
  first.event()
  expect first == Stamp.parse("1:5")
}

test "an event that's refused changes nothing" {
  var stamp = Stamp.parse("1:{Int.max_value()}")
  earlier = stamp
  expect stamp.event() fails CountExhausted {}
  expect stamp == earlier
}

test "a stamp that takes over an exhausted one can still record events in its own piece" {
  largest = Int.max_value()
  (ours, theirs, later) = each(
    ("((1,0),0):0", "(0,(0,1)):(0,(0,{largest}))", "((1,0),(0,{largest}))"),
    ("(0,(0,1)):0", "((1,0),0):(({largest},0),0)", "(({largest},0),(0,1))"),
  )

  var heir = Stamp.parse(ours), exhausted = Stamp.parse(theirs)
  expect exhausted.event() fails CountExhausted {}
  heir.join(exhausted)
  expect heir.event() succeeds
  expect "{heir.version()}" == later
}

test "observing brings the news, and both stamps carry on" {
  var laptop = Stamp.seed()
  var phone = laptop.fork()
  phone.event()
  sent = phone.version()
  laptop.observe(sent)
  expect laptop.compare(phone) == :equal and laptop.version() == sent
  laptop.event()
  phone.event()
  expect laptop.compare(phone) == :concurrent
  expect sent.compare(laptop.version()) == :before and sent.compare(phone.version()) == :before
}

test "a restored backup doesn't take a version that would make its new change old news" {
  var laptop = Stamp.seed()
  var phone = laptop.fork()
  backup = "{laptop}"
  for _ in 0..2 { laptop.event() }
  phone.observe(laptop.version())

  var restored = Stamp.parse(backup)
  restored.event()
  expect "{restored}" == "(1,0):(1,0)" and "{phone.version()}" == "(2,0)"
  expect restored.observe(phone.version()) fails VersionAhead {}
  expect "{restored}" == "(1,0):(1,0)"
}

test "a version that's ahead anywhere in the stamp's portion is refused, and changes nothing" {
  var stamp = Stamp.parse("(1,0):(3,0)")
  version = Version.parse(each("(4,9)", "((3,4),0)", "9223372036854775807"))
  expect stamp.observe(version) fails VersionAhead {}
  expect "{stamp}" == "(1,0):(3,0)"
}

fn after_observing(stamp: Str, version: Str) -> Text {
  var observer = Stamp.parse(stamp)
  observer.observe(Version.parse(version))
  "{observer}"
}

test after_observing {
  "(1,0):(3,0)", "(3,9)"         => "(1,0):(3,9)"
  "(1,0):(3,0)", "(2,9)"         => "(1,0):(3,9)"
  "((1,0),0):(3,0)", "((3,4),0)" => "((1,0),0):((3,4),0)"
}

test "an old copy recovers from its original's newest version, and goes on from there" {
  var stamp = Stamp.parse("(1,0):(3,0)")
  stamp.recover_from(Version.parse("(5,1)"))
  expect "{stamp}" == "(1,0):(5,1)"
  stamp.event()
  expect "{stamp}" == "(1,0):(6,1)"
}

test "a join isn't refused for being ahead" {
  var stamp = Stamp.parse("(1,0):(3,0)")
  stamp.join(Stamp.parse("(0,1):(5,1)"))
  expect "{stamp}" == "1:(5,1)"
}

fn depth_of(text: Str) -> Int {
  var level = 0, deepest = 0
  for byte in text.bytes {
    if byte == '(' { level += 1 } else if byte == ')' { level -= 1 }
    deepest = max(deepest, level)
  }

  deepest
}

test "a fork is refused only where its stamps would be too deep to read back" {
  var stamp = Stamp.parse(deep_stamp(49_999))
  other = stamp.fork()
  stamp.event()
  expect Stamp.parse("{stamp}") == stamp

  earlier = stamp
  expect stamp.fork() fails TooSmallToFork {}
  expect stamp == earlier

  stamp.join(other)
  expect stamp.fork() succeeds
}

test "the deepest stamp can still be forked if it has two pieces to share out" {
  // The pieces part at the first level, or at the last one that they can.
  (above, pieces) = each((0, "(" + deep_portion("1", 49_999) + ",1)"), (49_998, "((1,0),(0,1))"))
  original = Stamp.parse(deep_portion(pieces, above) + ":0")
  expect depth_of("{original}") == 50_000

  var parent = copy original
  child = parent.fork()
  expect Stamp.parse("{parent}") == parent and Stamp.parse("{child}") == child
  parent.join(child)
  expect parent == original
}

test "refusals say what went wrong" {
  expect "{Overlap {}}" == "the stamps can't be joined, since their portions overlap"
  expect "{TooSmallToFork {}}" == "the stamp's portion can't be halved more than 50000 times"
  expect "{CountExhausted {}}" == "a count in the stamp's portion can't go any higher"
  expect "{VersionAhead {}}".starts_with("the stamp is an old copy or the version is false")
}
