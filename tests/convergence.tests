// Compares replicas with a slow model, which keeps every change for good and never compares
// versions. A device holds a value if it has heard of its write, and of no change that removed it.

import itc { MissingValues, Replica, Snapshot, Update, Version }
import json
import random

type Key = title | body | note

// A change is named by its position in the log, and that's also the value that a write stores.
type Change { key: Key, is_write: Bool, removed: List<Int>, version: Version }

type Device { replica: Replica<Int>, heard: Set<Int> }
type Message { sender: Replica<Int>, heard: Set<Int> }

// Every state that any device was ever in stays in `past`, so its snapshot and its updates can
// arrive late or twice.
type World { devices: List<Device>, past: List<Message> = [], log: List<Change> = [] }

// A step's numbers pick devices, past states, or the changes whose versions it names.
type Step =
  | write(u16, Key)
  | write_over(u16, Key, List<u16>)
  | delete(u16, Key)
  | delete_only(u16, Key, List<u16>)
  | fork(u16)
  | join(u16, u16)
  | sync(u16, u16)
  | receive(u16, u16)
  | sync_by_update(u16, u16)
  | receive_update(u16, u16, u16)

fn World.held(self, heard: Set<Int>, key: Key) -> List<Int> {
  removed = Set.of(heard.keys().flat_map(id => @log[id].removed))
  heard.keys().filter(id => @log[id].is_write and @log[id].key == key and not removed.has(id))
}

fn World.pick(self, number: u16) -> Int { Int(number) % @devices.size }

// Low numbers pick the values that the key has, and others any change at all.
fn World.named(self, held: [Int], numbers: [u16]) -> List<Int> {
  if @log.is_empty() { return [] }
  numbers.map(number => held.get(number) else Int(number) % @log.size)
}

fn World.change(edit self, who: u16, key: Key, is_write: Bool, numbers: List<u16>?) -> Int {
  at = @pick(who)
  held = @held(@devices[at].heard, key)
  named = numbers.map(given => @named(held, given))
  removed = held.filter(id => named is not some(ids) or ids.has(id))

  edit replica = @devices[at].replica
  earlier = replica.version()
  match (is_write, named.map(ids => ids.map(id => @log[id].version))) {
    (true, none) => expect replica.write(key.name, @log.size) == replica.version()
    (true, some(names)) =>
      expect replica.write_over(key.name, @log.size, names) == replica.version()
    (false, none) => replica.delete(key.name)
    (false, some(names)) => replica.delete_only(key.name, names)
  }

  version = replica.version()
  is_event = is_write or not removed.is_empty()
  expect version.compare(earlier) == if is_event { :after } else { :equal }
  if is_event {
    @devices[at].heard.add(@log.size)
    @log.push(Change { key, is_write, removed, version })
  }

  at
}

fn Device.message(self) -> Message { Message { sender: @replica, heard: @heard } }

fn World.deliver(edit self, who: u16, message: Message) -> Int {
  at = @pick(who)
  @devices[at].replica.merge(message.sender.snapshot())
  @devices[at].heard.add_all(message.heard)
  at
}

// An update as it's written, where each value is its write's position in the log.
data Carried { value: Int }
data Written is json.Json { version: Text, records: Map<Text, Map<Text, Carried?>> }

// The update leaves out what `since` had heard of, whether or not its receiver has.
fn World.deliver_update(edit self, who: u16, message: Message, since: Message) -> Int {
  values = Key.all.flat_map(key => @held(message.heard, key))
  text = json.encode(message.sender.update_since(since.sender.version()))
  entries = json.decode<Written>(text).records.values().flat_map(held => held.values())
  expect entries.filter_map(entry => entry?.value).sorted()
    == values.filter(id => not since.heard.has(id)).sorted()

  at = @pick(who)
  edit device = @devices[at]
  var expected = copy device.replica
  update = json.decode<Update<Int>>(text)
  if values.any(id => since.heard.has(id) and not device.heard.has(id)) {
    expect device.replica.merge_update(update) fails MissingValues {}
  } else {
    device.replica.merge_update(update)
    device.heard.add_all(message.heard)
    expected.merge(message.sender.snapshot())
  }

  expect device.replica == expected
  at
}

// Takes a step, and returns the position of the device that took it.
fn World.apply(edit self, step: Step) -> Int {
  match step {
    :write(who, key) => @change(who, key, true, none)
    :write_over(who, key, numbers) => @change(who, key, true, numbers)
    :delete(who, key) => @change(who, key, false, none)
    :delete_only(who, key, numbers) => @change(who, key, false, numbers)
    :fork(who) => {
      edit parent = @devices[@pick(who)]
      child = Device { replica: parent.replica.fork(), heard: parent.heard }
      @devices.push(child)
      @devices.size - 1
    }
    :join(who, whom) => {
      if @devices.size == 1 { return 0 }
      retired = @devices.remove(@pick(whom))
      at = @pick(who)
      @devices[at].replica.join(retired.replica)
      @devices[at].heard.add_all(retired.heard)
      at
    }
    :sync(who, whom) => @deliver(who, @devices[@pick(whom)].message())
    :receive(who, which) => {
      if @past.is_empty() { return 0 }
      @deliver(who, @past[Int(which) % @past.size])
    }
    :sync_by_update(who, whom) =>
      @deliver_update(who, @devices[@pick(whom)].message(), @devices[@pick(who)].message())
    :receive_update(who, which, since) => {
      if @past.is_empty() { return 0 }
      @deliver_update(who, @past[Int(which) % @past.size], @past[Int(since) % @past.size])
    }
  }
}

fn World.check(self, device: Device) {
  var keys = List<Text>(), conflicts = List<Text>()
  for key in Key.all {
    held = @held(device.heard, key)
    values = device.replica.get(key.name)
    expect values.map(each => each.value).sorted() == held.sorted()
    expect values.all(each => each.version == @log[each.value].version)
    if held.size > 0 { keys.push(key.name) }
    if held.size > 1 { conflicts.push(key.name) }
  }

  expect device.replica.keys() == keys.sorted() and device.replica.conflicts() == conflicts.sorted()
  for other in @devices {
    expect (other.replica.version() == device.replica.version()) == (other.heard == device.heard)
    if other.heard == device.heard {
      expect Key.all.all(key => other.replica.get(key.name) == device.replica.get(key.name))
    }
  }
}

fn check_run(steps: [Step]) {
  var world = World { devices: [Device { replica: Replica.seed(), heard: Set() }] }
  for step in steps {
    at = world.apply(step)
    world.check(world.devices[at])
    world.past.push(world.devices[at].message())
  }

  // Each device hears the others' news in a different order.
  latest = world.devices.map(device => device.message())
  for who in 0..latest.size {
    for message in latest[who..] + latest[..who] { _ = world.deliver(u16(who), message) }
  }

  for device in world.devices {
    expect device.heard.size == world.log.size
    world.check(device)
  }
}

type Steps = List<Step> where it.size <= 64

test "a replica holds the writes that it has heard of, less those that it knows were removed" (
  steps: Steps,
) {
  check_run(steps)
}

// Generated lists of steps are short, so these runs are here to build up conflicts.
test "replicas hold what the model does in long runs, as devices come and go" {
  var rng = random.new(u64(each(1..=8))), steps = List<Step>()
  for _ in 0..400 {
    who = u16(rng.below(1000))
    whom = u16(rng.below(1000))
    key = Key.all[rng.below(3)]
    numbers = List.filled_by(rng.below(3), _ => u16(rng.below(if who % 2 == 0 { 4 } else { 1000 })))
    steps.push(match rng.below(21) {
      0..=1 => :write(who, key)
      2..=4 => :write_over(who, key, numbers)
      5 => :delete(who, key)
      6..=7 => :delete_only(who, key, numbers)
      8..=9 => :fork(who)
      10 => :join(who, whom)
      11..=13 => :sync(who, whom)
      14..=15 => :receive(who, whom)
      16..=17 => :sync_by_update(who, whom)
      else => :receive_update(who, whom, u16(rng.below(1000)))
    })
  }

  check_run(steps)
}
