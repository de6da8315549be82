// Compares stamps with the definition of causality, in which each event has a name and each
// participant keeps the set of events that it has heard of.

import itc { Order, Stamp, Version }
import random

type Device { stamp: Stamp, heard: Set<Int> }
type Message { version: Version, heard: Set<Int> }

// Every version that any device ever had stays in `past`, so messages can arrive late or twice.
type World { devices: List<Device>, past: List<Message> = [], events: Int = 0 }

// A step's numbers pick devices or past versions.
type Step = fork(u16) | event(u16) | join(u16, u16) | sync(u16, u16) | receive(u16, u16)

fn World.new() -> World {
  World { devices: [Device { stamp: Stamp.seed(), heard: Set() }] }
}

fn causal_order(ours: Set<Int>, theirs: Set<Int>) -> Order {
  if ours == theirs { return :equal }
  if theirs.has_all(ours) { return :before }
  if ours.has_all(theirs) { :after } else { :concurrent }
}

fn World.pick(self, number: u16) -> Int { Int(number) % @devices.size }

// Takes a step, and returns the position of the device that took it.
fn World.apply(edit self, step: Step) -> Int {
  match step {
    :fork(who) => {
      edit parent = @devices[@pick(who)]
      child = Device { stamp: parent.stamp.fork(), heard: parent.heard }
      @devices.push(child)
      @devices.size - 1
    }
    :event(who) => {
      at = @pick(who)
      @events += 1
      @devices[at].stamp.event()
      @devices[at].heard.add(@events)
      at
    }
    :join(who, whom) => {
      if @devices.size == 1 { return 0 }
      retired = @devices.remove(@pick(whom))
      at = @pick(who)
      @devices[at].stamp.join(retired.stamp)
      @devices[at].heard.add_all(retired.heard)
      at
    }
    :sync(who, whom) => @deliver(who, @devices[@pick(whom)].message())
    :receive(who, which) => {
      if @past.is_empty() { return 0 }
      @deliver(who, @past[Int(which) % @past.size])
    }
  }
}

fn Device.message(self) -> Message { Message { version: @stamp.version(), heard: @heard } }

fn World.deliver(edit self, who: u16, message: Message) -> Int {
  at = @pick(who)
  @devices[at].stamp.observe(message.version)
  @devices[at].heard.add_all(message.heard)
  at
}

fn check_run(steps: [Step]) {
  var world = World.new()
  for step in steps {
    at = world.apply(step)
    actor = world.devices[at]
    for other in world.devices {
      expect actor.stamp.compare(other.stamp) == causal_order(actor.heard, other.heard)
    }

    expect Stamp.parse("{actor.stamp}") == actor.stamp
    latest = actor.message()
    for earlier in world.past {
      expect earlier.version.compare(latest.version) == causal_order(earlier.heard, latest.heard)
    }

    world.past.push(latest)
  }

  // Nothing was lost or owned twice: all can rejoin, and are then as small as the seed.
  var last = copy world.devices[0].stamp
  for device in world.devices[1..] { last.join(device.stamp) }
  last.event()
  var fresh = Stamp.seed()
  while fresh.compare(last) == :before { fresh.event() }
  expect last == fresh
}

test "stamps are ordered as the sets of events behind them are" (steps: List<Step>) {
  check_run(steps)
}

// Generated lists of steps are short, so these runs are here to fragment the portions.
test "stamps are ordered as their sets of events are in long runs, as devices come and go" {
  var rng = random.new(u64(each(1..=8))), steps = List<Step>()
  for _ in 0..400 {
    who = u16(rng.below(1000))
    whom = u16(rng.below(1000))
    steps.push(match rng.below(12) {
      0..=2 => :fork(who)
      3..=4 => :join(who, whom)
      5..=6 => :sync(who, whom)
      7 => :receive(who, whom)
      else => :event(who)
    })
  }

  check_run(steps)
}
