import random
import system { FakeLog, FakeStdout }
import ../tests/helpers/devices { shown }

fn first_device() -> Device {
  var device = Device {}
  device.save(State { notes: Replica.seed() })
  device.write("title", "a")
  device
}

fn Device.notes(self) -> Replica<Text> { @load().notes else fail NoReplica {} }

fn Device.merge(edit self, other: Replica<Text>) {
  var state = @load()
  edit notes = state.notes else fail NoReplica {}
  notes.merge(other.snapshot())
  @save(state)
}

test "the program prints what its comment says" {
  var stdout = FakeStdout.new()
  code = with Console = edit stdout, Log = FakeLog.new() { main() }
  expect code == 0 and stdout.out.utf8_lossy() == "2: title, x, y\n"
}

test "a retirement or a setup that arrives again loses nothing, even after a restart" {
  var laptop = first_device(), phone = Device {}, tablet = Device {}
  _ = hand_over(edit laptop, edit phone)
  retirement = hand_over(edit phone, edit laptop, is_retiring: true)
  setup = hand_over(edit laptop, edit tablet)
  if each(false, true) { laptop = Device { file: laptop.file } }
  _ = laptop.receive(retirement)
  laptop.write("x", "x")
  tablet.write("y", "y")
  if each(false, true) { _ = tablet.receive(setup) }

  sent = laptop.notes()
  laptop.merge(tablet.notes())
  tablet.merge(sent)
  expect shown(laptop.notes()) == "2: title=a@1 x=x@(2,1) y=y@(1,2)"
  expect shown(tablet.notes()) == shown(laptop.notes())
}

test "a setup that arrives again doesn't bring a retired device back" {
  var laptop = first_device(), phone = Device {}
  setup = hand_over(edit laptop, edit phone)
  _ = hand_over(edit phone, edit laptop, is_retiring: true)
  expect phone.receive(setup) fails NoReplica {}
  expect phone.write("x", "x") fails NoReplica {}
}

test "if the heir is gone, another device keeps the values and doesn't take the portion" {
  var laptop = first_device(), phone = Device {}, tablet = Device {}
  _ = hand_over(edit laptop, edit phone)
  _ = hand_over(edit laptop, edit tablet)
  phone.write("x", "x")
  message = phone.give(laptop.new_ticket(), is_retiring: true) else panic("the ticket is new")
  phone.confirm(tablet.receive(message))
  expect shown(tablet.notes()) == "(1,2): title=a@1 x=x@(1,2)"
  expect tablet.file.contains(`"stamp":"((0,1),0):(1,2)"`)
}

// Whatever was sent stays here, so it can arrive late, twice or never. A device keeps nothing but
// its file, so a restart is a step that didn't happen, or one whose answer was lost.
type Exchange {
  ticket: Text,
  giver: Who,
  receiver: Who,
  is_retiring: Bool,
  message: Text? = none,
  confirmation: Text? = none,
}

type Who = Int where 0 <= it <= 2
type World { devices: List<Device>, exchanges: List<Exchange> = [], keys: List<Text> = ["title"] }

type Step =
  | ask(Who, Who, Bool)
  | give(u8)
  | receive(u8)
  | misdeliver(u8, Who)
  | confirm(u8)
  | write(Who)
  | sync(Who, Who)

fn World.apply(edit self, step: Step) {
  match step {
    :ask(giver, receiver, is_retiring) => {
      ticket = @devices[receiver].new_ticket()
      @exchanges.push(Exchange { ticket, giver, receiver, is_retiring })
    }
    :write(who) => {
      key = "key {@keys.size}"
      @devices[who].write(key, "value")
      @keys.push(key)
    }
    :sync(who, whom) => @devices[who].merge(@devices[whom].notes())
    _ if @exchanges.is_empty() => {}
    :give(which) => {
      edit exchange = @exchanges[Int(which) % @exchanges.size]
      message = @devices[exchange.giver].give(exchange.ticket, exchange.is_retiring) else return
      expect exchange.message is none or exchange.message == message
      exchange.message = message
    }
    :receive(which) | :misdeliver(which, _) => {
      edit exchange = @exchanges[Int(which) % @exchanges.size]
      who = if step is :misdeliver(_, other) { other } else { exchange.receiver }
      exchange.confirmation = @devices[who].receive(exchange.message else return)
    }
    :confirm(which) => {
      exchange = @exchanges[Int(which) % @exchanges.size]
      @devices[exchange.giver].confirm(exchange.confirmation else return)
    }
  }
}

// Takes the steps, finishes each handover, and then joins all the replicas.
fn check_run(steps: [Step]) {
  var world = World { devices: [first_device(), Device {}, Device {}] }
  for step in steps {
    world.apply(step) catch NoReplica(_) {}
  }

  for exchange in world.exchanges {
    if world.devices[exchange.giver].load().answered.get(exchange.ticket) is some(some(message)) {
      _ = world.devices[exchange.receiver].receive(message) catch NoReplica(_) {}
    }
  }

  replicas = world.devices.filter_map(device => device.load().notes)
  var all = copy replicas[0]
  for other in replicas[1..] { all.join(other) }
  expect all.keys() == world.keys.sorted()
  owns_the_line = json.encode(all).starts_with(`{"stamp":"1:`)
  expect owns_the_line or steps.any(step => step is :misdeliver(_, _))
}

type Steps = List<Step> where it.size <= 64

test "no write is lost, and no portion is lost or held twice" (steps: Steps) { check_run(steps) }

// Generated lists of steps are short, so these runs are here to hand portions back and forth.
test "no write is lost in a long run of handovers, and no portion is lost or held twice" {
  var rng = random.new(u64(each(1..=8))), steps = List<Step>(), asked = 0
  can_misdeliver = each(false, true)
  for _ in 0..400 {
    (who, whom) = (rng.below(3), rng.below(3))
    which = u8(if rng.below(4) == 0 { rng.below(256) } else { max(asked - 1, 0) })
    step: Step = match rng.below(12) {
      0..=1 => :ask(who, whom, rng.below(2) == 0)
      2..=4 => :give(which)
      5 if can_misdeliver => :misdeliver(which, who)
      5..=7 => :receive(which)
      8 => :confirm(which)
      9..=10 => :write(who)
      else => :sync(who, whom)
    }

    if step is :ask(_, _, _) { asked += 1 }
    steps.push(step)
  }

  check_run(steps)
}
