// How to hand over a replica. test/docs.sh checks that docs/handover.md shows the same program.

import itc { Replica }
import json { Json }
import uuid

data Handover is Json { ticket: Text, notes: Replica<Text> }

// These have to be saved together, in one file or one transaction.
data State is Json {
  notes: Replica<Text>? = none,        // A new or retired device has none.
  awaited: Set<Text> = Set(),          // This device's unused tickets.
  answered: Map<Text, Text?> = Map(),  // Others' tickets, each with its message until that arrives.
}

// The text stands for a file. Each step loads it first and saves it last, so a restart is harmless.
type Device { file: Text = "\{}" }

fn Device.load(self) -> State { json.decode<State>(@file) }

fn Device.save(edit self, state: State) { @file = json.encode(state) }

data NoReplica {}

fn Device.new_ticket(edit self) -> Text {
  var state = @load()
  ticket = "{uuid.v4(Random.bytes(16))}"
  state.awaited.add(ticket)
  @save(state)
  ticket
}

// Returns the same message each time, or none once it's been confirmed.
fn Device.give(edit self, ticket: Str, is_retiring: Bool = false) -> Text? {
  var state = @load()
  if state.answered.get(ticket) is some(message) { return message }
  var notes = state.notes.take() else fail NoReplica {}
  given = if is_retiring { notes } else { notes.fork() }
  if not is_retiring { state.notes = notes }
  message = json.encode(Handover { ticket, notes: given })
  state.answered[ticket] = message
  @save(state)
  message
}

// Returns the ticket, to send back as confirmation.
fn Device.receive(edit self, message: Str) -> Text {
  var state = @load()
  handover = json.decode<Handover>(message)
  is_awaited = state.awaited.swap_remove(handover.ticket)
  if edit state.notes is some(notes) {
    if is_awaited { notes.join(handover.notes) } else { notes.merge(handover.notes.snapshot()) }
  } else {
    if not is_awaited { fail NoReplica {} }
    state.notes = handover.notes
  }

  @save(state)
  handover.ticket
}

fn Device.confirm(edit self, ticket: Str) {
  var state = @load()
  if state.answered.has(ticket) { state.answered[ticket] = none }
  @save(state)
}

fn Device.write(edit self, key: Str, value: Text) {
  var state = @load()
  edit notes = state.notes else fail NoReplica {}
  notes.write(key, value)
  @save(state)
}

// A real app sends the ticket until it's answered, and the message until it's confirmed.
fn hand_over(edit giver: Device, edit receiver: Device, is_retiring: Bool = false) -> Text {
  message = giver.give(receiver.new_ticket(), is_retiring) else panic("the ticket is new")
  giver.confirm(receiver.receive(message))
  message
}

fn main() {
  var laptop = Device {}, phone = Device {}, tablet = Device {}
  laptop.save(State { notes: Replica.seed() })  // Only the first device does this.
  laptop.write("title", "Plan")
  _ = hand_over(edit laptop, edit phone)
  retirement = hand_over(edit phone, edit laptop, is_retiring: true)
  setup = hand_over(edit laptop, edit tablet)

  _ = laptop.receive(retirement)  // This arrives again, and changes nothing.
  laptop.write("x", "Buy bread")
  tablet.write("y", "Friday")
  _ = tablet.receive(setup)  // So does this.

  _ = hand_over(edit tablet, edit laptop, is_retiring: true)
  notes = laptop.load().notes else fail NoReplica {}
  Console.print("{notes.version()}: {notes.keys().join(", ")}")  // 2: title, x, y
}
