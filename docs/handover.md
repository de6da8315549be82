# Setting up and retiring a device
Both send a whole replica, and unlike a snapshot, **a replica must be taken only once. `join` can't always tell that it's a repeat.** Say that the phone retires into the laptop, which then forks a tablet. The tablet's replica can equal the phone's, so if the phone's message arrives again, the laptop joins it without any error. Two devices then own one portion, and their writes delete each other.

So hand over every replica against a ticket that its receiver can use only once. Devices still need no names.
1. **The receiver** makes a random ticket, and saves it. It sends that to one giver, until it has an answer.
2. **The giver** puts the ticket in a message with a fork, or with its own replica if it's retiring. It saves that message together with what it has left, and only then sends it, until it's confirmed. A repeated ticket gets the same message, and never a second fork.
3. **The receiver** takes or joins the replica only if it's still awaiting that ticket, which it crosses off in the same save. Otherwise it just merges the replica's snapshot, which is always safe to repeat. Once that's saved, it confirms.
4. **The giver** then drops the message, and keeps the ticket. A device can be wiped once it has no replica and no unconfirmed message.

Any of these messages can be lost, late or repeated, and either side can restart at any point.

```stet
import clocks/itc { Replica }
import json { Json }
import uuid

data Handover is Json { ticket: Text, notes: Replica<Text> }

// These have to be saved together, in one file or one transaction.
data State is Json {
  notes: Replica<Text>? = none,        // A new or retired device has none.
  awaited: Set<Text> = Set(),          // This device's unused tickets.
  answered: Map<Text, Text?> = Map(),  // Others' tickets, each with its message until that arrives.
}

// The text stands for a file. Each step loads it first and saves it last, so a restart is harmless.
type Device { file: Text = "\{}" }

fn Device.load(self) -> State { json.decode<State>(@file) }

fn Device.save(edit self, state: State) { @file = json.encode(state) }

data NoReplica {}

fn Device.new_ticket(edit self) -> Text {
  var state = @load()
  ticket = "{uuid.v4(Random.bytes(16))}"
  state.awaited.add(ticket)
  @save(state)
  ticket
}

// Returns the same message each time, or none once it's been confirmed.
fn Device.give(edit self, ticket: Str, is_retiring: Bool = false) -> Text? {
  var state = @load()
  if state.answered.get(ticket) is some(message) { return message }
  var notes = state.notes.take() else fail NoReplica {}
  given = if is_retiring { notes } else { notes.fork() }
  if not is_retiring { state.notes = notes }
  message = json.encode(Handover { ticket, notes: given })
  state.answered[ticket] = message
  @save(state)
  message
}

// Returns the ticket, to send back as confirmation.
fn Device.receive(edit self, message: Str) -> Text {
  var state = @load()
  handover = json.decode<Handover>(message)
  is_awaited = state.awaited.swap_remove(handover.ticket)
  if edit state.notes is some(notes) {
    if is_awaited { notes.join(handover.notes) } else { notes.merge(handover.notes.snapshot()) }
  } else {
    if not is_awaited { fail NoReplica {} }
    state.notes = handover.notes
  }

  @save(state)
  handover.ticket
}

fn Device.confirm(edit self, ticket: Str) {
  var state = @load()
  if state.answered.has(ticket) { state.answered[ticket] = none }
  @save(state)
}

fn Device.write(edit self, key: Str, value: Text) {
  var state = @load()
  edit notes = state.notes else fail NoReplica {}
  notes.write(key, value)
  @save(state)
}

// A real app sends the ticket until it's answered, and the message until it's confirmed.
fn hand_over(edit giver: Device, edit receiver: Device, is_retiring: Bool = false) -> Text {
  message = giver.give(receiver.new_ticket(), is_retiring) else panic("the ticket is new")
  giver.confirm(receiver.receive(message))
  message
}

fn main() {
  var laptop = Device {}, phone = Device {}, tablet = Device {}
  laptop.save(State { notes: Replica.seed() })  // Only the first device does this.
  laptop.write("title", "Plan")
  _ = hand_over(edit laptop, edit phone)
  retirement = hand_over(edit phone, edit laptop, is_retiring: true)
  setup = hand_over(edit laptop, edit tablet)

  _ = laptop.receive(retirement)  // This arrives again, and changes nothing.
  laptop.write("x", "Buy bread")
  tablet.write("y", "Friday")
  _ = tablet.receive(setup)  // So does this.

  _ = hand_over(edit tablet, edit laptop, is_retiring: true)
  notes = laptop.load().notes else fail NoReplica {}
  Console.print("{notes.version()}: {notes.keys().join(", ")}")  // 2: title, x, y
}
```

If the receiver is gone for good, send the same message to any device that has a replica. That keeps the values, though the portion is never rejoined. Never put that replica in a message with another ticket, or take it back.
