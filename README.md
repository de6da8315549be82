# itc
Interval tree clocks for Stet. They tell which changes came first, and which were made unaware of each other, among devices that come and go without any registry of names.

A **replica** keeps a set of records in sync, and is what most apps want. **Stamps** are the clocks that it's built on.

Add the package with `stet add PATH/TO/THIS/FOLDER clocks/itc`.

## Replicas
A replica is one device's copy of a map from text keys to values of your own type. A new device gets its replica by forking any other, and a device that retires joins its replica to any other. Devices sync by sending each other **snapshots**, which may be lost, late or repeated, or smaller [**updates**](#sending-only-whats-new).

```stet
import clocks/itc { Replica, Snapshot }
import json { Json }

data Message is Json { notes: Snapshot<Text> }

fn main() {
  var laptop = Replica<Text>.seed()  // Only the first device does this.
  laptop.write("title", "Plan")
  var phone = laptop.fork()

  laptop.write("title", "Plan A")
  phone.write("title", "Plan B")
  message = json.encode(Message { notes: phone.snapshot() })  // Save the phone before you send this.
  laptop.merge(json.decode<Message>(message).notes)

  titles = laptop.get("title")  // Neither write knew of the other, so both are kept.
  Console.print(titles.map(each => each.value).join(", "))  // Plan B, Plan A

  laptop.write_over("title", "Plan A and B", titles.map(each => each.version))
  phone.merge(laptop.snapshot())
  Console.print(phone.get("title").map(each => each.value).join(", "))  // Plan A and B
}
```

demo/main.stet is a longer example, in which three devices sync some lists and resolve a conflict. To see it, run `stet build demo/main.stet -o tmp/demo && tmp/demo`.

| Call | What it does |
|-|-|
| `Replica<V>.seed()` | Makes the first replica, which is empty. |
| `replica.get(key)` | Returns a list of all the key's values, each a `Versioned { value, version }`. Their order is the same on every device, and doesn't say which is newer. |
| `replica.keys()`, `replica.conflicts()` | List the keys, or just those with several values, in byte order. |
| `replica.write(key, value)` | Replaces all that this replica holds under the key. It returns the replica's new version, which the value carries. |
| `replica.write_over(key, value, versions)` | The same, but replaces only the key's values that have those versions. A version that matches none is ignored. |
| `replica.delete(key)`, `replica.delete_only(key, versions)` | Remove all the key's values, or just those, and leave no marker. One that removes nothing isn't an event. |
| `replica.snapshot()` | Returns a `Snapshot`: the replica's version and values, without its stamp. It can be copied and sent to anyone. |
| `replica.merge(snapshot)` | Hears of all that the snapshot's maker had, including removals. It fails with `VersionAhead` if this replica is an old copy or the snapshot is false, where it can tell. It fails with [`Diverged`](#two-seeds-old-copies-and-false-snapshots) if the snapshot has no news and yet would remove a value. |
| `replica.update_since(version)` | Returns an `Update`, which is like a snapshot but leaves out each value whose version is before or equal to the given one. Any version will do. |
| `replica.merge_update(update)` | Does what merging the whole snapshot would have, including failing with `VersionAhead` or `Diverged`. It fails with `MissingValues` if the update leaves out a value that this replica hasn't heard of. |
| `replica.fork()` | Returns a replica for a new device, with the same values. |
| `replica.join(other)` | Takes over the other's portion of the clock, and merges its values. It fails with `Overlap` if their portions overlap, as a copy's does, and otherwise with `Diverged` where a merge would. |
| `replica.version()`, `snapshot.version()`, `update.version()` | Return the `Version` of all that it has heard of. |

Replicas, snapshots and updates can be fields of a `Json` or `Bytes` type whenever their values can. Reading refuses a key with no value, two values of one key with the same version, and a value whose version isn't before or equal to the whole's. A saved replica has its stamp in it, so send one only to [set up or retire a device](#setting-up-and-retiring-a-device).

The rules under "Using it safely" apply to replicas too. Seed once, use each replica in one place, and save it before its version, a snapshot, an update or a fork leaves the device.

### Sending only what's new
A snapshot has every value in it. To send less, have the other device tell you its version, and send it an update since that.

```stet
import clocks/itc { Replica, Update, Version }
import json { Json }

data Request is Json { since: Version }
data Reply is Json { notes: Update<Text> }

// A real app saves each replica before its request or reply leaves the device.
fn catch_up(edit receiver: Replica<Text>, sender: Replica<Text>) {
  request = json.encode(Request { since: receiver.version() })
  reply = json.encode(Reply { notes: sender.update_since(json.decode<Request>(request).since) })
  receiver.merge_update(json.decode<Reply>(reply).notes)
}

fn main() {
  var laptop = Replica<Text>.seed()  // Only the first device does this.
  laptop.write("title", "Plan")
  var phone = laptop.fork()

  laptop.write("body", "Buy bread")
  phone.write("due", "Friday")
  catch_up(edit phone, laptop)  // This only sends "Buy bread".
  catch_up(edit laptop, phone)  // This only sends "Friday".
  Console.print(phone.keys().join(", "))  // body, due, title
  Console.print("{laptop.version() == phone.version()}")  // true
}
```

An update since a version that its receiver has had can be late or repeated, like a snapshot. You can also skip the request, and pass the version of whatever you last sent there. **But if that was lost or is late, the next update may fail with `MissingValues`,** and so may one that was meant for another device. Nothing has changed, and later updates are likely to fail too until the values arrive. So have the receiver ask again with its own version:

```stet
phone.merge_update(update) catch MissingValues(_) { catch_up(edit phone, laptop) }
```

An update still has the key and version of each value that it leaves out, since that's how its receiver tells those from the ones that were removed. So it saves little if your values are no bigger than their keys and versions.

### Resolving a conflict
Values that were written unaware of each other stay side by side, even equal ones, and `conflicts()` lists their keys. `get` them, pick one or combine them, and pass that to `write_over` with the versions that you read, as above. To drop some and keep the rest, use `delete_only`. If two devices both resolve a conflict, their answers are a new one.

Name versions in the same way whenever a merge can happen between reading a value and changing it, as when someone is editing. A plain `write` or `delete` would also remove whatever arrived meanwhile.

### Setting up and retiring a device
Both send a whole replica, and unlike a snapshot, **a replica must be taken only once. `join` can't always tell that it's a repeat.** Say that the phone retires into the laptop, which then forks a tablet. The tablet's replica can equal the phone's, so if the phone's message arrives again, the laptop joins it without any error. Two devices then own one portion, and their writes delete each other.

So hand over every replica against a ticket that its receiver can use only once. Devices still need no names.
1. **The receiver** makes a random ticket, and saves it. It sends that to one giver, until it has an answer.
2. **The giver** puts the ticket in a message with a fork, or with its own replica if it's retiring. It saves that message together with what it has left, and only then sends it, until it's confirmed. A repeated ticket gets the same message, and never a second fork.
3. **The receiver** takes or joins the replica only if it's still awaiting that ticket, which it crosses off in the same save. Otherwise it just merges the replica's snapshot, which is always safe to repeat. Once that's saved, it confirms.
4. **The giver** then drops the message, and keeps the ticket. A device can be wiped once it has no replica and no unconfirmed message.

Any of these messages can be lost, late or repeated, and either side can restart at any point.

```stet
import clocks/itc { Replica }
import json { Json }
import uuid

data Handover is Json { ticket: Text, notes: Replica<Text> }

// These have to be saved together, in one file or one transaction.
data State is Json {
  notes: Replica<Text>? = none,        // A new or retired device has none.
  awaited: Set<Text> = Set(),          // This device's unused tickets.
  answered: Map<Text, Text?> = Map(),  // Others' tickets, each with its message until that arrives.
}

// The text stands for a file. Each step loads it first and saves it last, so a restart is harmless.
type Device { file: Text = "\{}" }

fn Device.load(self) -> State { json.decode<State>(@file) }

fn Device.save(edit self, state: State) { @file = json.encode(state) }

data NoReplica {}

fn Device.new_ticket(edit self) -> Text {
  var state = @load()
  ticket = "{uuid.v4(Random.bytes(16))}"
  state.awaited.add(ticket)
  @save(state)
  ticket
}

// Returns the same message each time, or none once it's been confirmed.
fn Device.give(edit self, ticket: Str, is_retiring: Bool = false) -> Text? {
  var state = @load()
  if state.answered.get(ticket) is some(message) { return message }
  var notes = state.notes.take() else fail NoReplica {}
  given = if is_retiring { notes } else { notes.fork() }
  if not is_retiring { state.notes = notes }
  message = json.encode(Handover { ticket, notes: given })
  state.answered[ticket] = message
  @save(state)
  message
}

// Returns the ticket, to send back as confirmation.
fn Device.receive(edit self, message: Str) -> Text {
  var state = @load()
  handover = json.decode<Handover>(message)
  is_awaited = state.awaited.swap_remove(handover.ticket)
  if edit state.notes is some(notes) {
    if is_awaited { notes.join(handover.notes) } else { notes.merge(handover.notes.snapshot()) }
  } else {
    if not is_awaited { fail NoReplica {} }
    state.notes = handover.notes
  }

  @save(state)
  handover.ticket
}

fn Device.confirm(edit self, ticket: Str) {
  var state = @load()
  if state.answered.has(ticket) { state.answered[ticket] = none }
  @save(state)
}

fn Device.write(edit self, key: Str, value: Text) {
  var state = @load()
  edit notes = state.notes else fail NoReplica {}
  notes.write(key, value)
  @save(state)
}

// A real app sends the ticket until it's answered, and the message until it's confirmed.
fn hand_over(edit giver: Device, edit receiver: Device, is_retiring: Bool = false) -> Text {
  message = giver.give(receiver.new_ticket(), is_retiring) else panic("the ticket is new")
  giver.confirm(receiver.receive(message))
  message
}

fn main() {
  var laptop = Device {}, phone = Device {}, tablet = Device {}
  laptop.save(State { notes: Replica.seed() })  // Only the first device does this.
  laptop.write("title", "Plan")
  _ = hand_over(edit laptop, edit phone)
  retirement = hand_over(edit phone, edit laptop, is_retiring: true)
  setup = hand_over(edit laptop, edit tablet)

  _ = laptop.receive(retirement)  // This arrives again, and changes nothing.
  laptop.write("x", "Buy bread")
  tablet.write("y", "Friday")
  _ = tablet.receive(setup)  // So does this.

  _ = hand_over(edit tablet, edit laptop, is_retiring: true)
  notes = laptop.load().notes else fail NoReplica {}
  Console.print("{notes.version()}: {notes.keys().join(", ")}")  // 2: title, x, y
}
```

If the receiver is gone for good, send the same message to any device that has a replica. That keeps the values, though the portion is never rejoined. Never put that replica in a message with another ticket, or take it back.

### After a restore
**After any restore, [replace the replica](#replacing-a-replica) with a new fork, before it writes, forks or sends anything. Don't wait for a refusal.** Until then, only read it.

A restored backup is an old copy, which gives out versions that its original has already used. It may refuse a snapshot that shows this, with `VersionAhead`. But **one write can be enough to hide it,** however far behind it is, since an event can raise a count by any amount. Its next sync can then delete all that the original wrote after the backup, on every device, without any error. Its forks are old copies too.

The package can't tell that it was restored, so your app has to. If backups can be restored without its knowing, keep the replica out of them, and back up just the keys and values.

### Two seeds, old copies and false snapshots
Starting an app on two devices before pairing them makes two seeds. Like an old copy and its original, they use the same versions for different changes.

A snapshot whose version is before or equal to its receiver's has no news, so it may not remove a value. If it would, the merge fails with `Diverged`, and nothing changes. The failure doesn't say which side is at fault, and trying again won't help. The other side may fail with `VersionAhead` instead. Stop syncing the two, as a later snapshot could get through. To keep both devices' values:
- **If they were seeded separately,** choose one seed to keep. Replace every replica that came from the other, as below, and drop any of their messages that are still on the way.
- **If one is an old copy,** replace that one, and any that were forked from it since.
- **If neither can be so,** this snapshot or an earlier one was false or damaged. Drop it, and replace any replica that took one.

### Replacing a replica
The old one can still be read. Don't change it, merge into it, fork it or join it, and send nothing from it. Drop any tickets and messages that were saved with it. Get a new fork from a healthy device, and carry the values over as new writes that replace nothing:

```stet
var fresh = healthy.fork()
for key in old_copy.keys() {
  for each in old_copy.get(key) {
    is_there = fresh.get(key).any(held => held.value == each.value)
    if not is_there { fresh.write_over(key, each.value, []) }
  }
}
```

Compare the values, since their versions can't be trusted. This also brings back any that others have replaced or deleted since the backup, and doesn't carry the old copy's deletions. So have someone look over the result, and then throw the old copy away. If no healthy device is left, carry the values to a new seed instead, replace every other replica from that, and accept no earlier message.

### What goes unnoticed
All that's said of snapshots here and above goes for updates too, and a join merges in the same way. A merge believes a snapshot that has any news, and takes any value that it has heard of and lacks as removed. **So a bad one can still lose data without any error,** and the loss spreads to every device that syncs with its receiver.
- **Another seed's snapshot is accepted if it has news, and none is in the receiver's portion,** which can happen once the receiver has forked. It can remove the receiver's values. To rule that out, save a random id with each seed, and compare ids before you merge.
- **A snapshot with no news is accepted if it would remove nothing,** even from another seed or an old copy. Its own values then pass for removed, and never arrive, so a join loses them for good. Where both sides have a value under the same key and version, each keeps its own.
- **An old copy's snapshot isn't refused by other devices once it has news.** Its new writes can pass for ones that were already removed, and it can remove the values that its original wrote after the backup. Devices with equal versions may then read differently.
- **A false snapshot that claims some news can remove every value, or plant its own.** It can also claim counts in another device's portion. That device then refuses the snapshots of everyone who took it, and the others can take its next writes for ones that were removed. Nothing here checks who sent a snapshot, or that it's undamaged, so do that before you merge it.

### Adding a field to your values
If your app records its saved types with `stet accept`, then adding a field to a replica's values makes `stet check` fail with `old-bytes` errors about `Replica` and `Version`, even if the field is optional. The data is still readable, but Stet can't prove that it passes the checks that this package makes on reading. To get past that:
1. Before you add the field, see that `stet accept` passes as it is.
2. Add the field as an optional, such as `due: Text? = none`. Don't update this package or Stet in the same change.
3. Run the command below, with your own main file. Like the failing check, it takes about two minutes.
4. Commit saved/. Checks and releases now pass, at their usual speed.

```sh
stet accept src/main.stet from_deps/clocks_itc/replica.Replica:same from_deps/clocks_itc/itc.Version:same
```

If your saved types have snapshots or updates, add `from_deps/clocks_itc/replica.Snapshot:same` or `from_deps/clocks_itc/replica.Update:same` to that command. The errors give these words too, in case you added the package under another name.

Each `:same` is your word that a type reads old data as it did, and nothing verifies it. **It's safe if the package hasn't changed since step 1, and every old value still reads as your new type,** because the package's checks only look at keys and versions. Stet still refuses a required field or a renamed one. If an error names one of your own types, mend that type, and don't vouch for it or use `:lost`. Stet also warns that the older app drops the new field, and ["Where the proofs stop"](#where-the-proofs-stop) says what that does to a sync.

## Stamps
Each device keeps a stamp, which owns a portion of a line and has event counts for all of it. Stamps fork and join as replicas do, and shrink again as devices rejoin.

**With bare stamps, syncing records one at a time loses data.** Observing a version means hearing of *every* change before it. Say that a laptop changes a title and then a body. The phone gets only the body, observes its version, and changes the title. The laptop's title, at `(1,0)`, is now "before" the phone's, at `2`, and is thrown away unseen. So send all the data that a version stands for, or use a replica.

```stet
import clocks/itc { Stamp, Version }

fn main() {
  var laptop = Stamp.seed()  // Only the first device does this.
  var phone = laptop.fork()

  phone.event()
  Console.print("{laptop.compare(phone)}")  // before
  laptop.event()
  Console.print("{laptop.compare(phone)}")  // concurrent

  message = "{phone.version()}"  // Send this along with the phone's change.
  laptop.observe(Version.parse(message))
  Console.print("{laptop.compare(phone)}")  // after

  laptop.join(phone)  // The phone retires.
  Console.print("{laptop}")  // 1:1
}
```

| Call | What it does |
|-|-|
| `Stamp.seed()` | Makes the first stamp, which owns the whole line. |
| `stamp.fork()` | Gives part of the stamp's portion to a new stamp, and returns that. |
| `stamp.event()` | Records a change. |
| `stamp.join(other)` | Takes over the other's portion and events. It fails with `Overlap` if they own any of the same line. |
| `stamp.compare(other)` | Returns `:before`, `:after`, `:equal` or `:concurrent`. Unlike `==`, it ignores what they own. |
| `stamp.version()` | Returns a `Version`: the stamp's counts without its portion, to keep with data or to send. |
| `stamp.observe(version)` | Hears of a version's events, as when a message arrives. It fails with `VersionAhead` if the version has a higher count anywhere in the stamp's own portion. |
| `stamp.recover_from(version)` | Hears of a version even if it's ahead, so that an old copy can take the place of its original. See below. |
| `version.compare(other)` | Compares two versions. |
| `Stamp.parse(text)`, `Version.parse(text)` | Read what `"{stamp}"` or `"{version}"` wrote, or fail with a `ParseError` that says where. |

A stamp is written as its two trees. `(1,0):(3,(2,0))` owns the left half of the line, and its counts are 3 on that half, 2 on the next quarter and 0 on the last. A version is the part after the colon. Both can be fields of a `Json` or `Bytes` type, where they're kept as that text.

## Using it safely
- **Seed once.** Stamps from different seeds can't be compared meaningfully.
- **Use each stamp in one place.** Don't go on with a copy of a stamp, one that was joined into another, or one from an old backup. Its changes can pass for old news, and be thrown away. Fork a new one instead. A message with a stamp in it is a copy too if it arrives twice, so [hand it over against a ticket](#setting-up-and-retiring-a-device). `join` notices an overlap between the two stamps that it's given, and `observe` notices some old copies, but nothing else checks.
- **After any restore, get a new fork** before the copy records an event, forks or sends anything. Don't wait for a refusal.
- **Save a stamp before anything from it leaves the device:** a new version, or a fork. Otherwise a crash brings back an old copy.
- **Save and send the text whole.** It has no checksum, so `1:12` that's cut short reads as the older `1:1`. A `Json` or `Bytes` record that's cut short is refused, so prefer those.
- **Check who sent a version or a stamp.** Nothing here does. `observe` believes every count outside the stamp's own portion, and `join` and `recover_from` believe them all.

## When a stamp refuses a version
Only a stamp's own events raise the counts in its portion. So `VersionAhead` means that the stamp is an old copy, such as a restored backup, or that the version is false. Nothing has changed. Observe a message's version before you compare it or use its data, and after a refusal do neither.

- **If the stamp can't be an old copy,** the version is forged or damaged. Drop the message, and go on.
- **If it may be one,** stop recording events with it. Throw it away without joining it, and get a new fork from a healthy device. That's always safe, though the old portion is never rejoined.
- **If you know that the original is gone,** and you hold the newest version that it gave out, call `stamp.recover_from(version)` and go on. Don't do that if the original forked or retired after the copy was made, since another stamp then owns some of the same portion. Nor does it help a fork of the old copy, which has to be thrown away. Never call it just because `observe` failed.

The changes that an old copy has already made have counts that were given out twice, so they can pass for old news. Once you have a new or recovered stamp, merge them with the other devices' data as you would a conflict, and record the result as a new event.

The check has two limits.
- **An old copy that has caught up by its own events goes unnoticed,** since no version is ahead of it any more. One event can be enough, however far behind it was.
- **So does a forged count in another's portion.** The stamp takes it and passes it on, and that portion's owner then refuses the versions of everyone who has heard of it. If it's `9223372036854775807`, and reaches the owner by a join or a recovery, it stops the events in that piece for good.

## Limits
Each call on a stamp or a version takes at most time in proportion to the size of its trees. An event copies the stamp's counts, which takes about a microsecond among 500 devices. A stamp that's forked again and again gets a level deeper each time, so to hand out many, keep a queue of spare stamps and fork the oldest. That way 250,000 are 18 levels deep.

- A tree can be 50,000 levels deep, natively and as JavaScript or Wasm. `fork` fails with `TooSmallToFork` sooner than go deeper, and `parse` refuses deeper text. Nothing recurses, so a deep tree needs no more stack than a shallow one.
- A count can be up to 2^63 - 1. An event fails with `CountExhausted` if every count in its portion is that high.

A replica's forks and changes fail where its stamp's would. Reading or changing one key doesn't walk or copy the others. A snapshot or a fork copies every value. A merge, or reading a snapshot, may walk the whole's version once for each value, so its time grows with the number of values times the number of devices. The same goes for an update. Making one copies just the values that it carries, and walks the given version once and each value's own version once. That takes about as long as a snapshot, or twice as long if the values are tiny. It's slower if their own versions are large: with values that were written after hearing from 500 devices it took 30 times as long, which was still less than encoding the snapshot. Limit the size of what you accept from others.

A call that fails changes nothing.

## What's proved
These hold for all stamps and versions.
- The two stamps from a fork never overlap, each owns something, and together they own what the original did. Joining them, in either order, restores the original exactly.
- A fork is refused exactly when the portion is one piece that's 50,000 levels deep, and then no way of sharing it out would have fit. No stamp or version is ever deeper than that.
- An event makes a stamp strictly later, and raises counts only in its own portion, to at most 1 above the stamp's highest. No other way of doing that would leave a smaller tree. It fails only if no event is possible, because every count in its portion is at the limit.
- A join is refused exactly when the portions overlap. Otherwise it owns both, and has the higher count at every point.
- `observe` refuses a version exactly when it has a higher count somewhere in the stamp's portion. Otherwise it keeps the higher count at every point, as `recover_from` always does. Neither changes any ownership. After a recovery, an event makes the stamp later than the version that it recovered from.
- A comparison gives the answer that comparing the counts at every point would.
- Events on both sides of a fork are concurrent.
- Every stamp and version, of any size, reads back as exactly what was written: by `parse`, by `read`, and as a field of a `Json` or `Bytes` record.
- A call that fails changes nothing. Every call ends, whatever text it's given, and none panics unless memory runs out, however deep its trees are. That includes `==`, and using a stamp or version as a key.

These hold among any number of devices that follow "Using it safely", even if messages are lost, late or repeated (`Network` in proved.stet).
- Comparisons agree in full with real causality. A stamp or version is before or equal to another exactly when the other's maker had heard of all its events. So throwing away old news never loses a change.
- A version is never refused.
- An event is never refused, since no count gets above the number of events so far.
- A new event is never before or equal to another stamp, or to a version that was sent earlier.
- Any stamp can retire into any other, and no part of the line is ever left without an owner. Once just one is left, its next event shrinks it to a single count.

These hold for all replicas, snapshots and updates.
- A write or a deletion removes all of its key's values, or just those that it names, and no others. A write adds its own under the replica's new version. Each is exactly one event, except that a deletion that removes nothing changes nothing.
- A fork or a snapshot has the same values as the replica that made it.
- Forking, writing, deleting, merging a snapshot and joining are refused exactly when a bare stamp would refuse that fork, event, `observe` or join, or else with `Diverged`. Then nothing changes.
- A merge or a join that nothing else refuses fails with `Diverged` exactly when the other side has no news, and yet has heard of one of the receiver's values and lacks it.
- No call removes or alters a value unless it makes the replica's version later, whatever it's given.
- An update has its maker's version, and carries exactly the values whose versions aren't before or equal to the given one.
- Merging an update fails with `VersionAhead` or `Diverged` exactly when merging the whole snapshot would. Otherwise it fails with `MissingValues` exactly when it leaves out a value that the receiver hasn't heard of. A failure changes nothing.
- An update that's accepted has the same effect as the whole snapshot. Merging it again succeeds, and changes nothing.
- `get` returns each of the key's values once, in an order that depends only on their versions. `keys` and `conflicts` list just the right keys, in byte order.
- No key is ever without a value, and no value's version is beyond the whole's, even after reading or merging something false.
- Saving takes two steps, and each can be undone exactly: copying a replica, snapshot or update into a plain record, and writing that as JSON or bytes. The two together are only tested.
- Every call ends, and none panics unless memory runs out. That includes `==`, saving, and reading any text or bytes.

These hold among any number of replicas that follow "Using it safely", even if snapshots and updates are lost, late or repeated (`Fleet` in proved/fleet.stet).
- Each holds a value exactly when it has heard of its write, and of no change that removed it. So no write is thrown away unless a device that held it changed its key, and no late snapshot or update brings a removed value back.
- Those with equal versions give the same answers to `get`, `keys` and `conflicts`.
- No write, deletion, snapshot or join is ever refused.
- An update is never refused if it was made since a version that's before or equal to its receiver's. Any other can only fail with `MissingValues`.

### Where the proofs stop
- They suppose that memory doesn't run out, and that the caller has left enough stack for a few calls. They rely on the claims of Stet's own libraries.
- They're about the Stet source, and not the JavaScript or Wasm that's made from it.
- Those about many devices suppose that there's one seed, that no stamp or replica is reused, and that every version, snapshot and update really came from one of the devices. Keeping to that is up to you. Otherwise data can be lost without any error.
- **They also suppose that each value arrives just as it was written.** If you add a field to your value's type, a device with the older app drops it from the JSON that it reads, and passes the value on without it. Its version is the same, so no later sync brings the field back. To prevent that, give the type a `json.Unknown` field from the start.
- A replica's calls are proved with `Int` values, and its JSON and bytes with `Text`. The code never looks inside a value, but your own type's format is up to you.
- JSON and bytes are proved for sample records, written by `encode` and read by `try_decode`. That leaves out `json.decode`, which the examples use, your own record's other fields, and any limit that your server puts on a message's size.
- Your program's `must not panic` can't use the proofs that nothing panics, and so rejects these calls. `must only panic explicitly` accepts them.

## What's only tested
- That malformed text, or a record that's cut short, is refused, where and why, and that text with spaces or alike halves is accepted and tidied. The proofs only say what becomes of text that this package wrote.
- That the forked stamp keeps the left part, and which counts an event raises, and how far within that bound, when several choices are equally small.
- That a replica, a snapshot or an update reads back from end to end, with values of several types, that a value's version is refused if it's there twice, and the harm that two seeds, an old copy or a false snapshot can do (tests/saving.tests, tests/harm.tests).
- That handing over replicas against tickets loses no write, and gives no portion to two devices, even if messages are lost, late or repeated, or a replica reaches the wrong device (demo/handover.tests).
- That the values that an update leaves out aren't in its JSON, and that one new note among 1,000 takes under a tenth of the snapshot's JSON or bytes (tests/updates.tests).
- That an app which adds the package passes `stet prove --thorough` and `stet release`, with each program above and one that makes every call (slow/releases.sh), and that the steps for adding a field work (slow/new_field.sh). Each takes a few minutes, so the gate doesn't run them. Run them after changing a proof, a saved type or a program above.
- That the answers are the same as JavaScript and as Wasm, and that JSON and bytes never panic on the deepest trees. The gate runs every test in Node in both forms (test/js.sh, test/wasm.sh). No browser was tried.

Writing 100,000 keys on ten replicas and merging them through JSON has to take under 10 seconds natively, and syncing them by three updates, one since a version of the greatest depth, under 5 (test/many_records.stet). Nothing else checks how long a call takes, beyond running 100,000 values under one key, and the deepest and widest stamps (tests/depth.tests, test/largest.stet).

## How it's built
Each tree is kept as one list of its nodes (packed.stet), and every operation is a loop. model/ defines the same operations by recursion, which is easier to reason about, and never runs. The rules above are proved of those definitions, and each loop is proved to give their answers.

A replica (replica.stet) is a stamp and a map from each key and version to a value (records.stet). Its version says which writes it has heard of, so one that it has heard of and lacks was removed. That's why it needs no markers, and why a snapshot has to be whole, and an update has to name what it leaves out.

The idea is from "Interval Tree Clocks: A Logical Clock for Dynamic Systems", by Almeida, Baquero and Fonte (2008). The text and the exact counts differ from that paper's, so stamps can't be exchanged with other implementations.
