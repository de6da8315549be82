# itc
This Stet package keeps records in sync among devices that come and go, without any registry of names. It uses interval tree clocks to tell which changes came first, and which were made unaware of each other. So a newer value replaces an older one, and values that conflict are both kept for your app to resolve.

Add the package with `stet add PATH/TO/THIS/FOLDER clocks/itc`. That warns of panics, a guard and some loops, which [its proofs rule out](#what-stet-add-warns-of).

## Keeping records in sync
Each device keeps a **replica**, which is its own map from text keys to values of your type. The first device **seeds** its replica, and each new device gets one by **forking** any other. A device that retires **joins** its replica to any other.

Devices sync by sending each other **snapshots**, which may be lost, late or repeated, or smaller [**updates**](docs/replicas.md#sending-only-whats-new). Each has a **version**, which stands for all the changes that its maker had heard of.

```stet
import clocks/itc { Replica, Snapshot }
import json { Json }

data Message is Json { notes: Snapshot<Text> }

fn main() {
  var laptop = Replica<Text>.seed()  // Only the first device does this.
  laptop.write("title", "Plan")
  var phone = laptop.fork()

  laptop.write("title", "Plan A")
  phone.write("title", "Plan B")
  message = json.encode(Message { notes: phone.snapshot() })  // Save the phone before you send this.
  laptop.merge(json.decode<Message>(message).notes)

  titles = laptop.get("title")  // Neither write knew of the other, so both are kept.
  Console.print(titles.map(each => each.value).join(", "))  // Plan B, Plan A

  laptop.write_over("title", "Plan A and B", titles.map(each => each.version))
  phone.merge(laptop.snapshot())
  Console.print(phone.get("title").map(each => each.value).join(", "))  // Plan A and B
}
```

To run this, make an app with `stet new app tool empty`, and add the package to it. Put the program in src/main.stet, and run `stet run src/main.stet`.

demo/main.stet is a longer example, in which three devices sync some lists and resolve a conflict. To see it, run `stet build demo/main.stet -o tmp/demo && tmp/demo` in this folder.

The clock inside a replica is called a **stamp**. Most apps only need replicas, but you can [use stamps by themselves](docs/stamps.md).

## Using it safely
These rules apply to both replicas and stamps. **If you break one, data can be lost on every device, without any error.** The package refuses some mistakes, but [many go unnoticed](docs/recovery.md#what-goes-unnoticed).

1. **Seed once.** Starting an app on two devices before pairing them makes two seeds. They use the same versions for different changes, so they can't be compared meaningfully.
2. **Never go on with an old copy.** That's a second copy of a replica or a stamp, one that was joined into another, one from a backup, or a fork of any of those. It gives out versions that are already in use, so its changes can pass for old news, and its next sync can delete all that the original wrote since. A backup from before a fork can also lose the new device's writes. Get a new fork instead.
3. **After any restore, [replace the replica](docs/recovery.md#replacing-a-replica) with a new fork** before it writes, forks or sends anything. Until then, only read it. Don't wait for a refusal, since one write can be enough to hide an old copy, however far behind it is. The package can't tell that it was restored, so your app has to. If backups can be restored without its knowing, keep the replica out of them, and back up just the keys and values.
4. **Save before you send.** Save a replica or a stamp before its version, a snapshot, an update or a fork leaves the device. Otherwise a crash brings back an old copy.
5. **Take a replica or a stamp only once.** Send one only to set up or retire a device. A message that arrives twice makes a copy, so [hand it over against a ticket](docs/handover.md).
6. **Check who sent a message, and that it's undamaged.** Nothing here does, and a false snapshot can remove every value. Limit the size of what you accept, too.
7. **Save and send the text whole.** A stamp's or a version's text has no checksum, so `1:12` that's cut short reads as the older `1:1`. A `Json` or `Bytes` record that's cut short is refused, so prefer those.
8. **With bare stamps, send all the data that a version stands for.** [Syncing records one at a time](docs/stamps.md#why-records-cant-be-synced-one-at-a-time) loses some.
9. **Give your values' type a `json.Unknown` field from the start,** if it may ever gain a field. Otherwise [an older app drops the new one](docs/new-field.md#devices-with-the-older-app) from the values that it passes on.

Two things cost more than you might expect. First, [stamps keep growing](docs/limits.md#how-stamps-grow) if each new phone is forked from the last, which then retires into another device. Second, [updates save little](docs/limits.md#how-much-an-update-saves) among many devices.

## What's proved
These rules use a few more terms. Each stamp owns a **portion** of a line, and keeps **counts** of events all along that line, both as small trees. An **event** is one change. A message has **news** if its version isn't before or equal to its receiver's.

### Stamps
These hold for all stamps and versions.
- The two stamps from a fork never overlap, each owns something, and together they own what the original did. Joining them, in either order, restores the original exactly.
- A fork is refused exactly when the portion is one piece that's 50,000 levels deep, and then no way of sharing it out would have fit. No stamp or version is ever deeper than that.
- An event makes a stamp strictly later, and raises counts only in its own portion, to at most 1 above the stamp's highest. No other way of doing that would leave a smaller tree. It fails only if no event is possible, because every count in its portion is at the limit.
- A join is refused exactly when the portions overlap. Otherwise it owns both, and has the higher count at every point.
- `observe` refuses a version exactly when it has a higher count somewhere in the stamp's portion. Otherwise it keeps the higher count at every point, as `recover_from` always does. Neither changes any ownership. After a recovery, an event makes the stamp later than the version that it recovered from.
- A comparison gives the answer that comparing the counts at every point would.
- Events on both sides of a fork are concurrent.
- Every stamp and version, of any size, reads back as exactly what was written: by `parse`, by `read`, and as a field of a `Json` or `Bytes` record.
- A call that fails changes nothing. Every call ends, whatever text it's given, and none panics unless memory runs out, however deep its trees are. That includes `==`, and using a stamp or version as a key.

These hold among any number of devices that follow "Using it safely", even if messages are lost, late or repeated (`Network` in proved.stet).
- Comparisons agree in full with real causality. A stamp or version is before or equal to another exactly when the other's maker had heard of all its events. So throwing away old news never loses a change.
- A version is never refused.
- An event is never refused, since no count gets above the number of events so far.
- A new event is never before or equal to another stamp, or to a version that was sent earlier.
- Any stamp can retire into any other, and no part of the line is ever left without an owner. Once just one is left, its next event shrinks it to a single count.

### Replicas
These hold for all replicas, snapshots and updates.
- A write or a deletion removes all of its key's values, or just those that it names, and no others. A write adds its own under the replica's new version. Each is exactly one event, except that a deletion that removes nothing changes nothing.
- A fork or a snapshot has the same values as the replica that made it.
- Forking, writing, deleting, merging a snapshot and joining are refused exactly when a bare stamp would refuse that fork, event, `observe` or join, or else with `Diverged`. Then nothing changes.
- A merge or a join that nothing else refuses fails with `Diverged` exactly when the other side has no news, and yet has heard of one of the receiver's values and lacks it.
- No call removes or alters a value unless it makes the replica's version later, whatever it's given.
- An update has its maker's version, and carries exactly the values whose versions aren't before or equal to the given one.
- Merging an update fails with `VersionAhead` or `Diverged` exactly when merging the whole snapshot would. Otherwise it fails with `MissingValues` exactly when it leaves out a value that the receiver hasn't heard of. A failure changes nothing.
- An update that's accepted has the same effect as the whole snapshot. Merging it again succeeds, and changes nothing.
- `get` returns each of the key's values once, in an order that depends only on their versions. `keys` and `conflicts` list just the right keys, in byte order.
- No key is ever without a value, and no value's version is beyond the whole's, even after reading or merging something false.
- Saving takes two steps, and each can be undone exactly: copying a replica, snapshot or update into a plain record, and writing that as JSON or bytes. The two together are only tested.
- Every call ends, and none panics unless memory runs out. That includes `==`, saving, and reading any text or bytes.

These hold among any number of replicas that follow "Using it safely", even if snapshots and updates are lost, late or repeated (`Fleet` in proved/fleet.stet).
- Each holds a value exactly when it has heard of its write, and of no change that removed it. So no write is thrown away unless a device that held it changed its key, and no late snapshot or update brings a removed value back.
- Those with equal versions give the same answers to `get`, `keys` and `conflicts`.
- No write, deletion, snapshot or join is ever refused.
- An update is never refused if it was made since a version that's before or equal to its receiver's. Any other can only fail with `MissingValues`.

### What `stet add` warns of
`stet add` doesn't prove a package's claims, so it reports 2 calls of `panic`, 1 unproved guard and 6 loops that may not terminate. Two functions rule those out: `every_call_ends` in proved.stet for stamps and versions, and `every_replica_call_ends` in proved/replica_calls.stet for replicas, snapshots and updates. They make the package's calls with any arguments, and each has two claims.
- `claim never panics` rules out both calls of `panic`, which would mean that a walk had left its tree, and the guard, which is on a counter in such a walk.
- `claim terminates` says that every loop ends.

To prove them again in your own app, run `stet prove deps`.

### Where the proofs stop
- They suppose that memory doesn't run out, and that the caller has left enough stack for a few calls. They rely on the claims of Stet's own libraries.
- They're about the Stet source, and not the JavaScript or Wasm that's made from it.
- Those about many devices suppose that there's one seed, that no stamp or replica is reused, and that every version, snapshot and update really came from one of the devices. They also suppose that each value arrives just as it was written, and isn't changed by an older app. Keeping to that is up to you.
- A replica's calls are proved with `Int` values, and its JSON and bytes with `Text`. The code never looks inside a value, but your own type's format is up to you.
- JSON and bytes are proved for sample records, written by `encode` and read by `try_decode`. That leaves out `json.decode`, which the examples use, your own record's other fields, and any limit that your server puts on a message's size.
- Your program's `must not panic` can't use the proofs that nothing panics, and so rejects these calls. `must only panic explicitly` accepts them.

## What's only tested
- That malformed text, or a record that's cut short, is refused, where and why, and that text with spaces or alike halves is accepted and tidied. The proofs only say what becomes of text that this package wrote.
- That the forked stamp keeps the left part, and which counts an event raises, and how far within that bound, when several choices are equally small.
- That a replica, a snapshot or an update reads back from end to end, with values of several types, that a value's version is refused if it's there twice, and the harm that two seeds, an old copy or a false snapshot can do (tests/saving.tests, tests/harm.tests).
- That handing over replicas against tickets loses no write, and gives no portion to two devices, even if messages are lost, late or repeated, or a replica reaches the wrong device (demo/handover.tests).
- That the values that an update leaves out aren't in its JSON, and that one new note among 1,000 takes under a tenth of the snapshot's JSON or bytes (tests/updates.tests).
- That each program here and in docs/ prints what its comments say (test/docs.sh), and that stamps grow or stay small as docs/limits.md says (tests/harm.tests).
- That an app which adds the package passes `stet prove --thorough` and `stet release`, with each program here and in docs/, and one that makes every call (slow/releases.sh), and that the steps for adding a field work (slow/new_field.sh). Each takes a few minutes, so the gate doesn't run them. Run them after changing a proof, a saved type or one of those programs.
- That the answers are the same as JavaScript and as Wasm, and that JSON and bytes never panic on the deepest trees. The gate runs every test in Node in both forms (test/js.sh, test/wasm.sh). No browser was tried.

Writing 100,000 keys on ten replicas and merging them through JSON has to take under 10 seconds natively, and syncing them by three updates, one since a version of the greatest depth, under 5 (test/many_records.stet). Nothing else checks how long a call takes, beyond running 100,000 values under one key, and the deepest and widest stamps (tests/depth.tests, test/largest.stet).

## Where to read more
- [Replicas](docs/replicas.md) lists every call, and shows how to send only what's new and how to resolve a conflict.
- [Setting up and retiring a device](docs/handover.md) has a program that hands over a replica safely.
- [When devices disagree](docs/recovery.md) says what to do after a refusal or a restore, and what goes unnoticed.
- [Adding a field to your values](docs/new-field.md) gets your app past the errors that Stet then reports.
- [Stamps](docs/stamps.md) shows how to use the clocks without a replica.
- [Limits](docs/limits.md) says how large things get, and how long calls take.
- [How it's built](docs/developing.md) is for someone who wants to change the package.
