# itc
Interval tree clocks for Stet. They tell which changes came first, and which were made unaware of each other, among devices that come and go without any registry of names.

Each device keeps a **stamp**, which owns a portion of a line and has event counts for all of it. A new device gets its stamp by forking any other, and a device that retires joins its stamp to any other. Stamps shrink again as devices rejoin.

Add the package with `stet add PATH/TO/THIS/FOLDER clocks/itc`, and then:

```stet
import clocks/itc { Stamp, Version }

fn main() {
  var laptop = Stamp.seed()  // Only the first device does this.
  var phone = laptop.fork()

  phone.event()
  Console.print("{laptop.compare(phone)}")  // before
  laptop.event()
  Console.print("{laptop.compare(phone)}")  // concurrent

  message = "{phone.version()}"  // Send this along with the phone's change.
  laptop.observe(Version.parse(message))
  Console.print("{laptop.compare(phone)}")  // after

  laptop.join(phone)  // The phone retires.
  Console.print("{laptop}")  // 1:1
}
```

demo/main.stet is a longer example, in which three devices sync a list and resolve a conflict. To see it, run `stet build demo/main.stet -o tmp/demo && tmp/demo`.

| Call | What it does |
|-|-|
| `Stamp.seed()` | Makes the first stamp, which owns the whole line. |
| `stamp.fork()` | Gives part of the stamp's portion to a new stamp, and returns that. |
| `stamp.event()` | Records a change. |
| `stamp.join(other)` | Takes over the other's portion and events. It fails with `Overlap` if they own any of the same line. |
| `stamp.compare(other)` | Returns `:before`, `:after`, `:equal` or `:concurrent`. Unlike `==`, it ignores what they own. |
| `stamp.version()` | Returns a `Version`: the stamp's counts without its portion, to keep with data or to send. |
| `stamp.observe(version)` | Hears of a version's events, as when a message arrives. It fails with `VersionAhead` if the version has a higher count anywhere in the stamp's own portion. |
| `stamp.recover_from(version)` | Hears of a version even if it's ahead, so that an old copy can take the place of its original. See below. |
| `version.compare(other)` | Compares two versions. |
| `Stamp.parse(text)`, `Version.parse(text)` | Read what `"{stamp}"` or `"{version}"` wrote, or fail with a `ParseError` that says where. |

A stamp is written as its two trees. `(1,0):(3,(2,0))` owns the left half of the line, and its counts are 3 on that half, 2 on the next quarter and 0 on the last. A version is the part after the colon. Both can be fields of a `Json` or `Bytes` type, where they're kept as that text.

## Using it safely
- **Seed once.** Stamps from different seeds can't be compared meaningfully.
- **Use each stamp in one place.** Don't go on with a copy of a stamp, one that was joined into another, or one from an old backup. Its changes can pass for old news, and be thrown away. Fork a new one instead. `join` notices an overlap between the two stamps that it's given, and `observe` notices some old copies, but nothing else checks.
- **Save a stamp before anything from it leaves the device:** a new version, or a fork. Otherwise a crash brings back an old copy.
- **Save and send the text whole.** It has no checksum, so `1:12` that's cut short reads as the older `1:1`. A `Json` or `Bytes` record that's cut short is refused, so prefer those.
- **Check who sent a version or a stamp.** Nothing here does. `observe` believes every count outside the stamp's own portion, and `join` and `recover_from` believe them all.

## When a version is refused
Only a stamp's own events raise the counts in its portion. So `VersionAhead` means that the stamp is an old copy, such as a restored backup, or that the version is false. Nothing has changed. Observe a message's version before you compare it or use its data, and after a refusal do neither.

- **If the stamp can't be an old copy,** the version is forged or damaged. Drop the message, and go on.
- **If it may be one,** stop recording events with it. Throw it away without joining it, and get a new fork from a healthy device. That's always safe, though the old portion is never rejoined.
- **If you know that the original is gone,** and you hold the newest version that it gave out, call `stamp.recover_from(version)` and go on. Don't do that if the original forked or retired after the copy was made, since another stamp then owns some of the same portion. Never call it just because `observe` failed.

The changes that an old copy has already made have counts that were given out twice, so they can pass for old news. Once you have a new or recovered stamp, merge them with the other devices' data as you would a conflict, and record the result as a new event.

The check has two limits.
- **An old copy that has caught up by its own events goes unnoticed,** since no version is ahead of it any more.
- **So does a forged count in another's portion.** The stamp takes it and passes it on, and that portion's owner then refuses the versions of everyone who has heard of it. If it's `9223372036854775807`, and reaches the owner by a join or a recovery, it stops the events in that piece for good.

## Limits
Each call takes at most time in proportion to the size of its trees. An event copies the stamp's counts, which takes about a microsecond among 500 devices. A stamp that's forked again and again gets a level deeper each time, so to hand out many, keep a queue of spare stamps and fork the oldest. That way 250,000 are 18 levels deep.

- A tree can be 50,000 levels deep, natively and as JavaScript or Wasm. `fork` fails with `TooSmallToFork` sooner than go deeper, and `parse` refuses deeper text. Nothing recurses, so a deep tree needs no more stack than a shallow one.
- A count can be up to 2^63 - 1. An event fails with `CountExhausted` if every count in its portion is that high.

A call that fails changes nothing.

## What's proved
These hold for all stamps and versions.
- The two stamps from a fork never overlap, each owns something, and together they own what the original did. Joining them, in either order, restores the original exactly.
- A fork is refused exactly when the portion is one piece that's 50,000 levels deep, and then no way of sharing it out would have fit. No stamp or version is ever deeper than that.
- An event makes a stamp strictly later, and raises counts only in its own portion, to at most 1 above the stamp's highest. No other way of doing that would leave a smaller tree. It fails only if no event is possible, because every count in its portion is at the limit.
- A join is refused exactly when the portions overlap. Otherwise it owns both, and has the higher count at every point.
- `observe` refuses a version exactly when it has a higher count somewhere in the stamp's portion. Otherwise it keeps the higher count at every point, as `recover_from` always does. Neither changes any ownership. After a recovery, an event makes the stamp later than the version that it recovered from.
- A comparison gives the answer that comparing the counts at every point would.
- Events on both sides of a fork are concurrent.
- Every stamp and version, of any size, reads back as exactly what was written: by `parse`, by `read`, and as a field of a `Json` or `Bytes` record.
- A call that fails changes nothing. Every call ends, whatever text it's given, and none panics unless memory runs out, however deep its trees are. That includes `==`, and using a stamp or version as a key.

These hold among any number of devices, whose messages may be lost, late or repeated (`Network` in proved.stet).
- Comparisons agree in full with real causality. A stamp or version is before or equal to another exactly when the other's maker had heard of all its events. So throwing away old news never loses a change.
- A version is never refused.
- An event is never refused, since no count gets above the number of events so far.
- A new event is never before or equal to another stamp, or to a version that was sent earlier.
- Any stamp can retire into any other, and no part of the line is ever left without an owner. Once just one is left, its next event shrinks it to a single count.

### Where the proofs stop
- They suppose that memory doesn't run out, and that the caller has left enough stack for a few calls. They rely on the claims of Stet's own libraries.
- They're about the Stet source, and not the JavaScript or Wasm that's made from it.
- Those about many devices suppose that there's one seed, that no stamp is reused, and that each version that's observed was really given out by one of those stamps. Keeping to that is up to you.
- JSON and bytes are proved for one record that has a stamp and a version, written by `encode` and read by `try_decode`. Another record's other fields, and any limit that your server puts on a message's size, are outside that.

## What's only tested
- That malformed text, or a record that's cut short, is refused, where and why, and that text with spaces or alike halves is accepted and tidied. The proofs only say what becomes of text that this package wrote.
- That the forked stamp keeps the left part, and which counts an event raises, and how far within that bound, when several choices are equally small.
- That the answers are the same as JavaScript and as Wasm, and that JSON and bytes never panic on the deepest trees. The gate runs every test in Node in both forms (test/js.sh, test/wasm.sh). No browser was tried.

Nothing checks how long a call takes, beyond running the deepest and widest stamps (tests/depth.tests, test/largest.stet).

## How it's built
Each tree is kept as one list of its nodes (packed.stet), and every operation is a loop. model/ defines the same operations by recursion, which is easier to reason about, and never runs. The rules above are proved of those definitions, and each loop is proved to give their answers.

The idea is from "Interval Tree Clocks: A Logical Clock for Dynamic Systems", by Almeida, Baquero and Fonte (2008). The text and the exact counts differ from that paper's, so stamps can't be exchanged with other implementations.
