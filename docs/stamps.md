# Stamps
Each device keeps a stamp, which owns a portion of a line and has event counts for all of it. Stamps fork and join as replicas do, and shrink again as devices rejoin. [The rules for safe use](../README.md#using-it-safely) apply to them too.

```stet
import clocks/itc { Stamp, Version }

fn main() {
  var laptop = Stamp.seed()  // Only the first device does this.
  var phone = laptop.fork()

  phone.event()
  Console.print("{laptop.compare(phone)}")  // before
  laptop.event()
  Console.print("{laptop.compare(phone)}")  // concurrent

  message = "{phone.version()}"  // Send this along with the phone's change.
  laptop.observe(Version.parse(message))
  Console.print("{laptop.compare(phone)}")  // after

  laptop.join(phone)  // The phone retires.
  Console.print("{laptop}")  // 1:1
}
```

| Call | What it does |
|-|-|
| `Stamp.seed()` | Makes the first stamp, which owns the whole line. |
| `stamp.fork()` | Keeps the left part of the stamp's portion, and returns a new stamp that owns the right. |
| `stamp.event()` | Records a change. |
| `stamp.join(other)` | Takes over the other's portion and events. It fails with `Overlap` if they own any of the same line. |
| `stamp.compare(other)` | Returns `:before`, `:after`, `:equal` or `:concurrent`. Unlike `==`, it ignores what they own. |
| `stamp.version()` | Returns a `Version`: the stamp's counts without its portion, to keep with data or to send. |
| `stamp.observe(version)` | Hears of a version's events, as when a message arrives. It fails with `VersionAhead` if the version has a higher count anywhere in the stamp's own portion. |
| `stamp.recover_from(version)` | Hears of a version even if it's ahead, so that an old copy can take the place of its original. Read [when that's safe](recovery.md#when-a-stamp-refuses-a-version) first. |
| `version.compare(other)` | Compares two versions. |
| `Stamp.parse(text)`, `Version.parse(text)` | Read what `"{stamp}"` or `"{version}"` wrote, or fail with a `ParseError` that says where. |

A stamp is written as its two trees. `(1,0):(3,(2,0))` owns the left half of the line, and its counts are 3 on that half, 2 on the next quarter and 0 on the last. A version is the part after the colon. Both can be fields of a `Json` or `Bytes` type, where they're kept as that text. They're ordinary values, which can be copied, compared with `==` and used as keys.

## Why records can't be synced one at a time
Observing a version means hearing of *every* change before it. Say that a laptop changes a title and then a body. The phone gets only the body, observes its version, and changes the title. The laptop's title, at `(1,0)`, is now "before" the phone's, at `2`, and is thrown away unseen. So send all the data that a version stands for, or use a replica.
