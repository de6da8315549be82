# Replicas
[README.md](../README.md) has a first example, and the rules for safe use.

## Calls
| Call | What it does |
|-|-|
| `Replica<V>.seed()` | Makes the first replica, which is empty. |
| `replica.get(key)` | Returns a list of all the key's values, each a `Versioned { value, version }`. Their order is the same on every device, and doesn't say which is newer. |
| `replica.keys()`, `replica.conflicts()` | List the keys, or just those with several values, in byte order. |
| `replica.write(key, value)` | Replaces all that this replica holds under the key. It returns the replica's new version, which the value carries. |
| `replica.write_over(key, value, versions)` | The same, but replaces only the key's values that have those versions. A version that matches none is ignored. |
| `replica.delete(key)`, `replica.delete_only(key, versions)` | Remove all the key's values, or just those, and leave no marker. One that removes nothing isn't an event. |
| `replica.snapshot()` | Returns a `Snapshot`: the replica's version and values, without its stamp. It can be copied and sent to anyone. |
| `replica.merge(snapshot)` | Hears of all that the snapshot's maker had, including removals. It fails with `VersionAhead` if this replica is an old copy or the snapshot is false, where it can tell. It fails with [`Diverged`](recovery.md#when-a-replica-refuses-a-merge) if the snapshot has no news and yet would remove a value. |
| `replica.update_since(version)` | Returns an `Update`, which is like a snapshot but leaves out each value whose version is before or equal to the given one. Any version will do. |
| `replica.merge_update(update)` | Does what merging the whole snapshot would have, including failing with `VersionAhead` or `Diverged`. It fails with `MissingValues` if the update leaves out a value that this replica hasn't heard of. |
| `replica.fork()` | Returns a replica for a new device, with the same values. |
| `replica.join(other)` | Takes over the other's portion of the clock, and merges its values. It fails with `Overlap` if their portions overlap, as a copy's does, and otherwise with `Diverged` where a merge would. |
| `replica.version()`, `snapshot.version()`, `update.version()` | Return the `Version` of all that it has heard of. |

Replicas, snapshots and updates can be fields of a `Json` or `Bytes` type whenever their values can. Reading refuses a key with no value, two values of one key with the same version, and a value whose version isn't before or equal to the whole's. A saved replica has its stamp in it, so send one only to [set up or retire a device](handover.md).

## Sending only what's new
A snapshot has every value in it. To send less, have the other device tell you its version, and send it an update since that.

```stet
import clocks/itc { Replica, Update, Version }
import json { Json }

data Request is Json { since: Version }
data Reply is Json { notes: Update<Text> }

// A real app saves each replica before its request or reply leaves the device.
fn catch_up(edit receiver: Replica<Text>, sender: Replica<Text>) {
  request = json.encode(Request { since: receiver.version() })
  reply = json.encode(Reply { notes: sender.update_since(json.decode<Request>(request).since) })
  receiver.merge_update(json.decode<Reply>(reply).notes)
}

fn main() {
  var laptop = Replica<Text>.seed()  // Only the first device does this.
  laptop.write("title", "Plan")
  var phone = laptop.fork()

  laptop.write("body", "Buy bread")
  phone.write("due", "Friday")
  catch_up(edit phone, laptop)  // This only sends "Buy bread".
  catch_up(edit laptop, phone)  // This only sends "Friday".
  Console.print(phone.keys().join(", "))  // body, due, title
  Console.print("{laptop.version() == phone.version()}")  // true
}
```

An update since a version that its receiver has had can be late or repeated, like a snapshot. You can also skip the request, and pass the version of whatever you last sent there. **But if that was lost or is late, the next update may fail with `MissingValues`,** and so may one that was meant for another device. Nothing has changed, and later updates are likely to fail too until the values arrive. So have the receiver ask again with its own version:

```stet
phone.merge_update(update) catch MissingValues(_) { catch_up(edit phone, laptop) }
```

An update still has the key and version of each value that it leaves out, since that's how its receiver tells those from the ones that were removed. So it saves little if your values are no bigger than their keys and versions, as happens [among many devices](limits.md#how-much-an-update-saves).

## Resolving a conflict
Values that were written unaware of each other stay side by side, even equal ones, and `conflicts()` lists their keys. `get` them, pick one or combine them, and pass that to `write_over` with the versions that you read, as README.md's example does. To drop some and keep the rest, use `delete_only`. If two devices both resolve a conflict, their answers are a new one.

Name versions in the same way whenever a merge can happen between reading a value and changing it, as when someone is editing. A plain `write` or `delete` would also remove whatever arrived meanwhile.
