# Notes

## Rules that must always hold

### Stamps
1. The two stamps from a fork never own the same part of the line, and each owns something. Joining them gives back exactly the stamp that was forked. A fork is refused only where no way of sharing out the portion would keep within the limit on depth.
2. An event makes a stamp strictly later, only raises counts in the stamp's own portion, and leaves the tree of counts as small as it can be. It's refused only if none of those counts can go higher.
3. A join is refused exactly when the two stamps own some of the same line. Otherwise no ownership and no event is lost.
4. `observe` refuses a version exactly when it has a higher count than the stamp somewhere in the stamp's own portion.

### Replicas
5. A write is one event, and so is a deletion that removes something. Each removes all that the replica holds under its key, or else just the values that it names. Nothing else is an event. A replica's fork or event is refused exactly when its stamp's would be.
6. Every key has a value, no two of a key's values have the same version, and each value's version is before or equal to the whole's. In an update, that includes the values that it leaves out. Reading refuses a replica, snapshot or update that breaks this.
7. A replica never hands out its stamp, and a removed value or key leaves no marker.
8. An update carries no value whose version is before or equal to the one that it was made since, and carries all the others. Making one never fails, and changes nothing. One that's accepted does exactly what the whole snapshot would have.
9. Merging a snapshot or an update, or joining a replica, is refused exactly when one of these applies, and with the first that does.
   - The stamp would refuse to observe the version (`VersionAhead`), or in a join, to join the other stamp (`Overlap`).
   - An update leaves out a value that the whole snapshot would have brought (`MissingValues`).
   - The other side's version is before or equal to the receiver's, and yet the merge would remove a value (`Diverged`).

### Among devices that share one seed, and reuse no stamp or replica
These hold however late or repeated a message is.

10. A change is "before" or "equal" to another exactly when the other's maker had heard of all its events. Changes that were made unaware of each other are "concurrent".
11. A replica holds a value exactly when it has heard of its write and of no change that removed it. So those with equal versions read alike, in the same order.
12. No version, snapshot or join is refused. An update can only be refused with `MissingValues`, and not if it was made since a version that its receiver has or once had.
13. Handing over a replica against a ticket, as demo/handover.stet does, loses no write and gives no portion to two devices, even if messages are lost and either side restarts. Devices need no names.

### Every call
14. A call that fails changes nothing. No input makes one panic, however deep it is, and each gives the same answer natively, as JavaScript and as Wasm.
15. A stamp, version, replica, snapshot or update that's saved or sent reads back exactly, whatever its size, and whichever version of the package wrote it.
16. A call on a stamp or a version takes time at most in proportion to the size of its trees. Reading or changing one key doesn't walk or copy the others. For trees of a given size, a merge's time grows in proportion to the number of values, even if they're all under one key.
17. Making or merging an update takes about as long as it does for the whole snapshot, or less. Making one has to read each value's own version, which a snapshot doesn't, but it walks the given version only once.

### Apps
18. An app that adds the package passes `stet prove --thorough` and `stet release`, in either order, with an empty cache.

## Other rules
- A count isn't a number of events. An event only raises counts by more than 1 if that makes the tree smaller.
- A stamp's fork, join, `observe` or recovery isn't an event. A fork is `:equal` to its parent.
- `parse` accepts ASCII spaces, tabs and line breaks around tokens, leading zeros in counts, and halves that are alike, such as `(2,2)`, and tidies them. It refuses a stamp that owns nothing.
- A key's values are read in the byte order of their versions' text, so `10` comes before `9`.
- A write or deletion that's given an empty list of versions removes nothing.
- A deletion that removes nothing is never refused, even if the counts are exhausted.
- If a snapshot has another value under a key and version that the replica already holds, the replica keeps its own. Such a snapshot can come from an old copy, a second seed or an older app that drops a field, or be false.
- Reading a replica, snapshot or update accepts its keys and values in any order, and refuses a key that's there twice. Equal replicas may write theirs in different orders.
- In an update's JSON, `null` stands in the place of each value that's left out.
