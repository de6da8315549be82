# Notes

## Open questions
None.

## Rules that must always hold
1. Two stamps from a fork never own the same part of the line, and each owns something.
2. Joining the two stamps from a fork gives back exactly the stamp that was forked.
3. An event makes a stamp strictly later, and only raises counts in the stamp's own portion. It's refused only if none of those counts can go higher.
4. An event leaves the tree of counts as small as it can be.
5. A join is refused exactly when the two stamps own some of the same line, and then nothing changes. Otherwise no ownership and no event is lost.
6. A change is "before" or "equal" to another exactly when the other's maker had heard of all its events. Changes that were made unaware of each other are "concurrent".
7. A stamp or version that's saved or sent reads back as the same one, whatever its size.
8. A fork is refused only where no way of sharing out the portion would keep within the limit on depth.
9. `observe` refuses a version exactly when it has a higher count than the stamp somewhere in the stamp's own portion, and then nothing changes.
10. Among devices that share one seed and reuse no stamp, no version is ever refused, however late or repeated it is.
11. No text and no stamp makes a call panic for its depth, and every call gives the same answer natively, as JavaScript and as Wasm.
12. A call on a stamp or a version takes time at most in proportion to the size of its trees.
13. Among replicas that share one seed, with none reused, each holds a value exactly when it has heard of its write and of no change that removed it. So those with equal versions read alike, in the same order. None refuses a snapshot, or an update since a version that it has or once had, and none ever fails with `Diverged`.
14. A write is one event, and so is a deletion that removes something. Each removes all that the replica holds under its key, or else just the values that it names. Nothing else is an event.
15. A replica's fork, change, merge of a snapshot or join is refused exactly when its stamp's fork, event, `observe` or join would be, or else by rule 22. A call that fails changes nothing, and no input makes one panic, on any target.
16. Every key has a value, no two of a key's values have the same version, and each value's version is before or equal to the whole's. In an update, that includes the values that it leaves out. Reading refuses a replica, snapshot or update that breaks this, and any other reads back exactly.
17. A replica never hands out its stamp, and a removed value or key leaves no marker.
18. Reading or changing one key doesn't walk or copy the others. For trees of a given size, a merge's time grows in proportion to the number of values, even if they're all under one key.
19. An update carries no value whose version is before or equal to the one that it was made since, and carries all the others. Making one never fails, and changes nothing.
20. Merging an update does exactly what merging the whole snapshot would have, including a refusal with `VersionAhead` or `Diverged`. The one exception is that it fails with `MissingValues`, and changes nothing, if the snapshot would have brought a value that the update leaves out.
21. Making or merging an update takes about as long as it does for the whole snapshot, or less. Making one has to read each value's own version, which a snapshot doesn't, but it walks the given version only once.
22. A snapshot, update or joined replica whose version is before or equal to the receiver's never removes a value. One that would is refused with `Diverged`, unless another refusal applies, and nothing changes.
23. All that an earlier version of the package saved still reads back.
24. An app that adds the package passes `stet prove --thorough` and `stet release`, in either order, with an empty cache.
25. Handing over a replica in README.md's way loses no write and gives no portion to two devices, even if messages are lost, late or repeated and either side restarts. Devices need no names.

## Other rules
- The stamp that's forked keeps the left part of its portion, and the new one gets the right.
- Stamps and versions are ordinary values, which can be copied, compared with `==` and used as keys.
- A count isn't a number of events. An event may raise counts by more than 1, if that makes the tree smaller.
- Forking, joining, observing and recovering aren't events. A fork is `:equal` to its parent.
- `parse` accepts ASCII spaces, tabs and line breaks around tokens, leading zeros in counts, and halves that are alike, such as `(2,2)`, and tidies them. It refuses a stamp that owns nothing.
- A key's values are read in the byte order of their versions' text. That says nothing about which is newer.
- A write or deletion that's given an empty list of versions removes nothing.
- A deletion that removes nothing is never refused, even if the counts are exhausted.
- If a snapshot has another value under a key and version that the replica already holds, the replica keeps its own. Only an old copy's snapshot or a false one can.
- Reading a replica, snapshot or update accepts its keys and values in any order, and refuses a key that's there twice. Equal replicas may write theirs in different orders.
- An update has the key and version of each value that it leaves out. In JSON, `null` stands in the value's place.
- If an update is both ahead of an old copy and missing values, the failure is `VersionAhead`.
