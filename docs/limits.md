# Limits
Each call on a stamp or a version takes at most time in proportion to the size of its trees. An event copies the stamp's counts, which takes about a microsecond among 500 devices. A stamp that's forked again and again gets a level deeper each time, so to hand out many, keep a queue of spare stamps and fork the oldest. That way 250,000 are 18 levels deep.

- A tree can be 50,000 levels deep, natively and as JavaScript or Wasm. `fork` fails with `TooSmallToFork` sooner than go deeper, and `parse` refuses deeper text. Nothing recurses, so a deep tree needs no more stack than a shallow one.
- A count can be up to 2^63 - 1. An event fails with `CountExhausted` if every count in its portion is that high.

A replica's forks and changes fail where its stamp's would. Reading or changing one key doesn't walk or copy the others. A snapshot or a fork copies every value. A merge, or reading a snapshot, may walk the whole's version once for each value, so its time grows with the number of values times the number of devices. The same goes for an update. Making one copies just the values that it carries, and walks the given version once and each value's own version once. That takes about as long as a snapshot, or twice as long if the values are tiny. It's slower if their own versions are large: with values that were written after hearing from 500 devices it took 30 times as long, which was still less than encoding the snapshot. Limit the size of what you accept from others.

A call that fails changes nothing.
