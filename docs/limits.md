# Limits
- A tree can be 50,000 levels deep, natively and as JavaScript or Wasm. `fork` fails with `TooSmallToFork` sooner than go deeper, and `parse` refuses deeper text. Nothing recurses, so a deep tree needs no more stack than a shallow one.
- A count can be up to 2^63 - 1. An event fails with `CountExhausted` if every count in its portion is that high.

A replica's forks and changes fail where its stamp's would. A call that fails changes nothing.

## How stamps grow
A stamp that's forked again and again gets a level deeper each time, so to hand out many, keep a queue of spare stamps and fork the oldest. That way 250,000 are 18 levels deep.

Stamps can keep growing even though every retired device rejoins. That happens if each new phone is forked from the last, which then retires into the laptop. After 1,000 phones, the laptop's stamp takes 10 kB. If each is forked from the laptop instead, it takes 16 bytes.

## How much an update saves
Updates save little among many devices. An update names the version of each value that it leaves out, and versions grow with the number of devices, even those that never write. In one trial among 100 devices, one edit to 10,000 notes sent 5.0 MB, against the snapshot's 7.6 MB. Retiring devices doesn't shrink the versions of values that were already written.

## How long calls take
Each call on a stamp or a version takes at most time in proportion to the size of its trees. An event copies the stamp's counts, which takes about a microsecond among 500 devices.

Reading or changing one key doesn't walk or copy the others. A snapshot or a fork copies every value. A merge, or reading a snapshot, may walk the whole's version once for each value, so its time grows with the number of values times the number of devices. The same goes for an update.

Making an update copies just the values that it carries, and walks the given version once and each value's own version once. That takes about as long as a snapshot, or twice as long if the values are tiny. It's slower if their own versions are large: with values that were written after hearing from 500 devices it took 30 times as long, which was still less than encoding the snapshot.
