# Reviews

## 2027-01-07, at 5ed3e51
One bug, in building a program that uses the package. No call gave a wrong answer.

### What was tried
- README.md's three programs, in projects that add the package, and the demo.
- Empty, odd and 1 MB keys, malformed stamps, versions and updates, and records with a field missing or repeated. Values that are optional, floats, or replicas and updates themselves. The answers were the same natively, as JavaScript and as Wasm.
- Values that nest up to their format's limit, and saved values whose type has an `upgrade`.
- A lost update, a restored backup, two seeds, devices with different versions of an app, and 1,000 equal writes to one key merged in both orders.
- Sizes and times of snapshots and updates, for versions of 3 to 50,000 devices and up to 100,000 values.

### Bugs
**1. A program that adds the package fails `stet prove --thorough`, and then can't be released.** The last ticket's closing note had seen the first half of this.
- **Input.** With an empty `STET_CACHE`, make a project by `stet new app tool`, and remove its sample code, tests and limits. Run `stet add PATH/TO/THIS/FOLDER clocks/itc`, and put README.md's first program in src/main.stet. Run `stet check --fix`, `stet prove --thorough` and `stet release`.
- **Right answer.** All pass. SPEC.md asks for a package that other programs import, this is its own example, and the program has no claims of its own.
- **What happened.** The proof exits with 3, and the release with 1: "2 claims aren't proved (deps/clocks.itc/model/paint.stet:68, deps/clocks.itc/model/rising.stet:63)". The release still fails after the cache is emptied again. README.md's other two programs fail in the same way.
- **The order matters.** With an empty cache, a plain `stet prove` or a release passes if it comes first. A later `stet prove --thorough` still fails, and so does the next release after main.stet is edited. This project's own gate doesn't show it.

### For the owner to decide
Each is within what README.md says, or is outside what it promises, but could hurt a user.

1. **A device with an older version of the app loses new fields for others too.** The laptop writes `{"text":"rent","due":"Friday"}`. The phone, whose type doesn't have `due` yet, merges that as JSON and passes it on to the tablet, whose type does. The tablet then merges the laptop's snapshot. Their versions are equal, but the tablet has no `due`, and when the laptop retires into it, that's gone for good. Nothing fails. NOTES.md says that only an old copy or a false snapshot can have another value under the same key and version. A `json.Unknown` field in the older type prevents it.
2. **Updates save little once there are many devices,** as each value keeps a whole version, which an update has to name. Take the ticket's 10,000 notes of 250 bytes, written by devices that sync through one hub. One new note takes this much JSON:

   | Devices | Snapshot | Update |
   |-|-|-|
   | 3 | 3.0 MB | 0.4 MB |
   | 10 | 3.4 MB | 0.8 MB |
   | 50 | 5.5 MB | 2.9 MB |
   | 200 | 12.1 MB | 9.5 MB |

   Devices count even if they never write, and retiring them doesn't help. A replica that forks 200 and then writes the notes has an 8.2 MB update with no news in it, before and after all 200 rejoin. After 1,000 forks, those 2.5 MB of notes take 180 MB of memory. With 5,000 forks and 100,000 notes, the program was killed, seemingly for lack of memory. README.md's queue of spares is only described for stamps.
3. **Seeding twice deletes data with no error.** Two seeded replicas write "a" and "b", under those keys. The first merges the second's snapshot, and then has no keys at all. README.md says to seed once, but only warns that such stamps "can't be compared meaningfully".
4. **A backup from before a fork loses the new device's writes with no error.** The laptop is backed up, forks the phone, and is restored. The laptop writes "x", the phone writes "y", and each merges the other's snapshot. Neither is refused, and "y" is gone from both. README.md warns of old copies, but as losing their own writes and their original's.
5. **A program that says `must not panic` can't be released with the package,** though its calls are proved not to panic. Stet reports the `panic` in packed.stet, even for `fork`, `event` or `compare`. `must only panic explicitly` works.
6. **A merge's time is values times devices,** as README.md says. With 100,000 values, an update with one new value takes 0.8 s among 5,000 devices, and 7.7 s among 50,000. So does loading the replica.

## 2027-01-07, a second review, at 5b431fc
No new bug. The code hasn't changed since the review above, whose findings weren't tried again.

### What was tried
- A hub server that keeps its replicas in Stet's store: 100 forks and writes from 8 callers at once, odd keys, a version in a URL, an update of 10,000 notes, and a restart after a kill.
- A web page's tests, with keys such as `__proto__`, the largest count, and a key or a version that's there twice. Stamps read from CSV, and 16 forks that were written to by `cores.map` and then joined.
- An app that records its saved types by `stet accept`, and then changes them or takes a newer copy of the package.
- Replacing a device 10,000 times, in three patterns, among 2 to 50 devices.
- A retirement that arrives twice, a restored backup that forks or syncs before it's noticed, and a replica that's merged or joined with itself.
- Times of writes, deletions, snapshots, updates and merges, for 20,000 and 80,000 values, natively, as JavaScript and as Wasm.

### For the owner to decide
The first three break README.md's rule to use each stamp in one place, but in ways that an app could easily miss.

1. **A retirement that arrives twice can delete another device's writes, with no error.** The laptop writes "title" and forks the phone. The phone retires, by sending its replica as JSON, and the laptop joins that and then forks a tablet. The phone's message arrives again, as it would after a lost reply, and this join is accepted too. The laptop writes "x", the tablet writes "y", and each merges the other's snapshot. Both are at `2`, and "y" is gone. Without the fork in between, the second join fails with `Overlap`, so an app's tests would suggest that a retry is safe. README.md doesn't say how to hand over a replica if messages can be lost or repeated.
2. **One write can be enough for an old copy to go unnoticed, however far behind it is.** The laptop forks the phone, which forks the tablet and is backed up. The phone writes 50 keys, which the laptop merges, and the tablet writes one key 50 times. The restored backup merges the tablet's snapshot, and makes one write, which raises its count from 0 to 50. It and the laptop then merge each other's snapshots. Neither is refused, and all 50 keys are gone. README.md says that an old copy refuses "until its own changes have caught up", which sounds as if it would take 50.
3. **A new fork of an old copy is an old copy too, and README.md doesn't say so.** The laptop's stamp forks the phone, is backed up, and has three events, which the phone observes. The restored backup forks a tablet, and then recovers from the laptop's last version, with all of README.md's conditions met. The tablet's first event is `:before` the phone, which never heard of it. The tablet also refuses both of the others' versions. As it was never restored, README.md would have it drop those as forged.
4. **Two devices' versions can grow without limit, though every retired device rejoins.** Each new phone is forked from the old one, which then retires into the laptop, and both write and sync. After 10, 100 and 1,000 replacements, the version takes 46, 508 and 6,010 bytes, and the 50,000th fails with `TooSmallToFork`. That would matter for sessions or workers that replace one another. With stamps that are forked from the laptop instead, it takes 12 bytes after 10,000.
5. **Adding an optional field to a saved replica's values stops the app's build.** Read `data Saved { notes: Replica<Note> }` by `json.decode_saved`, with `is_saved = true` and `data Note { text: Text }`. Run `stet accept`, and add `due: Text? = none` to Note. With an empty cache, `stet check` takes 98 s, and fails with three `old-bytes` errors, one of which says that saved `Version` values may not be readable. With a `Map<Text, Note>` it passes at once. A server's store fails in the same way, and an app that only updates the package from 60f5975 gets four such errors. The old JSON does read back after the new field, once the user vouches for the package with the `Replica:same` and `Version:same` words that check prints.
