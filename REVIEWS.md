# Reviews

## 2027-01-07, at 5ed3e51
One bug, in building a program that uses the package. No call gave a wrong answer.

### What was tried
- README.md's three programs, in projects that add the package, and the demo.
- Empty, odd and 1 MB keys, malformed stamps, versions and updates, and records with a field missing or repeated. Values that are optional, floats, or replicas and updates themselves. The answers were the same natively, as JavaScript and as Wasm.
- Values that nest up to their format's limit, and saved values whose type has an `upgrade`.
- A lost update, a restored backup, two seeds, devices with different versions of an app, and 1,000 equal writes to one key merged in both orders.
- Sizes and times of snapshots and updates, for versions of 3 to 50,000 devices and up to 100,000 values.

### Bugs
**1. A program that adds the package fails `stet prove --thorough`, and then can't be released.** The last ticket's closing note had seen the first half of this.
- **Input.** With an empty `STET_CACHE`, make a project by `stet new app tool`, and remove its sample code, tests and limits. Run `stet add PATH/TO/THIS/FOLDER clocks/itc`, and put README.md's first program in src/main.stet. Run `stet check --fix`, `stet prove --thorough` and `stet release`.
- **Right answer.** All pass. SPEC.md asks for a package that other programs import, this is its own example, and the program has no claims of its own.
- **What happened.** The proof exits with 3, and the release with 1: "2 claims aren't proved (deps/clocks.itc/model/paint.stet:68, deps/clocks.itc/model/rising.stet:63)". The release still fails after the cache is emptied again. README.md's other two programs fail in the same way.
- **The order matters.** With an empty cache, a plain `stet prove` or a release passes if it comes first. A later `stet prove --thorough` still fails, and so does the next release after main.stet is edited. This project's own gate doesn't show it.

### For the owner to decide
Each is within what README.md says, or is outside what it promises, but could hurt a user.

1. **A device with an older version of the app loses new fields for others too.** The laptop writes `{"text":"rent","due":"Friday"}`. The phone, whose type doesn't have `due` yet, merges that as JSON and passes it on to the tablet, whose type does. The tablet then merges the laptop's snapshot. Their versions are equal, but the tablet has no `due`, and when the laptop retires into it, that's gone for good. Nothing fails. NOTES.md says that only an old copy or a false snapshot can have another value under the same key and version. A `json.Unknown` field in the older type prevents it.
2. **Updates save little once there are many devices,** as each value keeps a whole version, which an update has to name. Take the ticket's 10,000 notes of 250 bytes, written by devices that sync through one hub. One new note takes this much JSON:

   | Devices | Snapshot | Update |
   |-|-|-|
   | 3 | 3.0 MB | 0.4 MB |
   | 10 | 3.4 MB | 0.8 MB |
   | 50 | 5.5 MB | 2.9 MB |
   | 200 | 12.1 MB | 9.5 MB |

   Devices count even if they never write, and retiring them doesn't help. A replica that forks 200 and then writes the notes has an 8.2 MB update with no news in it, before and after all 200 rejoin. After 1,000 forks, those 2.5 MB of notes take 180 MB of memory. With 5,000 forks and 100,000 notes, the program was killed, seemingly for lack of memory. README.md's queue of spares is only described for stamps.
3. **Seeding twice deletes data with no error.** Two seeded replicas write "a" and "b", under those keys. The first merges the second's snapshot, and then has no keys at all. README.md says to seed once, but only warns that such stamps "can't be compared meaningfully".
4. **A backup from before a fork loses the new device's writes with no error.** The laptop is backed up, forks the phone, and is restored. The laptop writes "x", the phone writes "y", and each merges the other's snapshot. Neither is refused, and "y" is gone from both. README.md warns of old copies, but as losing their own writes and their original's.
5. **A program that says `must not panic` can't be released with the package,** though its calls are proved not to panic. Stet reports the `panic` in packed.stet, even for `fork`, `event` or `compare`. `must only panic explicitly` works.
6. **A merge's time is values times devices,** as README.md says. With 100,000 values, an update with one new value takes 0.8 s among 5,000 devices, and 7.7 s among 50,000. So does loading the replica.
