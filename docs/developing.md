# How it's built
Each tree is kept as one list of its nodes (packed.stet), and every operation is a loop. model/ defines the same operations by recursion, which is easier to reason about, and never runs. The rules in README.md are proved of those definitions, and each loop is proved to give their answers.

A replica (replica.stet) is a stamp and a map from each key and version to a value (records.stet). Its version says which writes it has heard of, so one that it has heard of and lacks was removed. That's why it needs no markers, and why a snapshot has to be whole, and an update has to name what it leaves out.

The idea is from "Interval Tree Clocks: A Logical Clock for Dynamic Systems", by Almeida, Baquero and Fonte (2008). The text and the exact counts differ from that paper's, so stamps can't be exchanged with other implementations.

## Where the claims are
A claim about one call is on that call. Those about several are in these files.

| File | What it has |
|-|-|
| proved.stet | The promises about stamps, alone and among many devices |
| proved/saving.stet | The promises that what's saved reads back |
| proved/replica_calls.stet | The promises about any one replica, whatever it's sent |
| proved/fleet.stet | The promises about many replicas that sync |
| proved/fleet_lemmas.stet | The steps that prove those |

## Where a test goes
| Place | What belongs there |
|-|-|
| x.tests, beside x.stet | Tests of that one module, which can use its private names |
| tests/ | Tests of the whole package as a user sees it, with a file for each subject |
| tests/helpers/ | Helpers that several files use. They're in a .stet file if a program in test/ needs them too |
| test/ | Scripts and built programs, for the largest inputs, other targets and these pages. `stet test --scripts` runs them, and so does the gate |
| slow/ | Scripts that take minutes, which the gate doesn't run. Run each with `sh` |

model/, the spec functions and the tests' slow models often look like the code that they check. Keep them apart from it, or one slip would change both.

## What apps record
An app's `stet accept` records the package's saved types, and all the code that reads and checks them. That includes private names, such as `Held` and `can_be_held` in records.stet and `Tree.size` in model/tree.stet. After even a local name there changes, an app has to run `stet accept` again before it can release. Renaming `Held` fails its `stet check`. So try such a change on an app that has recorded the package as it was.
