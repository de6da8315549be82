// Checks that work in a built program, which has no `expect`, as well as in a test.

import bytes { Bytes }
import itc { Stamp, Version }
import json { Json }

pub data Wrong { what: Text }

pub fn check(holds: Bool, what: Str) {
  if not holds { fail Wrong { what } }
}

pub data Saved is Json, Bytes { stamp: Stamp, version: Version }

// Checks the stamp and its version, as text, JSON and bytes.
pub fn check_reads_back(stamp: Stamp, what: Str) {
  saved = Saved { stamp, version: stamp.version() }
  check(Stamp.parse("{stamp}") == stamp, "{what} stamp reads back")
  check(Version.parse("{saved.version}") == saved.version, "{what} version reads back")
  check(json.try_decode<Saved>(json.encode(saved)) == saved, "{what} stamp's JSON reads back")
  check(bytes.try_decode<Saved>(bytes.encode(saved)) == saved, "{what} stamp's bytes read back")
}
