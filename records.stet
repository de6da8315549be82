// The values that a replica holds, found by their key and then by the version of their write.

must only panic explicitly

import ./itc { Version }

pub type Records<V: Owned> = Map<Text, Map<Version, Held<V>>>

// JSON can hold some types, such as a `T??`, as a record's field but not as a map's value.
pub data Held<V: Owned> { value: V }

// One of a key's values. Its version names it, in a change that removes it.
pub data Versioned<V: Owned> { value: V, version: Version }

// A map's own order depends on when its values arrived, and `compare` leaves concurrent versions
// unordered. Their text differs, and is the same on every device.
pub fn values_of<V: Owned + Copy>(records: Records<V>, key: Str) -> List<Versioned<V>> {
  held = records.get(key) else return []
  var values = held.map((version, each) => Versioned { value: each.value, version })
  if values.size > 1 { values.sort_by(each => each.version.text()) }
  values
}

pub fn add<V: Owned>(edit records: Records<V>, key: Str, version: Version, take value: V) {
  records.get_or_insert(key, Map())[version] = Held { value }
}

pub fn holds<V: Owned>(records: Records<V>, key: Str, version: Version) -> Bool {
  records.get(key) is some(held) and held.has(version)
}

// Removes the key too, if that leaves it no value.
pub fn remove<V: Owned>(edit records: Records<V>, key: Str, versions: [Version]) {
  edit held = records.get(key) else return
  for version in versions { _ = held.swap_remove(version) }
  if held.is_empty() { _ = records.swap_remove(key) }
}

// Each side has heard of just the writes that are within its version. So if it lacks a value that
// it has heard of, that value was removed, and no marker is needed to say so.
pub fn merge<V: Owned + Copy>(
  edit ours: Records<V>,
  our_version: Version,
  theirs: Records<V>,
  their_version: Version,
) {
  for key, edit held in ours {
    held.retain((version, _) => holds(theirs, key, version) or not version.is_within(their_version))
  }

  ours.retain((_, held) => not held.is_empty())
  for key, held in theirs {
    for version, each in held {
      if not version.is_within(our_version) { add(edit ours, key, version, each.value) }
    }
  }
}
