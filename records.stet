// The values that a replica holds, found by their key and then by the version of their write.

must only panic explicitly

import ./itc { Version }

pub type Records<V: Owned> = Map<Text, Map<Version, V>>

// One of a key's values. Its version names it, in a change that removes it.
pub data Versioned<V: Owned> { value: V, version: Version }

// A map's own order depends on when its values arrived, and `compare` leaves concurrent versions
// unordered. Their text differs, and is the same on every device.
pub fn values_of<V: Owned + Copy>(records: Records<V>, key: Str) -> List<Versioned<V>> {
  held = records.get(key) else return []
  var values = held.map((version, value) => Versioned { value, version })
  if values.size > 1 { values.sort_by(each => each.version.text()) }
  values
}

pub fn add<V: Owned>(edit records: Records<V>, key: Str, version: Version, take value: V) {
  records.get_or_insert(key, Map())[version] = value
}

pub fn holds<V: Owned>(records: Records<V>, key: Str, version: Version) -> Bool {
  records.get(key) is some(held) and held.has(version)
}

// Removes the key too, if that leaves it no value.
pub fn remove<V: Owned>(edit records: Records<V>, key: Str, versions: [Version]) {
  edit held = records.get(key) else return
  for version in versions { _ = held.swap_remove(version) }
  if held.is_empty() { _ = records.swap_remove(key) }
}
