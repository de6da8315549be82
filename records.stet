// The values that a replica holds, found by their key and then by the version of their write.

must only panic explicitly

import type_parts { Optional }
import ./itc { Version }

// One key's entries are called siblings.
type Entries<T: Owned> = Map<Text, Map<Version, T>>

pub type Records<V: Owned> = Entries<Held<V>>

// Records with none in place of each value that's left out. Its key and version have to stay, or a
// merge would take it for one that was removed.
pub type Abridged<V: Owned> = Entries<Held<V>?>

// Wraps one value, since JSON can hold some types, such as a `T??`, as a record's field but not as
// a map's value. Apps record this name with their saved types, and wouldn't build if it changed.
pub data Held<V: Owned> { value: V }

// Lets one merge read both whole records and abridged ones.
trait Entry: Owned {
  type Value: Owned

  // Returns the value, unless it's left out.
  carried(self) -> read Self.Value?
}

pub Held<V: Owned> is Entry {
  Value = V

  fn carried(self) -> read V? { @value }
}

pub Optional<T: Entry> is Entry {
  Value = T.Value

  fn carried(self) -> read T.Value? { (try self).carried() }
}

// One of a key's values. Its version names it, in a change that removes it.
pub data Versioned<V: Owned> { value: V, version: Version }

// A snapshot, an update or a joined replica has no news, and yet would remove a value. Every
// removal is an event, so the two sides must mean different events by the same version.
pub data Diverged {}

Diverged is Shown {
  fn text(self) -> Text {
    "the other side has no news but would remove a value, so the devices were probably seeded "
      + "separately, or one is an old copy such as a restored backup, or the message is false"
  }
}

// The claims are written in terms of this.
pub spec fn value_at<V: Owned>(records: Records<V>, key: Str, version: Version) -> V? {
  if records.get(key) is some(siblings) and siblings.get(version) is some(each) {
    each.value
  } else {
    none
  }
}

pub spec fn carried_at<V: Owned>(records: Abridged<V>, key: Str, version: Version) -> V? {
  if records.get(key) is some(siblings) and siblings.get(version) is some(some(each)) {
    each.value
  } else {
    none
  }
}

pub spec fn has_entry<T: Owned>(records: Entries<T>, key: Str, version: Version) -> Bool {
  records.get(key) is some(siblings) and siblings.has(version)
}

pub spec fn has_no_empty_key<T: Owned>(records: Entries<T>) -> Bool {
  every _, siblings in records { siblings.size > 0 }
}

// Whether each key has a value, and each value's version is before or equal to the whole's.
pub spec fn is_valid<T: Owned>(records: Entries<T>, whole: Version) -> Bool {
  has_no_empty_key(records) and every key: Text {
    every version: Version {
      not has_entry(records, key, version) or version.is_within(whole)
    }
  }
}

// Apps record this code with their saved types, so even renaming `held` would hold up their next
// release.
pub fn can_be_held<T: Owned>(records: Entries<T>, whole: Version) -> Bool {
  claim result == is_valid(records, whole)

  records.all(
    (_, held) => not held.is_empty() and held.all((version, _) => version.is_within(whole))
  )
}

// A map's own order depends on when its values arrived, and `compare` leaves concurrent versions
// unordered. Their text differs, and is the same on every device.
pub fn values_of<V: Owned + Copy>(records: Records<V>, key: Str) -> List<Versioned<V>> {
  claim is_reading(result, records, key)

  siblings = records.get(key) else return []
  var values = siblings.map((version, each) => Versioned { value: each.value, version })
  if values.size > 1 { values.sort_by(each => each.version.text()) }
  prove every j in 0..values.size {
    every i in 0..j { values[i].version != values[j].version }
  }

  prove every a: Version {
    every b: Version { a == b or a.printed() != b.printed() }
  } by {
    itc.has_its_own_text(a, b)
  }

  values
}

// Whether the list has each of the key's values once, in the order of their versions' text.
pub spec fn is_reading<V: Owned>(values: [Versioned<V>], records: Records<V>, key: Str) -> Bool {
  (every each in values { identical(value_at(records, key, each.version), each.value) })
    and (every version: Version {
      value_at(records, key, version) is none or any each in values { each.version == version }
    })
    and values.strictly_sorted((a, b) => a.version.printed() < b.version.printed())
}

pub fn add<V: Owned>(edit records: Records<V>, key: Str, version: Version, take value: V) {
  claim every k: Text {
    every v: Version {
      identical(
        value_at(records, k, v),
        if k == key and v == version { value } else { value_at(old records, k, v) },
      )
    }
  }

  claim if has_no_empty_key(old records) { has_no_empty_key(records) }

  records.get_or_insert(key, Map())[version] = Held { value }
}

pub fn holds<T: Owned>(records: Entries<T>, key: Str, version: Version) -> Bool {
  claim result == has_entry(records, key, version)

  records.get(key) is some(siblings) and siblings.has(version)
}

// Removes the key too, if that leaves it no value.
pub fn remove<V: Owned>(edit records: Records<V>, key: Str, versions: [Version]) {
  claim every k: Text {
    every v: Version {
      identical(
        value_at(records, k, v),
        if k == key and versions.has(v) { none } else { value_at(old records, k, v) },
      )
    }
  }

  claim if has_no_empty_key(old records) { has_no_empty_key(records) }

  edit siblings = records.get(key) else return
  spec before = siblings
  for at, version in versions {
    invariant every v: Version {
      identical(siblings.get(v), if versions[..at].has(v) { none } else { before.get(v) })
    }

    _ = siblings.swap_remove(version)
  }

  if siblings.is_empty() { _ = records.swap_remove(key) }
}

// Leaves out each value whose version is before or equal to `since`.
pub fn abridged<V: Owned + Copy>(records: Records<V>, since: Version) -> Abridged<V> {
  claim is_abridgment(result, records, since)
  claim if has_no_empty_key(records) { has_no_empty_key(result) }

  ceiling = since.as_ceiling()
  var out: Abridged<V> = Map()
  out.reserve(records.size)
  for key, siblings in records {
    invariant if has_no_empty_key(records) { has_no_empty_key(out) }
    invariant every k: Text {
      every v: Version {
        has_entry(out, k, v) == (not _rest.has(k) and has_entry(records, k, v))
          and identical(
            carried_at(out, k, v),
            if _rest.has(k) or v.is_within(since) { none } else { value_at(records, k, v) },
          )
      }
    }

    var entries = Map<Version, Held<V>?>()
    for version, each in siblings {
      invariant every v: Version {
        entries.has(v) == (siblings.has(v) and not _rest.has(v))
          and if entries.get(v) is some(entry) {
            identical(entry, if v.is_within(since) { none } else { siblings[v] })
          }
      }

      entries[version] = if version.is_under(ceiling) { none } else { each }
    }

    out[key] = entries
  }

  out
}

pub spec fn is_abridgment<V: Owned>(part: Abridged<V>, whole: Records<V>, since: Version) -> Bool {
  every key: Text {
    every version: Version {
      has_entry(part, key, version) == has_entry(whole, key, version)
        and identical(
          carried_at(part, key, version),
          if version.is_within(since) { none } else { value_at(whole, key, version) },
        )
    }
  }
}

// Whether a value is left out that someone at this version hasn't heard of.
pub fn leaves_out_news<V: Owned>(records: Abridged<V>, heard: Version) -> Bool {
  claim result == any key: Text {
    any version: Version {
      has_entry(records, key, version)
        and carried_at(records, key, version) is none
        and not version.is_within(heard)
    }
  }

  records.any(
    (_, siblings) => siblings.any(
      (version, entry) => entry is none and not version.is_within(heard)
    )
  )
}

// Each side has heard of just the writes that are within its version. So if it lacks a value that
// it has heard of, that value was removed, and no marker is needed to say so. Only their values
// that are news are read, so the others may be left out.
pub fn merge<V: Owned + Copy, T: Entry of V>(
  edit ours: Records<V>,
  our_version: Version,
  theirs: Entries<T>,
  their_version: Version,
) fails Diverged {
  claim fails == is_diverged(old ours, our_version, theirs, their_version)
  claim if fails { identical(ours, old ours) }
  claim if has_no_empty_key(old ours) { has_no_empty_key(ours) }
  claim fails or every k: Text {
    every v: Version {
      identical(value_at(ours, k, v), match offered_at(theirs, k, v) {
        some(value) if not v.is_within(our_version) => value
        none if not has_entry(theirs, k, v) and v.is_within(their_version) => none
        else => value_at(old ours, k, v)
      })
    }
  }

  // Every removal is an event, so only a side that has some news can know of one.
  has_news = not their_version.is_within(our_version)
  if not has_news and would_drop_any(ours, theirs, their_version) { fail Diverged {} }
  if has_news { drop_removed(edit ours, theirs, their_version) }
  add_unheard(edit ours, our_version, theirs)
}

// Whether they have heard of the value's write, and yet lack it.
fn was_removed<T: Owned>(
  key: Str,
  version: Version,
  theirs: Entries<T>,
  their_version: Version,
) -> Bool {
  not holds(theirs, key, version) and version.is_within(their_version)
}

fn would_drop_any<V: Owned, T: Owned>(
  ours: Records<V>,
  theirs: Entries<T>,
  their_version: Version,
) -> Bool {
  ours.any(
    (key, siblings) => siblings.any(
      (version, _) => was_removed(key, version, theirs, their_version)
    )
  )
}

fn drop_removed<V: Owned, T: Owned>(
  edit ours: Records<V>,
  theirs: Entries<T>,
  their_version: Version,
) {
  claim has_no_empty_key(ours)
  claim every k: Text {
    every v: Version {
      identical(
        value_at(ours, k, v),
        if v.is_within(their_version) and not has_entry(theirs, k, v) {
          none
        } else {
          value_at(old ours, k, v)
        },
      )
    }
  }

  for key, edit siblings in ours {
    // The prover can find this by itself, but only after a long search.
    invariant every k: Text {
      every v: Version {
        identical(
          value_at(ours, k, v),
          if not _rest.has(k) and v.is_within(their_version) and not has_entry(theirs, k, v) {
            none
          } else {
            value_at(old ours, k, v)
          },
        )
      }
    }

    siblings.retain((version, _) => not was_removed(key, version, theirs, their_version))
  }

  ours.retain((_, siblings) => not siblings.is_empty())
}

fn add_unheard<V: Owned + Copy, T: Entry of V>(
  edit ours: Records<V>,
  our_version: Version,
  theirs: Entries<T>,
) {
  claim if has_no_empty_key(old ours) { has_no_empty_key(ours) }
  claim every k: Text {
    every v: Version {
      identical(
        value_at(ours, k, v),
        if not v.is_within(our_version) and offered_at(theirs, k, v) is some(value) {
          value
        } else {
          value_at(old ours, k, v)
        },
      )
    }
  }

  for key, siblings in theirs {
    invariant if has_no_empty_key(old ours) { has_no_empty_key(ours) }
    invariant every k: Text {
      every v: Version {
        identical(
          value_at(ours, k, v),
          if not _rest.has(k)
              and not v.is_within(our_version)
              and offered_at(theirs, k, v) is some(value) {
            value
          } else {
            value_at(old ours, k, v)
          },
        )
      }
    }

    spec before = ours
    for version, entry in siblings {
      invariant if has_no_empty_key(old ours) { has_no_empty_key(ours) }
      invariant every k: Text {
        every v: Version {
          identical(
            value_at(ours, k, v),
            if k == key
                and not _rest.has(v)
                and not v.is_within(our_version)
                and offered_at(theirs, k, v) is some(value) {
              value
            } else {
              value_at(before, k, v)
            },
          )
        }
      }

      if entry.carried() is some(value) and not version.is_within(our_version) {
        add(edit ours, key, version, value)
      }
    }
  }
}

// What a merge finds in their records. Replicas' claims don't rely on this, and check it against
// `value_at` and `carried_at`.
pub spec fn offered_at<T: Entry>(records: Entries<T>, key: Str, version: Version) -> T.Value? {
  if records.get(key) is some(siblings) and siblings.get(version) is some(entry) {
    entry.carried()
  } else {
    none
  }
}

// Whether they have no news, and yet have heard of one of our values and lack it.
pub spec fn is_diverged<V: Owned, T: Owned>(
  ours: Records<V>,
  our_version: Version,
  theirs: Entries<T>,
  their_version: Version,
) -> Bool {
  their_version.is_within(our_version) and any key: Text {
    any version: Version {
      has_entry(ours, key, version)
        and version.is_within(their_version)
        and not has_entry(theirs, key, version)
    }
  }
}

pub spec fn is_merge<V: Owned>(
  merged: Records<V>,
  ours: Records<V>,
  our_version: Version,
  theirs: Records<V>,
  their_version: Version,
) -> Bool {
  every key: Text {
    every version: Version {
      identical(
        value_at(merged, key, version),
        match (value_at(ours, key, version), value_at(theirs, key, version)) {
          (_, some(value)) if not version.is_within(our_version) => value
          (_, none) if version.is_within(their_version) => none
          (kept, _) => kept
        },
      )
    }
  }
}

pub spec fn is_abridged_merge<V: Owned>(
  merged: Records<V>,
  ours: Records<V>,
  our_version: Version,
  theirs: Abridged<V>,
  their_version: Version,
) -> Bool {
  every key: Text {
    every version: Version {
      identical(value_at(merged, key, version), match carried_at(theirs, key, version) {
        some(value) if not version.is_within(our_version) => value
        none if not has_entry(theirs, key, version) and version.is_within(their_version) => none
        else => value_at(ours, key, version)
      })
    }
  }
}
