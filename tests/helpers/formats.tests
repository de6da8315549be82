// What tests do with a value's JSON and bytes.

import bytes { Bytes }
import json { Json }

pub fn read_back<T: Json + Bytes<bytes.Anywhere> + Owned>(value: T, as_json: Bool) -> T {
  if as_json { return json.decode<T>(json.encode(value)) }
  bytes.try_decode<T>(bytes.encode(value)) else panic("the bytes were refused")
}

pub fn expect_refusal_if_cut_short<T: Json + Bytes<bytes.Anywhere> + Owned>(value: T) {
  text = json.encode(value)
  for size in 0..text.size { expect json.try_decode<T>(text[..size]) is none }

  packed = bytes.encode(value)
  for size in 0..packed.size { expect bytes.try_decode<T>(packed[..size]) is none }
}

// Sets each of the value's bytes to every number in turn, and returns all that can still be read.
pub fn readable_after_damage<T: Bytes<bytes.Anywhere> + Owned>(value: T) -> List<T> {
  packed = bytes.encode(value)
  var readable = List<T>()
  for at in 0..packed.size {
    for byte in 0..=255 {
      var damaged = copy packed
      damaged[at] = u8(byte)
      if bytes.try_decode<T>(damaged) is some(survivor) { readable.push(survivor) }
    }
  }

  readable
}
