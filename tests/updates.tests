// Replicas that sync by updates, as a user of the package sees them.

import itc { Replica, Update, Version }
import json

// The laptop writes "apple" under "title", at version 1, and then forks the phone.
fn laptop_and_phone() -> (Replica<Text>, Replica<Text>) {
  var laptop = Replica<Text>.seed()
  expect "{laptop.write("title", "apple")}" == "1"
  phone = laptop.fork()
  (laptop, phone)
}

// Returns the values that are in the update's JSON, as in "apple cheese".
fn carried(update: Update<Text>) -> Text {
  text = json.encode(update)
  ["apple", "bread", "cheese"].filter(value => text.contains(value)).join(" ")
}

// The laptop is at 2, with "apple" at 1, "bread" at (2,1) and "cheese" at (1,2).
fn carried_since(version: Str) -> Text {
  var (laptop, phone) = laptop_and_phone()
  laptop.write("body", "bread")
  phone.write("body", "cheese")
  laptop.merge(phone.snapshot())
  update = laptop.update_since(Version.parse(version))
  expect "{update.version()}" == "2"
  carried(update)
}

test carried_since {
  "0"             => "apple bread cheese"
  "(9,0)"         => "apple bread cheese"
  "1"             => "bread cheese"
  "(2,1)"         => "cheese"
  "(1,2)"         => "bread"
  "(1,9)"         => "bread"
  "(2,(9,1))"     => "cheese"
  "((9,1),(2,3))" => "bread"
  "2"             => ""
  "7"             => ""
}
