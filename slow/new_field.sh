#!/bin/sh
# Adds an optional field to the notes of an app that has recorded its saved types, and checks that
# after the steps in docs/new-field.md the app builds, and reads what it saved before.
set -eu
package=$(cd "$(dirname "$0")/.." && pwd)
work=$(mktemp -d)
trap 'rm -rf "$work"' EXIT
cd "$work"

export STET_CACHE="$work/cache"
stet new app tool empty > /dev/null
cd app
stet add "$package" clocks/itc

write_app() {
  { cat; echo "data Note { $1 }"; } > src/main.stet <<'END'
import clocks/itc { Replica }
import json { Json }

data Saved { notes: Replica<Note> }

Saved is Json { is_saved = true }

fn main() {
  text = `{"notes":{"stamp":"1:1","records":{"a":{"1":{"value":{"text":"rent"}}}}}}`
  notes = json.decode_saved<Saved>(text).notes
  for key in notes.keys() {
    for each in notes.get(key) { Console.print("{key} at {each.version}: {each.value}") }
  }
}

END
}

write_app "text: Text"
stet accept

vouch=$(grep '^stet accept src/main.stet ' "$package/docs/new-field.md")

# Vouching for the package mustn't hide a change that would lose the app's own data.
for fields in "text: Text, due: Text" "body: Text? = none"; do
  write_app "$fields"
  if $vouch > ../refusal 2>&1; then exit 1; fi
  grep 'old-bytes: .*`Note\.' ../refusal
done

write_app "text: Text, due: Text? = none"
rm -rf "$STET_CACHE"
$vouch
stet check
stet release
out/main
[ "$(out/main)" = 'a at 1: Note { text: "rent", due: none }' ]
