#!/bin/sh
# Proves and releases apps that add the package, as their authors would. An app proves some of the
# package's claims again, and has neither this project's cache nor its proofs/ to help.
set -eu
package=$(cd "$(dirname "$0")/.." && pwd)
work=$(mktemp -d)
trap 'rm -rf "$work"' EXIT
cd "$work"

mkdir programs
awk -v folder=programs -f "$package/test/programs.awk" "$package/README.md" "$package"/docs/*.md
sed 's|^import itc|import clocks/itc|' "$package/slow/every_call.stet" > programs/every_call.stet

export STET_CACHE="$work/cache"
stet new blank tool empty > /dev/null
(cd blank && stet add "$package" clocks/itc)

# Runs two of stet's commands on a new app with an empty cache, and again after an edit.
ship() (
  echo "== $1: $2, then $3"
  rm -rf app
  cp -R blank app
  cd app
  cp "../$1" src/main.stet
  if [ "$1" = programs/every_call.stet ]; then stet accept; fi  # It has saved types.
  rm -rf "$STET_CACHE"
  stet $2
  stet $3
  awk '{ print } /^fn main\(/ { print "  Console.print(\"edited\")" }' "../$1" > src/main.stet
  stet $2
  stet $3
)

for program in programs/*.stet; do
  ship "$program" "prove --thorough" release
  ship "$program" release "prove --thorough"
done
echo "Every app was proved and released."
