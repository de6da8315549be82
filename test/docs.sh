#!/bin/sh
# Checks the programs that README.md and docs/ show.
set -e

# The one that hands over a replica is the one that demo/ tests.
shown=$(sed '1,/^```stet$/d; /^```$/,$d' docs/handover.md)
tested=$(sed '1,2d; s|^import itc|import clocks/itc|' demo/handover.stet)
[ "$shown" = "$tested" ] || { echo "docs/handover.md differs from demo/handover.stet"; exit 1; }

# Each prints what the comments on its prints say.
rm -rf tmp/shown
mkdir -p tmp/shown
sed 's|^import clocks/itc|import itc|' README.md docs/*.md |
  awk -v folder=tmp/shown -f test/programs.awk
for program in tmp/shown/*.stet; do
  expected=$(sed -n 's|^ *Console\.print(.*)  // ||p' "$program")
  printed=$(stet run "$program")
  [ "$printed" = "$expected" ] || { echo "$program printed: $printed"; exit 1; }
done
rm -r tmp/shown
