#!/bin/sh
# Checks that README.md's program for handing over a replica is the one that demo/ tests.
set -e
shown=$(sed -n '/^### Setting up and retiring/,/^```$/p' README.md | sed '1,/^```stet$/d; $d')
tested=$(sed '1,2d; s|^import itc|import clocks/itc|' demo/handover.stet)
[ "$shown" = "$tested" ] || { echo "README.md's program differs from demo/handover.stet"; exit 1; }
