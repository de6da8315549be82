#!/bin/sh
# Checks that the program in docs/handover.md is the one that demo/ tests.
set -e
shown=$(sed '1,/^```stet$/d; /^```$/,$d' docs/handover.md)
tested=$(sed '1,2d; s|^import itc|import clocks/itc|' demo/handover.stet)
[ "$shown" = "$tested" ] || { echo "docs/handover.md differs from demo/handover.stet"; exit 1; }
