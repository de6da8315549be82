#!/bin/sh
# Runs every test, and the largest stamps, as JavaScript on Node's ordinary stack.
set -e
stet test --js
stet run test/largest.stet --js
