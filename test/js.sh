#!/bin/sh
# Runs every test, and the largest stamps and replicas, as JavaScript on Node's ordinary stack.
set -e
stet test --js
stet run test/largest.stet --js
stet run test/many_records.stet --js -- untimed
