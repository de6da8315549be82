#!/bin/sh
# Runs every test, and the largest stamps and replicas, as Wasm on Node's ordinary stack.
set -e
stet test --wasm
stet run test/largest.stet --wasm
stet run test/many_records.stet --wasm -- untimed
