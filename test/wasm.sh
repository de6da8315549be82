#!/bin/sh
# Runs every test, and the largest stamps, as Wasm on Node's ordinary stack.
set -e
stet test --wasm
stet run test/largest.stet --wasm
