#!/bin/sh
# Runs known cases, every kind of call and the nearest misses as JavaScript and as Wasm, which have
# to imitate a fused multiply-add. slow/javascript_and_wasm.sh runs all of the tests.
set -e
for target in js wasm; do
  stet test --$target predicates.tests
  stet test --$target tests/weights.tests
  stet test --$target tests/nearer.tests
  stet test --$target tests/radii.tests
  stet test --$target tests/builds.tests
  stet test --$target rounding.tests --only "at every scale"
done
