#!/bin/sh
# Runs the examples and every kind of call as JavaScript and as Wasm, which have to imitate a fused
# multiply-add. slow/javascript_and_wasm.sh runs all of the tests.
set -e
for target in js wasm; do
  stet test --$target predicates.tests
  stet test --$target tests/builds.tests
done
