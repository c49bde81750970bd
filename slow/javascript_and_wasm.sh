#!/bin/sh
# Runs all of the tests as JavaScript and as Wasm, which takes several minutes. Run it from the
# project's top.
set -e
stet test --js
stet test --wasm
