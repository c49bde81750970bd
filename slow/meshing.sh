#!/bin/sh
# The same check at a million points, which takes a few minutes. Run it from the project's top.
exec sh test/meshing.sh 1000000
