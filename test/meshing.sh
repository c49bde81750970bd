#!/bin/sh
# Runs the meshing benchmark's calls through the built program, at a size that no test reaches. The
# checksums cover every sign and stage. Those of the clouds without weights came from the package
# before it was tuned. Those of atoms and a crystal came later, from the tuned package, so for them
# the program also checks the owners that its walks find. Their checksums with radii are those with
# weights, as rounding these squares changes no answer.
set -e
count=${1:-30000}
stet build bench/meshing.stet -o tmp/meshing-check
tmp/meshing-check "$count" > tmp/meshing-check.txt
awk '$4 == "calls" { print $1, $2, $7 }' tmp/meshing-check.txt | diff "bench/checksums-$count.txt" -
