#!/bin/sh
set -e
# Compares the times of searches that should cost about the same, with an optimized build.
. test/support/work.sh
build_and_enter bench/shapes.stet shapes
for shape in reordered reloaded renumbered repeated one-field; do ./shapes $shape; done
