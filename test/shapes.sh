#!/bin/sh
set -e
# Compares the times of searches that should cost about the same, with an optimized build.
work=$(mktemp -d)
trap 'rm -rf "$work"' EXIT
stet build bench/shapes.stet -o "$work/shapes"
for shape in reordered reloaded renumbered ranked sought; do "$work/shapes" $shape; done
