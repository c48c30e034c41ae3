#!/bin/sh
set -e
# Finds the rules that are planted in a million rows, with an optimized build.
work=$(mktemp -d)
trap 'rm -rf "$work"' EXIT
stet build bench/main.stet -o "$work/bench"
"$work/bench" --rows 1000000 --fields 3
"$work/bench" --rows 1000000 --fields 3 --strength 1
