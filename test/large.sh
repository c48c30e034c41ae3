#!/bin/sh
set -e
# Finds the rules that are planted in a million rows, with an optimized build.
. test/support/work.sh
build_and_enter bench/main.stet bench
./bench --rows 1000000 --fields 3
./bench --rows 1000000 --fields 3 --strength 1
