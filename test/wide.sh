#!/bin/sh
set -e
# Shortlists a wide table, whose dropped rules would take tens of gigabytes if they were kept.
. test/support/work.sh
build_and_enter bench/wide.stet wide
./wide
