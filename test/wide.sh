#!/bin/sh
set -e
# Shortlists a wide table, whose dropped rules would take tens of gigabytes if they were kept.
work=$(mktemp -d)
trap 'rm -rf "$work"' EXIT
stet build bench/wide.stet -o "$work/wide"
"$work/wide"
