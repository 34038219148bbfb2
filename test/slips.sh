#!/bin/sh
# Makes a million slips of each kind in sheets, which takes an optimized build.
set -e

folder=$(mktemp -d)
trap 'rm -r "$folder"' EXIT

stet build test_programs/slips.stet -o "$folder/slips"
timeout 120 "$folder/slips" > "$folder/report"
cat "$folder/report"
grep -q '^every kind of slip was nearly always caught$' "$folder/report"
