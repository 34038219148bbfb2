#!/bin/sh
# Runs the million-world archive in an optimized build. The other tests run vector code a lane at a
# time, so this is the one that tries the processor's real vector instructions.
set -e

folder=$(mktemp -d)
trap 'rm -r "$folder"' EXIT

stet build bench/archive.stet -o "$folder/archive"
timeout 60 "$folder/archive" > "$folder/report"
cat "$folder/report"
grep -q '^1,000,000 worlds, .* all came back$' "$folder/report"
grep -q '^a typo in each code was reported where it was made$' "$folder/report"
grep -q '^worlds of 0 to 79 bytes, and one of 20 MB, came back$' "$folder/report"
