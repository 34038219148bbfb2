#!/bin/sh
# Takes the million-world archive to codes and back, in an optimized build. A .tests file runs vector
# code a lane at a time, so it takes a script to try the processor's real vector instructions.
set -e

folder=$(mktemp -d)
trap 'rm -r "$folder"' EXIT

# On a processor with AVX-512, only the second build runs the AVX2 code that most players have.
for option in "" --no-avx512; do
  stet build test_programs/codes.stet $option -o "$folder/codes"
  timeout 60 "$folder/codes" > "$folder/report"
  cat "$folder/report"
  grep -q '^1,000,000 worlds, .* all came back$' "$folder/report"
  grep -q '^a typo in each code was reported where it was made$' "$folder/report"
  grep -q '^worlds of 0 to 79 bytes, and one of 20 MB, came back$' "$folder/report"
  grep -q '^each wrong length and wrong ending was reported$' "$folder/report"
  grep -q '^each stray was reported, at each place in short codes and long ones$' "$folder/report"
done
