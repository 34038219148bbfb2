#!/bin/sh
# Takes the million-world archive to sheets and back, on the processor's real vector instructions.
set -e

folder=$(mktemp -d)
trap 'rm -r "$folder"' EXIT

for option in "" --no-avx512; do
  stet build bench/sheets.stet $option -o "$folder/sheets"
  timeout 60 "$folder/sheets" > "$folder/report"
  cat "$folder/report"
  grep -q '^1,000,000 sheets were written in' "$folder/report"
  grep -q '^all came back in' "$folder/report"
  grep -q '^a typo in each was found in' "$folder/report"
  grep -q '^worlds of 0 to 79 bytes, and one of 20 MB, came back in' "$folder/report"
done
