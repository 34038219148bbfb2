#!/bin/sh
# Takes the million-world archive to sheets and back, on the processor's real vector instructions.
set -e

folder=$(mktemp -d)
trap 'rm -r "$folder"' EXIT

for option in "" --no-avx512; do
  stet build test_programs/sheets.stet $option -o "$folder/sheets"
  timeout 60 "$folder/sheets" > "$folder/report"
  cat "$folder/report"
  for form in unnumbered numbered; do
    grep -q "^$form: 1,000,000 sheets came back, and a typo in each was found$" "$folder/report"
    grep -q "^$form: worlds of 0 to 79 bytes, and one of 20 MB, came back$" "$folder/report"
  done
  grep -q '^a run of 20 million digits was refused$' "$folder/report"
  grep -q '^two million empty rows were skipped$' "$folder/report"
done
