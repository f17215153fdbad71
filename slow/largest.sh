#!/bin/sh
# Solves damaged arrays up to the largest that takes about a minute, with the built program $PROGRAM.
set -eu

for elements in 1024 2048; do
  dead=$(seq -s ' ' 5 97 $((elements - 1)))
  printf 'fail %s\nbeam 40\n' "$dead" | "$PROGRAM" --elements "$elements" |
    grep -E -o '"peak_sidelobe_db":-(30|29\.9[0-9]?),'
done
