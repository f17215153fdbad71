#!/bin/sh
# Solves damaged arrays up to the largest that takes about a minute, with the built program $PROGRAM.
set -eu

for elements in 1024 2048; do
  dead=$(seq -s ' ' 5 97 $((elements - 1)))
  printf 'fail %s\nbeam 40\n' "$dead" | "$PROGRAM" --elements "$elements" |
    grep -E -o '"peak_sidelobe_db":-(30|29\.9[0-9]?),'
done

# Each of these takes two searches: for gain at the design level, and for a grating lobe's edge.
printf 'fail 5\nbeam 0\n' | "$PROGRAM" --elements 1024 --spacing 0.3 |
  grep -E -o '"peak_sidelobe_db":-(30|29\.9[4-9]),'
printf 'fail 5\nbeam 86\n' | "$PROGRAM" --elements 1024 |
  grep -E -o '"peak_sidelobe_db":-(28|27\.9[2-9]),'

# Each of these takes a whole search for a width.
printf 'fail 5 40\nbeam 20 limit -35\n' | "$PROGRAM" --elements 1024 |
  grep -E -o '"peak_sidelobe_db":-35(\.0[0-9])?,.*"widened_pct":15,'
printf 'fail 5 40\nbeam 20 limit -80\n' | "$PROGRAM" --elements 1024 | grep -o limit_unmet

# This one is measured again once it's fitted to the range.
printf 'fail 5 40\nbeam 20\n' | "$PROGRAM" --elements 1024 --range 31.5 |
  grep -E -o '"peak_sidelobe_db":-28\.2[0-9]?,"gain_db":-1\.31,'

# This one takes more tries, each with a whole search.
printf 'fail 5 40\nbeam 20 limit -40\n' | "$PROGRAM" --elements 1024 --range 20 |
  grep -E -o '"peak_sidelobe_db":-40(\.0[0-9])?,.*"widened_pct":56,'
