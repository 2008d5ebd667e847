#!/bin/sh
# Runs the built program, $PROGRAM, on the shortest and tallest towers. It starts in an empty folder.
set -eu

for floors in 10 102; do
  for seed in -9223372036854775808 0 1 2 3 4 5 9223372036854775807; do
    "$PROGRAM" --seed "$seed" --floors "$floors" > printed
    "$PROGRAM" --seed "$seed" --floors "$floors" --out saved --plate plate.svg
    cmp printed saved
    test "$(grep -c '^Heated ' printed)" = "$floors"
    grep -q '^Persons hurt: none' printed

    # The audit, the daybook and the plate all have the same number of dropped rivets.
    dropped=$(awk '/^  Dropped \.\.\./ { print $NF }' printed)
    test "$(grep -c '^  | No\. ' printed)" = "$dropped"
    test "$(grep -o 'class="fall"' plate.svg | wc -l)" -eq "$dropped"
  done
done
