#!/bin/sh
# Runs the built program, $PROGRAM, on the largest suppositions. It starts in an empty folder.
set -eu

# The tallest tower, with every rivet named that really fell. Other hands then drop others.
"$PROGRAM" --floors 102 > true
caught=$(sed -n 's/^  | No\. \([0-9,]*\), .*/--caught \1/p' true | tr -d ,)
"$PROGRAM" --floors 102 $caught --out supposed --plate plate.svg
dropped=$(grep -c '^  | No\. ' supposed)
grep -q "^Rivets dropped: $dropped, not $(grep -c '^  | No\. ' true)\.$" supposed
test "$(grep -o 'class="fall"' plate.svg | wc -l)" -eq "$dropped"
test "$(grep -c 'Caught after all, by' supposed)" = "$(grep -c ': caught after all\.$' supposed)"

# The shortest, with every rivet named that was heated.
heated=$("$PROGRAM" --floors 10 | awk '/^  Heated \.\.\./ { print $NF }' | tr -d ,)
"$PROGRAM" --floors 10 $(seq -f '--caught %.0f' "$heated") > supposed
grep -q '^None was dropped' supposed
test "$(grep -c -e ': caught after all\.$' -e ': would not have fallen anyway\.$' supposed)" = "$heated"

# Each count for the tallest tower is what the difference then goes without.
"$PROGRAM" --floors 102 --weigh | tr -d , | sed -n 's/^  No\. \([0-9]*\): \([0-9]*\) .*/\1 \2/p' > counts
test "$(wc -l < counts)" -eq 5
while read -r number count; do
  "$PROGRAM" --floors 102 --caught "$number" --difference > difference
  test "$(awk '/^[A-Z]/ { heading = $0 } /^  / && heading == "We go without:"' difference | wc -l)" -eq "$count"
done < counts
