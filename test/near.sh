#!/bin/sh
# Asks the built program, $PROGRAM, about every keeper under the tallest tower. It starts in an empty
# folder.
set -eu

"$PROGRAM" --floors 102 --out book --plate plate.svg
sed -n '/KEPT BY/,/^$/p' book | sed 1d | cut -c 22-40 | grep '^[A-Za-z]' > keepers
test "$(wc -l < keepers)" -eq 12

# Each name is taken as the survey prints it, and asking leaves the plate as it was.
while read -r keeper; do
  "$PROGRAM" --floors 102 --near "$keeper" --out list --plate asked.svg
  test "$(head -n 1 list)" = "NEAREST TO $(echo "$keeper" | tr a-z A-Z)"
  test "$(grep -c '^  No\. .* ft\.$' list)" -eq 3
  cmp plate.svg asked.svg
done < keepers
