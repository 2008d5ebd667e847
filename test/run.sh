#!/bin/sh
# Runs the built program, $PROGRAM, on the tallest tower. It starts in an empty folder.
set -eu

"$PROGRAM" --floors 102 > printed
"$PROGRAM" --floors 102 --out saved
cmp printed saved
test "$(grep -c '^Heated ' printed)" = 102
