#!/bin/sh
# Tests the built program, $PROGRAM. It runs in an empty folder.
set -eu

"$PROGRAM" > out
grep -q '^1 0.86$' out
