#!/bin/sh
# Sends the text and the plate of the built program, $PROGRAM, to one file. It starts in an empty
# folder.
set -eu

status=0
"$PROGRAM" --floors 10 --plate both > both || status=$?
test "$status" = 2
