#!/bin/sh
# Sends the text and the plate of the built program, $PROGRAM, to files by every kind of name. It
# starts in an empty folder.
set -eu

"$PROGRAM" --floors 10 --plate plate > book
ln -s one link

status=0
"$PROGRAM" --floors 10 --plate both > both || status=$?
test "$status" = 2

for text in '--out one' '--out ./one' '--out link' '>> one' '>> link' '--out /dev/stdout >> one'; do
  # If they would share a file, the command is refused and the file is left alone.
  for plate in one ./one link; do
    echo earlier > one
    status=0
    eval '"$PROGRAM" --floors 10 --plate "$plate"' "$text" || status=$?
    if [ "$status" != 2 ] || [ "$(cat one)" != earlier ]; then
      echo "--plate $plate $text exited with $status, and left $(wc -c < one) bytes"
      exit 1
    fi
  done

  # Otherwise both arrive whole.
  : > one
  eval '"$PROGRAM" --floors 10 --plate two' "$text"
  cmp one book
  cmp two plate
done

# A new file that's named for both is refused too. It isn't left behind, and a link to it stays.
rm one
for text in one ./one link; do
  for plate in one ./one link; do
    status=0
    "$PROGRAM" --floors 10 --plate "$plate" --out "$text" || status=$?
    test "$status" = 2
    test ! -e one
    test -L link
  done
done

# Nothing can be lost here.
"$PROGRAM" --floors 10 --plate /dev/null > /dev/null
"$PROGRAM" --floors 10 --plate /dev/stdout --out one | cmp - plate
"$PROGRAM" --floors 10 --plate two --out /dev/stdout | cmp - book

# One reader can take the plate from a named pipe, and then the text from another.
mkfifo first second
timeout 20 cat first second > piped &
timeout 20 "$PROGRAM" --floors 10 --plate first --out second
wait $!
cat plate book | cmp - piped
