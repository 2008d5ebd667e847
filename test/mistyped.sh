#!/bin/sh
# Gives the built program, $PROGRAM, every kind of name that can't be saved to, for the text, the
# plate or both. It must exit with 1, print nothing, and leave the folder just as it was.
set -eu

mkdir work
cd work
mkdir folder
echo earlier > old
echo other > file
ln -s old to_old
ln -s new to_new
ln -s folder to_folder
ln -s missing/name to_missing

# A folder's own time is left out, since trying a name makes and removes a temporary file there.
contents() { ls -AlR | awk '/^d/ { $6 = $7 = $8 = "" } { print }'; cat old file; }
before=$(contents)

fails_cleanly() {
  status=0
  "$PROGRAM" --floors 10 "$@" > ../printed 2> ../complaint || status=$?
  if [ "$status" != 1 ] || [ -s ../printed ] || [ "$(contents)" != "$before" ]; then
    echo "$* exited with $status, printed $(wc -c < ../printed) bytes, and left:"
    ls -AlR
    exit 1
  fi

  test -s ../complaint
}

for bad in missing/name missing/ missing/../old folder/missing/name to_missing file/name file/ \
    /dev/missing/name folder folder/ to_folder . /dev; do
  fails_cleanly --out "$bad"
  fails_cleanly --plate "$bad"
  for other in old new to_old to_new folder/new /dev/stdout "$bad"; do
    fails_cleanly --out "$bad" --plate "$other"
    fails_cleanly --plate "$bad" --out "$other"
  done
done
