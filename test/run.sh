#!/bin/sh
# Tests the output and exit codes of the built program, $PROGRAM. It runs in an empty folder.
set -eu

# Runs a command, saves what it prints in the files out and err, and checks its exit code.
expect_exit() {
  expected_code=$1
  shift
  code=0
  "$@" > out 2> err || code=$?
  if [ "$code" != "$expected_code" ]; then
    echo "$*: expected exit code $expected_code, but got $code: $(cat err)"
    exit 1
  fi
}

expect_text() {
  grep -qF -- "$2" "$1" || { echo "expected '$2' in $1, but got: $(cat "$1")"; exit 1; }
}

mkdir tree
printf 'a\r\n' > tree/a
expect_exit 0 "$PROGRAM" tree
expect_text out crlf

# Pipes and links are never opened or followed, and nothing in the tree changes.
mkdir outside
printf 'a\n' > outside/b
mkfifo tree/pipe
ln -s ../outside tree/out
ln -s . tree/loop
ln -s /dev/zero tree/zero
ls -lR --full-time tree > before
expect_exit 0 timeout 20 "$PROGRAM" tree
expect_text out 'Examined 1 text file.'
expect_text out 'Set aside 3 symbolic links, 1 pipe, socket or device.'
ls -lR --full-time tree | diff before -

# The top itself may be a link.
ln -s tree link
expect_exit 0 "$PROGRAM" link
expect_text out 'Examined 1 text file.'

# OUT can't be in the tree by way of a link, or be a link itself.
mkdir tree/sub
ln -s tree/sub inside
ln -s tree/new dangling
ls -lR --full-time tree > before
for folder in link/copies inside/copies inside/../copies dangling dangling/ tree outside; do
  expect_exit 2 "$PROGRAM" --convert "$folder" tree
  expect_text err "$folder"
  [ ! -s out ]
done
expect_exit 2 "$PROGRAM" --convert tree/copies link
ls -lR --full-time tree | diff before -

# A link in the tree that leads out of it is a way to somewhere else.
expect_exit 0 "$PROGRAM" --convert tree/out/copies tree
[ -d outside/copies ]

# Of two runs that want the same OUT, one gets it, and the other writes nothing.
mkdir race
for n in $(seq 100); do printf '\357\273\277%s\n' "$n" > "race/$n"; done
"$PROGRAM" --convert won --to-utf8 race > first 2> /dev/null &
"$PROGRAM" --convert won --to-utf8 race > second 2> /dev/null || true
wait
[ "$(cat first second | grep -c ': utf-8, lf$')" = 100 ]
[ "$(cat won/* | sort -n)" = "$(seq 100)" ]

# A path may be longer than the system allows in one call.
python3 -c '
import os
for level in range(300):
    os.mkdir("deep-enough-to-be-long")
    os.chdir("deep-enough-to-be-long")
open("file", "w").write("a\r")'
expect_exit 0 "$PROGRAM" deep-enough-to-be-long
expect_text out ' cr '
printf 'a\n' | tee deep-enough-to-be-long/1 > deep-enough-to-be-long/2
expect_exit 0 "$PROGRAM" --convert deep-copies deep-enough-to-be-long
expect_exit 0 "$PROGRAM" deep-copies
expect_text out ' lf '
rm -r deep-enough-to-be-long deep-copies

# Two names that an .editorconfig can't tell apart.
printf 'a\n' > "tree/$(printf '\202')"
printf 'a\r\n' > "tree/$(printf '\351')"
expect_exit 1 "$PROGRAM" --editorconfig tree
expect_text err 'no pattern can single out \x82'

expect_exit 3 sh -c '"$PROGRAM" tree > /dev/full'

expect_exit 2 "$PROGRAM" missing
expect_text err 'no such file or folder'

expect_exit 0 "$PROGRAM" --help
expect_text out usage
