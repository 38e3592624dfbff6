#!/bin/sh
# Tests the output and exit codes of the built program, $PROGRAM. It runs in an empty folder.
set -eu

# Runs a command, saves what it prints in the files out and err, and checks its exit code.
expect_exit() {
  expected_code=$1
  shift
  code=0
  "$@" > out 2> err || code=$?
  if [ "$code" != "$expected_code" ]; then
    echo "$*: expected exit code $expected_code, but got $code: $(cat err)"
    exit 1
  fi
}

expect_text() {
  grep -qF -- "$2" "$1" || { echo "expected '$2' in $1, but got: $(cat "$1")"; exit 1; }
}

mkdir tree
printf 'a\r\n' > tree/a
expect_exit 0 "$PROGRAM" tree
expect_text out crlf

# Pipes and links are never opened or followed, and nothing in the tree changes.
mkdir outside
printf 'a\n' > outside/b
mkfifo tree/pipe
ln -s ../outside tree/out
ln -s . tree/loop
ln -s /dev/zero tree/zero
ls -lR --full-time tree > before
expect_exit 0 timeout 20 "$PROGRAM" tree
expect_text out 'Examined 1 text file.'
expect_text out 'Set aside 3 symbolic links, 1 pipe, socket or device.'
ls -lR --full-time tree | diff before -

# The top itself may be a link.
ln -s tree link
expect_exit 0 "$PROGRAM" link
expect_text out 'Examined 1 text file.'

# A path may be longer than the system allows in one call.
python3 -c '
import os
for level in range(300):
    os.mkdir("deep-enough-to-be-long")
    os.chdir("deep-enough-to-be-long")
open("file", "w").write("a\r")'
expect_exit 0 "$PROGRAM" deep-enough-to-be-long
expect_text out ' cr '
rm -r deep-enough-to-be-long

# Two names that an .editorconfig can't tell apart.
printf 'a\n' > "tree/$(printf '\202')"
printf 'a\r\n' > "tree/$(printf '\351')"
expect_exit 1 "$PROGRAM" --editorconfig tree
expect_text err 'no pattern can single out \x82'

expect_exit 3 sh -c '"$PROGRAM" tree > /dev/full'

expect_exit 2 "$PROGRAM" missing
expect_text err 'no such file or folder'

expect_exit 0 "$PROGRAM" --help
expect_text out usage
