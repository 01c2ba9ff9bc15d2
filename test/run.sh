#!/bin/sh
# Tests the output and exit codes of the built program, $PROGRAM. It runs in an empty folder.
set -eu

# Runs a command, saves what it prints in the files out and err, and checks its exit code.
expect_exit() {
  expected_code=$1
  shift
  code=0
  "$@" > out 2> err || code=$?
  if [ "$code" != "$expected_code" ]; then
    echo "$*: expected exit code $expected_code, but got $code: $(cat err)"
    exit 1
  fi
}

expect_text() {
  grep -qF -- "$2" "$1" || { echo "expected '$2' in $1, but got: $(cat "$1")"; exit 1; }
}

expect_exit 0 "$PROGRAM" school.img format

# This is more than a pipe holds, so the two commands would deadlock if both locked the volume first.
head -c 3000000 /dev/urandom > photo
expect_exit 0 "$PROGRAM" school.img write photo -s setup < photo
"$PROGRAM" school.img cat photo | "$PROGRAM" school.img write copy -s setup
expect_exit 0 "$PROGRAM" school.img cat copy
cmp photo out

expect_exit 1 "$PROGRAM" missing.img ls
expect_text err 'no such file or folder'

expect_exit 0 "$PROGRAM" --help
expect_text out usage
