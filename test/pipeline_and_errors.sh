#!/bin/sh
# Tries a real pipe between two commands, a missing image and the help, on the built program.
. "$(dirname "$0")/helpers.sh"

expect_exit 0 volume format

# This is more than a pipe holds, so the two commands would deadlock if both locked the volume first.
head -c 3000000 /dev/urandom > photo
expect_exit 0 volume write photo -s setup < photo
volume cat photo | volume write copy -s setup
expect_exit 0 volume cat copy
cmp photo out

expect_exit 1 "$PROGRAM" missing.img ls
expect_text err 'no such file or folder'

expect_exit 0 "$PROGRAM" --help
expect_text out usage
