#!/bin/sh
# A job renumbers 100,000 forms through a folder that's gone by the time it's undone, so each form
# has to wait for its neighbor. That should take about a second, and not minutes.
set -eu
forms=100000

volume() { "$PROGRAM" school.img "$@"; }

volume format --history 2G
awk -v forms="$forms" 'BEGIN {
  print "mkdir forms\nmkdir stage"
  for (i = 1; i <= forms; i++) printf "write forms/%d %d\n", i, i
}' | volume run -s setup

awk -v forms="$forms" 'BEGIN {
  for (i = 1; i <= forms; i++) printf "mv forms/%d stage/%d\n", i, i
  for (i = 1; i <= forms; i++) printf "mv stage/%d forms/%d\n", i, i + 1
}' | volume run -s job

volume rm stage -s secretary
timeout 30 "$PROGRAM" school.img undo job
test "$(volume cat forms/1)" = 1
