#!/bin/sh
# Changing the limit at full size: a history with 100,000 overwritten forms, and after those the
# removal of a file that's too large for the new limit. Each step should take about a second.
set -eu
forms=100000

volume() { timeout 30 "$PROGRAM" school.img "$@"; }

# Prints a line for each form, with the form's number in place of each &.
for_forms() { seq "$forms" | sed "s|.*|$1|"; }

# Sets the limit, which has to print nothing, hold at once and leave the files alone.
set_limit() {
  volume limit "$@" > out 2>&1
  test ! -s out
  volume sessions > listed
  used=$(sed -n "s/^The history takes \([0-9]*\) of $1 bytes.$/\1/p" listed)
  test "$used" -le "$1"
  volume ls | cmp - wanted
}

volume format --history 1M
volume limit 2G
for_forms 'write form& Form&' | volume run -s setup
head -c 100000000 /dev/zero | volume write video -s setup
for_forms 'write form& Dear' | volume run -s job
volume rm video -s cleaner
volume ls > wanted

code=0
volume limit 64 2> err || code=$?
test "$code" = 1
grep -q -- --expire err

set_limit 64000000 --expire
test "$(grep expired listed)" = 'cleaner: 1 change, 1 expired (incomplete)'
test "$(volume undo job)" = "job: undone: $forms reversed, 0 in conflict, 0 expired"
volume ls > wanted

set_limit 1000000 --expire
test "$used" -gt 990000
set_limit 0 --expire
set_limit $((1 << 56))
grep -qx "job: 100,000 changes, $forms expired (incomplete)" listed
test "$(volume cat form777)" = Form777
