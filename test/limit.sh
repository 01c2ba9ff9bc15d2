#!/bin/sh
# Changing the limit at full size: a history with 100,000 overwritten forms, and after those the
# removal of a file that's too large for the new limit. Each step should take about a second.
. "$(dirname "$0")/helpers.sh"
forms=100000

# Sets the limit, which has to print nothing, hold at once and leave the files alone.
set_limit() {
  expect_exit 0 volume limit "$@"
  test ! -s out
  test ! -s err
  volume sessions > listed
  used=$(sed -n "s/^The history takes \([0-9]*\) of $1 bytes.$/\1/p" listed)
  test "$used" -le "$1"
  volume ls | cmp - wanted
}

volume format --history 1M
volume limit 2G
for_each "$forms" 'write form& Form&' | volume run -s setup
head -c 100000000 /dev/zero | volume write video -s setup
for_each "$forms" 'write form& Dear' | volume run -s job
volume rm video -s cleaner
volume ls > wanted

expect_exit 1 volume limit 64
expect_text err --expire

set_limit 64000000 --expire
test "$(grep expired listed)" = 'cleaner: 1 change, 1 expired (incomplete)'
test "$(volume undo job)" = "job: undone: $forms reversed, 0 in conflict, 0 expired"
volume ls > wanted

set_limit 1000000 --expire
test "$used" -gt 990000
set_limit 0 --expire
set_limit $((1 << 56))
grep -qx "job: 100,000 changes, $forms expired (incomplete)" listed
test "$(volume cat form777)" = Form777
