#!/bin/sh
# A job writes 100,000 letters, of 1 to 8 KB, over the same file. Undoing that should take about a
# second, with or without someone else's edit to work around.
. "$(dirname "$0")/helpers.sh"
letters=100000

volume format --history 1G
printf 'Dear parent' | volume write letter -s setup
awk -v letters="$letters" 'BEGIN {
  for (text = "x"; length(text) < 8000;) text = text text
  for (i = 0; i < letters; i++) print "write letter", substr(text, 1, 1000 + i * 37 % 7000)
}' | run_as job

test "$(volume undo job --dry-run | head -n 1)" = \
  "job: undone: $letters reversed, 0 in conflict, 0 expired"

printf P | volume write letter --at 5 -s secretary
expect_exit 3 volume undo job --originals old -s rescue
test "$(tail -n 1 out)" = 'saved old/letter: exact'
test "$(volume cat letter), $(volume cat old/letter)" = 'Dear Parent, Dear parent'
