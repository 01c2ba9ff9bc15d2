#!/bin/sh
# Three ways to lose work, at full size: 100,000 new letters are filed away, a file that's larger
# than the default history is removed, and the oldest block of a full history is damaged.
set -eu
letters=100000

volume() { "$PROGRAM" school.img "$@"; }

# Prints a line for each letter, with the letter's number in place of each &.
for_letters() { seq "$letters" | sed "s|.*|$1|"; }

# The first argument is the session, and any options.
expect_undo() {
  code=0
  timeout 30 "$PROGRAM" school.img undo $1 > report || code=$?
  test "$code $(tail -n 1 report)" = "$2"
}

expect_warning() { test "$(wc -l < err)" = 1 && grep -q "$1" err; }

volume format
head -c 100000000 /dev/zero | volume write video -s setup
for_letters 'write letter& Dear' | volume run -s job
for_letters 'mv letter& keep&' | volume run -s secretary
volume rm video -s cleaner 2> err
expect_warning "can't be undone"

volume ls > wanted
expect_undo job "3 job: undone with conflicts: 0 reversed, $((2 * letters)) in conflict, 0 expired"
volume ls | cmp - wanted
expect_undo secretary "0 secretary: undone: $letters reversed, 0 in conflict, 0 expired"
expect_undo job "0 job: undone: $((2 * letters)) reversed, 0 in conflict, 0 expired"
test -z "$(volume ls)"

# The oldest record is the video's creation. Every block that has that name is damaged.
head -c 60000000 /dev/zero | volume write film -s setup
grep -abo video school.img | while IFS=: read -r offset _; do
  printf V | dd of=school.img bs=1 seek="$offset" conv=notrunc 2> /dev/null
done

volume rm film -s cleaner 2> err
expect_warning 'history is damaged'
expect_undo 'job --partial' "4 job: INCOMPLETE: 0 reversed, 0 in conflict, $((2 * letters)) expired"
expect_undo 'cleaner --partial' '4 cleaner: INCOMPLETE: 1 reversed, 0 in conflict, 1 expired'
test "$(volume cat film | wc -c)" = 60000000
