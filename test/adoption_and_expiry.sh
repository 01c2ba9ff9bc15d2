#!/bin/sh
# What undo keeps and what expires, at full size: 100,000 new letters are adopted, a file that's
# larger than the default history is removed, and the oldest block of a full history is damaged.
. "$(dirname "$0")/helpers.sh"
letters=100000

# $1 is the exit code, $2 the session and any options, and $3 the report's last line.
expect_undo() {
  expect_exit "$1" volume undo $2
  test "$(tail -n 1 out)" = "$3"
}

expect_warning() { test "$(wc -l < err)" = 1 && expect_text err "$1"; }

volume format
head -c 100000000 /dev/zero | volume write video -s setup
for_each "$letters" 'write letter& Dear' | run_as job
for_each "$letters" 'mv letter& keep&' | run_as secretary
expect_exit 0 volume rm video -s cleaner
expect_warning "can't be undone"

volume ls > wanted
expect_undo 3 job "job: undone with conflicts: 0 reversed, $((2 * letters)) in conflict, 0 expired"
volume ls | cmp - wanted
expect_undo 0 secretary "secretary: undone: $letters reversed, 0 in conflict, 0 expired"
expect_undo 0 job "job: undone: $((2 * letters)) reversed, 0 in conflict, 0 expired"
test -z "$(volume ls)"

# The oldest record is the video's creation. Every block that has that name is damaged.
head -c 60000000 /dev/zero | volume write film -s setup
grep -abo video school.img | while IFS=: read -r offset _; do
  printf V | dd of=school.img bs=1 seek="$offset" conv=notrunc 2> /dev/null
done

expect_exit 0 volume rm film -s cleaner
expect_warning 'history is damaged'
expect_undo 4 'job --partial' "job: INCOMPLETE: 0 reversed, 0 in conflict, $((2 * letters)) expired"
expect_undo 4 'cleaner --partial' 'cleaner: INCOMPLETE: 1 reversed, 0 in conflict, 1 expired'
test "$(volume cat film | wc -c)" = 60000000
