#!/bin/sh
# A job changes one file 100,000 times, in each of several ways, at random sizes and offsets. However
# the changes overlap, undo should give the file back in about a second.
. "$(dirname "$0")/helpers.sh"
count=100000

# $1 is awk code that prints the job's step i.
run_job() {
  printf '%s\n' "$1"
  awk -v count="$count" '
    function below(limit) { return int(rand() * limit) }
    function letters(size) { return substr(filler, 1, size) }
    function text() { return letters(1 + below(4000)) }
    BEGIN {
      srand(1)
      for (filler = "x"; length(filler) < 8000;) filler = filler filler
      for (i = 0; i < count; i++) { '"$1"' }
    }' | run_as job
}

# Setup builds the file from $1 rows of ten bytes, and then the job $2 is run and undone.
try_job() {
  start_afresh
  for_each "$1" 'append log 0123456789' | run_as setup
  volume cat log > wanted
  run_job "$2"
  volume undo job
  volume cat log | cmp - wanted
}

try_job 1 'print "truncate log", below(1000000000)'
try_job 1 'print "truncate log 0\nappend log", text()'
try_job 1 'print "patch log", below(4000), text()'
try_job 1 'print (below(2) ? "write" : "append"), "log", text()'

# It rewrites the end of a file that's in many pieces.
try_job 10000 'print "truncate log 100000\nappend log", text()'

# The file grows into many pieces, so joining them after every write would be slow too.
try_job 1 'print "append log", text(), "\npatch log", 10 + 2000 * i, "x"'

# It writes letters of 1 to 8 KB over each other. Then undo also has an edit to work around.
start_afresh
printf 'Dear parent' | volume write letter -s setup
run_job 'print "write letter", letters(1000 + i * 37 % 7000)'
expect_exit 0 volume undo job --dry-run
test "$(head -n 1 out)" = "job: undone: $count reversed, 0 in conflict, 0 expired"

printf P | volume write letter --at 5 -s secretary
expect_exit 3 volume undo job --originals old -s rescue
test "$(tail -n 1 out)" = 'saved old/letter: exact'
test "$(volume cat letter), $(volume cat old/letter)" = 'Dear Parent, Dear parent'
