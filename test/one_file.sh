#!/bin/sh
# A job changes one file 100,000 times, in each of several ways, at random sizes and offsets. However
# the changes overlap, undo should give the file back in about a second.
. "$(dirname "$0")/helpers.sh"
count=100000

# Setup builds the file from $1 rows of ten bytes. $2 is awk code that prints the job's step i.
try_job() {
  start_afresh
  for_each "$1" 'append log 0123456789' | run_as setup
  volume cat log > wanted
  awk -v count="$count" '
    function below(limit) { return int(rand() * limit) }
    function text() { return substr(filler, 1, 1 + below(4000)) }
    BEGIN {
      srand(1)
      for (filler = "x"; length(filler) < 4000;) filler = filler filler
      for (i = 0; i < count; i++) { '"$2"' }
    }' | run_as job

  printf '%s\n' "$2"
  volume undo job
  volume cat log | cmp - wanted
}

try_job 1 'print "truncate log", below(1000000000)'
try_job 1 'print "truncate log 0\nappend log", text()'
try_job 1 'print "patch log", below(4000), text()'
try_job 1 'print (below(2) ? "write" : "append"), "log", text()'

# It rewrites the end of a file that's in many pieces.
try_job 10000 'print "truncate log 100000\nappend log", text()'

# The file grows into many pieces, so joining them after every write would be slow too.
try_job 1 'print "append log", text(), "\npatch log", 10 + 2000 * i, "x"'
