#!/bin/sh
# A job passes 100,000 forms through a folder that's gone by the time it's undone, so each form has
# to wait for another. Whatever it waits for, and in whichever order, undo should take about a
# second, and not minutes.
. "$(dirname "$0")/helpers.sh"
forms=100000

"$PROGRAM" setup.img format --history 2G
awk -v forms="$forms" 'BEGIN {
  print "mkdir forms\nmkdir stage"
  for (i = 1; i <= forms; i++) printf "write forms/%d %d\n", i, i
}' | "$PROGRAM" setup.img run -s setup
"$PROGRAM" setup.img ls | grep -v stage/ > wanted

# The job moves every form to stage/. Then each argument gives lines that it runs for every form,
# with \1 for the form's number and \2 for the one after it.
try_job() {
  for order in up down; do
    cp setup.img school.img
    for line in 'mv forms/\1 stage/\1' "$@"; do
      sed -E "s|(.*) (.*)|$line|" "$order"
    done | run_as job

    volume rm stage -s secretary
    printf '%s, going %s\n' "$*" "$order"
    volume undo job
    volume ls | cmp - wanted
  done
}

awk -v forms="$forms" 'BEGIN { for (i = 1; i <= forms; i++) print i, i + 1 }' > up
sort -rn up > down

# Each waits for its name.
try_job 'mv stage/\1 forms/\2'

# Each waits for a folder that has its name to be emptied.
try_job 'mkdir forms/\2' 'mv stage/\1 forms/\2/form'

# They all wait for the same name.
try_job 'mv stage/\1 trash\nrm trash'
