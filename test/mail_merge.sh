#!/bin/sh
# The spec's story, on the built program: a mail merge wrecks the forms, the secretary keeps working,
# and the merge is undone. Set FORMS to try another size.
. "$(dirname "$0")/helpers.sh"
forms=${FORMS:-900}

start_afresh
awk -v forms="$forms" 'BEGIN {
  for (i = 0; i < 500; i++) body = body "Name: ____"
  print "mkdir forms"
  for (i = 1; i <= forms; i++) printf "write forms/%d \"Form %d %s\"\n", i, i, body
}' | run_as setup

# This copy gets the secretary's work without the merge, so it shows what undo should leave.
cp school.img expected.img

awk -v forms="$forms" 'BEGIN {
  print "mkdir sent"
  for (i = 1; i <= forms; i++) {
    printf "truncate forms/%d 0\nappend forms/%d \"Dear {parent}\"\n", i, i
    if (i % 10) printf "mv forms/%d sent/%d\n", i, i; else printf "rm forms/%d\n", i
  }
}' | run_as merge

printf 'patch sent/1 5 X\nwrite forms/2 Retyped\nwrite minutes Monday\n' | run_as secretary
printf 'patch forms/1 5 X\nwrite retyped Retyped\nwrite minutes Monday\n' |
  "$PROGRAM" expected.img run -s secretary

expect_exit 3 volume undo merge
diff - out <<END
conflict #7 move forms/2 (now sent/2): the name is in use
conflict #3 write forms/1, bytes 5-5: changed later by secretary
conflict #2 write forms/1, bytes 5-5: changed later by secretary
conflict #1 create sent: the folder isn't empty
merge: undone with conflicts: $((3 * forms - 3)) reversed, 4 in conflict, 0 expired
END

volume mv forms/2 retyped -s secretary
expect_exit 3 volume undo merge
expect_text out '2 in conflict'

dump() {
  "$PROGRAM" "$1" ls | tee listing
  grep -v '/$' listing | head -n 1000 | while read -r _ path; do "$PROGRAM" "$1" cat "$path"; done
}

dump school.img > got
dump expected.img > wanted
cmp got wanted
