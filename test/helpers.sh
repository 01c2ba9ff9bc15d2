# What the scripts here share. Each runs in an empty folder, and $PROGRAM is the built tool.
set -eu

# Runs a command on the volume. One that should take a second fails if it takes minutes.
volume() { timeout 30 "$PROGRAM" school.img "$@"; }

# Makes the changes on standard input as session $1. These build the test's input, and aren't timed.
run_as() { "$PROGRAM" school.img run -s "$1"; }

# Replaces the volume with an empty one, whose history has room for everything.
start_afresh() {
  rm -f school.img
  volume format --history 2G
}

# Prints the lines in $2 for each number up to $1, with the number in place of each &.
for_each() { seq "$1" | sed "s|.*|$2|"; }

# Runs a command, saves what it prints in the files out and err, and checks that it exits with $1.
expect_exit() {
  expected_code=$1
  shift
  code=0
  "$@" > out 2> err || code=$?
  if [ "$code" != "$expected_code" ]; then
    echo "$*: expected exit code $expected_code, but got $code: $(cat err)"
    exit 1
  fi
}

expect_text() {
  grep -qF -- "$2" "$1" || { echo "expected '$2' in $1, but got: $(cat "$1")"; exit 1; }
}
