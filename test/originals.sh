#!/bin/sh
# Saving originals at full size: 100,000 forms, a file that was patched in 100,000 places, 3,000
# files that had one name, and the largest sparse file. Each should take about a second.
set -eu
count=100000

volume() { "$PROGRAM" school.img "$@"; }

# Prints lines for each number up to $1, with the number in place of each &.
for_each() { seq "$1" | sed "s|.*|$2|"; }

start() {
  rm -f school.img
  volume format --history 2G
}

save_originals() {
  code=0
  timeout 30 "$PROGRAM" school.img undo job --originals old -s rescue > report || code=$?
  test "$code" = 3
  grep '^saved ' report > saved
}

start
volume mkdir forms -s setup
for_each "$count" 'write forms/& Form&' | volume run -s setup
for_each "$count" 'write forms/& Dear' | volume run -s job
for_each "$count" 'write forms/& Retyped' | volume run -s secretary
volume ls > wanted
save_originals
for_each "$count" 'saved old/forms/&: exact' | cmp - saved
test "$(volume cat old/forms/777) $(volume cat forms/777)" = 'Form777 Retyped'
volume undo rescue
volume ls | cmp - wanted

start
head -c $((10 * count + 10)) /dev/urandom > ledger
volume write ledger -s setup < ledger
for_each "$count" 'patch ledger &0 X' | volume run -s job
printf Y | volume write ledger --at 10 -s secretary
save_originals
test "$(cat saved)" = 'saved old/ledger: pieced together'
volume cat old/ledger | cmp - ledger

start
for_each 3000 'mkdir &\nwrite &/form Form&' | volume run -s setup
for_each 3000 'mv & tray\nwrite tray/form Dear\nmv tray &' | volume run -s job
for_each 3000 'rm &' | volume run -s secretary
save_originals
test "$(volume cat 'old/tray/form~~') $(wc -l < saved)" = 'Form3 3000'

start
printf 'write map Top\npatch map %d !\n' $(((1 << 56) - 1)) | volume run -s setup
volume rm map -s job
volume mkdir map -s secretary
save_originals
test "$(cat saved)" = 'saved old/map: exact'
test "$(volume cat old/map | head -c 5 | tr '\0' .)" = Top..
volume ls | grep -q "^$((1 << 56)).old/map$"
