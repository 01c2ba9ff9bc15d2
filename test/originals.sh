#!/bin/sh
# Saving originals at full size: 100,000 forms, a file that was patched in 100,000 places, 3,000
# files that had one name, and the largest sparse file. Each should take about a second.
. "$(dirname "$0")/helpers.sh"
count=100000

save_originals() {
  expect_exit 3 volume undo job --originals old -s rescue
  grep '^saved ' out > saved
}

start_afresh
volume mkdir forms -s setup
for_each "$count" 'write forms/& Form&' | run_as setup
for_each "$count" 'write forms/& Dear' | run_as job
for_each "$count" 'write forms/& Retyped' | run_as secretary
volume ls > wanted
save_originals
for_each "$count" 'saved old/forms/&: exact' | cmp - saved
test "$(volume cat old/forms/777) $(volume cat forms/777)" = 'Form777 Retyped'
volume undo rescue
volume ls | cmp - wanted

start_afresh
head -c $((10 * count + 10)) /dev/urandom > ledger
volume write ledger -s setup < ledger
for_each "$count" 'patch ledger &0 X' | run_as job
printf Y | volume write ledger --at 10 -s secretary
save_originals
test "$(cat saved)" = 'saved old/ledger: pieced together'
volume cat old/ledger | cmp - ledger

start_afresh
for_each 3000 'mkdir &\nwrite &/form Form&' | run_as setup
for_each 3000 'mv & tray\nwrite tray/form Dear\nmv tray &' | run_as job
for_each 3000 'rm &' | run_as secretary
save_originals
test "$(volume cat 'old/tray/form~~') $(wc -l < saved)" = 'Form3 3000'

start_afresh
printf 'write map Top\npatch map %d !\n' $(((1 << 56) - 1)) | run_as setup
volume rm map -s job
volume mkdir map -s secretary
save_originals
test "$(cat saved)" = 'saved old/map: exact'
test "$(volume cat old/map | head -c 5 | tr '\0' .)" = Top..
volume ls | grep -q "^$((1 << 56)).old/map$"
