#!/bin/sh
# Runs the built program on whole battery lives, from a few million records to the longest that the
# options allow.
set -eu
. "$(dirname "$0")/helpers.sh"

run
grep -q '^Gain: ' report
for column in 1 2; do
  [ "$(cell 'Records stored' $column)" -gt 3000000 ]
done
expect_row 'Records dropped' 0 0
mv report wolf

# The same seed gives the same report.
expect_report --seed 1 < wolf

run --animal caribou
grep -q '^Loss: ' report

# With too little memory, records are dropped for years on end, and the report says so.
run --animal bear --banks 8
grep -q '^Warning: ' report
[ "$(cell 'Records dropped' 2)" -gt 0 ]

# Setting banks aside changes none of first fit's figures. Even if it leaves just one bank for fixes
# and bursts, none is dropped while memory has room.
first_fit() { awk '/^Battery life/, /predicting/ { print $(NF - 1) }' "$1"; }
first_fit wolf > undivided
for banks in 1 32 63; do
  run --summary-banks $banks
  first_fit report | diff undivided -
  expect_row 'Records dropped' 0 0
done

# The largest battery, memory and prices overflow nothing.
run --battery 100000 --banks 256 --bank-power 1000000000 --wake-cost 1000000000
grep -q '^Battery life' report

# The longest life is 117 years, and its seconds nearly fill 32 bits. These figures are the plain
# simulator's.
time_limit=120
run --animal bear --banks 1 --battery 100000 --bank-power 0 --wake-cost 0
expect_row 'Battery life' 42849.02 42842.81
expect_row 'Records stored' 37580236 37577106
expect_row 'Records dropped' 104884035 104866456
expect_row 'Bank wakes' 55515 55511
