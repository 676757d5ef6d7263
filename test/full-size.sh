#!/bin/sh
# Runs the built program, $PROGRAM, on whole battery lives, from a few million records to the
# longest that the options allow.
set -eu

# Prints one cell of a report: column 1 is first fit's, and column 2 is the planner's.
cell() {
  awk -v label="$2" -v column="$3" \
    'index($0, label) == 1 { value = $(NF - 2 + column); gsub(",", "", value); print value }' "$1"
}

# It takes well under a second, so this limit leaves room for a slow machine.
timeout 60 "$PROGRAM" > wolf
grep -q '^Gain: ' wolf
for column in 1 2; do
  [ "$(cell wolf 'Records stored' $column)" -gt 3000000 ]
  [ "$(cell wolf 'Records dropped' $column)" -eq 0 ]
done

# The same seed gives the same report.
"$PROGRAM" --seed 1 | cmp - wolf

"$PROGRAM" --animal caribou > caribou
grep -q '^Loss: ' caribou

# With too little memory, records are dropped for years on end, and the report says so.
"$PROGRAM" --animal bear --banks 8 > bear
grep -q '^Warning: ' bear
[ "$(cell bear 'Records dropped' 2)" -gt 0 ]

# Setting banks aside changes none of first fit's figures. Even if it leaves just one bank for fixes
# and bursts, none is dropped while memory has room.
first_fit() { awk '/^Battery life/, /predicting/ { print $(NF - 1) }' "$1"; }
first_fit wolf > undivided
for banks in 1 32 63; do
  timeout 60 "$PROGRAM" --summary-banks $banks > divided
  first_fit divided | diff undivided -
  [ "$(cell divided 'Records dropped' 2)" -eq 0 ]
done

# The largest battery, memory and prices overflow nothing.
"$PROGRAM" --battery 100000 --banks 256 --bank-power 1000000000 --wake-cost 1000000000 > dearest
grep -q '^Battery life' dearest

# The longest life is 117 years, and its seconds nearly fill 32 bits. These figures are the plain
# simulator's.
timeout 120 "$PROGRAM" --animal bear --banks 1 --battery 100000 --bank-power 0 --wake-cost 0 \
  > longest
expect_row() { [ "$(cell longest "$1" 1) $(cell longest "$1" 2)" = "$2" ]; }
expect_row 'Battery life' '42849.02 42842.81'
expect_row 'Records stored' '37580236 37577106'
expect_row 'Records dropped' '104884035 104866456'
expect_row 'Bank wakes' '55515 55511'

# A report that can't be written isn't a success.
status=0
"$PROGRAM" --battery 1 > /dev/full 2> complaint || status=$?
[ $status -eq 1 ]
grep -q '^collar: the report was lost: ' complaint

# Nor is an export, whether the disk is full or the pipe is closed.
status=0
"$PROGRAM" --export 1 > /dev/full 2> complaint || status=$?
[ $status -eq 1 ]
grep -q '^collar: the export was lost: ' complaint

{ "$PROGRAM" --export 1000 2> complaint || echo $? > status; } | head -n 1 > /dev/null
[ "$(cat status)" -eq 1 ]
