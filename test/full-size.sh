#!/bin/sh
# Runs the built program, $PROGRAM, on whole battery lives of a few million records each.
set -eu

# Prints one cell of a report: column 1 is first fit's, and column 2 is the planner's.
cell() {
  awk -v label="$2" -v column="$3" \
    'index($0, label) == 1 { value = $(NF - 2 + column); gsub(",", "", value); print value }' "$1"
}

# It takes well under a second, so this limit leaves room for a slow machine.
timeout 60 "$PROGRAM" > wolf
grep -q '^Gain: ' wolf
for column in 1 2; do
  [ "$(cell wolf 'Records stored' $column)" -gt 3000000 ]
  [ "$(cell wolf 'Records dropped' $column)" -eq 0 ]
done

# The same seed gives the same report.
"$PROGRAM" --seed 1 | cmp - wolf

"$PROGRAM" --animal caribou > caribou
grep -q '^Loss: ' caribou

# With too little memory, records are dropped for years on end, and the report says so.
"$PROGRAM" --animal bear --banks 8 > bear
grep -q '^Warning: ' bear
[ "$(cell bear 'Records dropped' 2)" -gt 0 ]

# The largest battery, memory and prices overflow nothing.
"$PROGRAM" --battery 100000 --banks 256 --bank-power 1000000000 --wake-cost 1000000000 > dearest
grep -q '^Battery life' dearest
