#!/bin/sh
# Holds README.md's examples of logs to the figures that it gives for them.
set -eu
. "$(dirname "$0")/helpers.sh"

# Its way to cut a log leaves no long pause.
"$PROGRAM" --export 330 > wolf.csv
awk -F, -v OFS=, -v from=$((300 * 86400)) -v to=$((330 * 86400)) \
  'NR == 1 { print } NR > 1 && $1 >= from && $1 < to { $1 -= from; $5 -= from; print }' \
  wolf.csv | run --log -
tail -n 1 report | grep -q '^Gain: .* 123.93 days more'

# The same records, left at their own times, have one.
awk -F, 'NR == 1 || $1 >= 300 * 86400' wolf.csv | run --log -
grep -q '^Gain: .* 20.12 days more' report
tail -n 1 report | grep -q '^Warning: nothing is written for 300.00 days '

# Fixes that wait for midnight mislead the predictor.
awk 'BEGIN { print "written,kind,activity,bytes,expires"
  for (t = 0; t < 86400; t += 20) {
    if (t % 300 == 0) print t ",fix,roaming,24,86400"
    print t ",burst,roaming,200," t + 1800 } }' | run --log -
tail -n 1 report | grep -q '^Loss: .* 47.16 days less'
