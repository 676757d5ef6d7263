#!/bin/sh
# Replays a few million records through the built program, both read and repeated.
set -eu

# The longest export outlasts both batteries, so it has the animal's own report.
"$PROGRAM" --export 1000 | timeout 120 "$PROGRAM" --log - > replayed
"$PROGRAM" \
  | sed "1s/A wolf's collar (seed 1)/A collar replaying 4,079,811 records from 1,000 days/" \
  | diff - replayed

# Replays a day with a fix in each second, t, and takes a formula for its expiry.
replay() {
  awk 'BEGIN {
    print "written,kind,activity,bytes,expires"
    for (t = 0; t < 86400; t++) printf "%d,fix,resting,24,%d\n", t, '"$1"'
  }' | timeout 120 "$PROGRAM" --log - --banks 256 --battery 1500 > report
}

# The figures are the plain simulator's.
expect_row() { tr -d , < report | tr -s ' ' | grep -qx "$1"; }

# 16,000 records wait for each upload.
replay 't - t % 16000 + 16000'
expect_row 'Records stored 5352226 5345991'
expect_row 'Bank wakes 83629 83532'

# About as many are live, and expire in no order.
replay 't + 1 + t * 7919 % 30000'
expect_row 'Records stored 3107015 3104542'
expect_row 'Bank wakes 238 238'
