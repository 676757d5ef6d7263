#!/bin/sh
# Replays a few million records through the built program, both read and repeated.
set -eu
. "$(dirname "$0")/helpers.sh"
time_limit=120

# The longest export outlasts both batteries, so it has the animal's own report.
"$PROGRAM" --export 1000 | run --log -
"$PROGRAM" \
  | sed "1s/A wolf's collar (seed 1)/A collar replaying 4,079,811 records from 1,000 days/" \
  | diff - report

# Replays a day with a fix in each second, t, and takes a formula for its expiry. The figures that
# are expected below are the plain simulator's.
replay() {
  awk 'BEGIN {
    print "written,kind,activity,bytes,expires"
    for (t = 0; t < 86400; t++) printf "%d,fix,resting,24,%d\n", t, '"$1"'
  }' | run --log - --banks 256 --battery 1500
}

# 16,000 records wait for each upload.
replay 't - t % 16000 + 16000'
expect_row 'Records stored' 5352226 5345991
expect_row 'Bank wakes' 83629 83532

# About as many are live, and expire in no order.
replay 't + 1 + t * 7919 % 30000'
expect_row 'Records stored' 3107015 3104542
expect_row 'Bank wakes' 238 238
