#!/bin/sh
# Holds the built program to whole reports on logs that pause between their repeats.
set -eu
. "$(dirname "$0")/helpers.sh"

# A day that was cut from late in a log idles for all the days before it.
cat > log.csv <<'END'
written,kind,activity,bytes,expires
25920000,summary,resting,64,25941600
25920000,burst,running,2048,25920060
25963200,fix,roaming,24,25965000
26006399,fix,resting,24,26008200
END
expect_report --log log.csv <<'END'
A collar replaying 4 records from 301 days, with 64 banks of 2 KiB and a 2600 mAh battery.
A bank draws 25 µW while it's on, and takes 500 µJ to wake.

                         first fit  planner
Battery life (days)        1114.22  1114.22
Records stored                  12       12
Records dropped                  0        0
Banks on, average             0.00     0.00
Banks on, peak                   2        2
Bank wakes                      12       12
Energy (joules)
  GPS, radio, processor    33694.1  33694.1
  keeping banks on             1.9      1.9
  waking banks                 0.0      0.0
  writing records              0.0      0.0
  predicting                   0.0      0.0

Tie: both batteries last equally long.
Warning: nothing is written for 300.00 days between one repeat and the next.
END

# A pause of exactly a tenth of the log's length has no warning.
cat > log.csv <<'END'
written,kind,activity,bytes,expires
100,fix,resting,24,1900
77860,summary,resting,64,90000
END
expect_report --log log.csv <<'END'
A collar replaying 2 records from 1 day, with 64 banks of 2 KiB and a 2600 mAh battery.
A bank draws 25 µW while it's on, and takes 500 µJ to wake.

                         first fit  planner
Battery life (days)        1103.20  1103.20
Records stored               2,207    2,207
Records dropped                  0        0
Banks on, average             0.14     0.14
Banks on, peak                   1        1
Bank wakes                   1,104    1,104
Energy (joules)
  GPS, radio, processor    33360.6  33360.6
  keeping banks on           334.8    334.8
  waking banks                 0.6      0.6
  writing records              0.0      0.0
  predicting                   0.0      0.0

Loss: the planner's battery lasts 31 seconds less than first fit's.
END

# One second more has.
cat > log.csv <<'END'
written,kind,activity,bytes,expires
101,fix,resting,24,1900
77860,summary,resting,64,90000
END
expect_report --log log.csv <<'END'
A collar replaying 2 records from 1 day, with 64 banks of 2 KiB and a 2600 mAh battery.
A bank draws 25 µW while it's on, and takes 500 µJ to wake.

                         first fit  planner
Battery life (days)        1103.20  1103.20
Records stored               2,207    2,207
Records dropped                  0        0
Banks on, average             0.14     0.14
Banks on, peak                   1        1
Bank wakes                   1,104    1,104
Energy (joules)
  GPS, radio, processor    33360.6  33360.6
  keeping banks on           334.8    334.8
  waking banks                 0.6      0.6
  writing records              0.0      0.0
  predicting                   0.0      0.0

Loss: the planner's battery lasts 32 seconds less than first fit's.
Warning: nothing is written for 0.10 days between one repeat and the next.
END

# README.md's way to cut a log leaves no long pause.
"$PROGRAM" --export 330 > wolf.csv
awk -F, -v OFS=, -v from=$((300 * 86400)) -v to=$((330 * 86400)) \
  'NR == 1 { print } NR > 1 && $1 >= from && $1 < to { $1 -= from; $5 -= from; print }' \
  wolf.csv | run --log -
tail -n 1 report | grep -q '^Gain: .* 123.93 days more'

# The same records, left at their own times, have one.
awk -F, 'NR == 1 || $1 >= 300 * 86400' wolf.csv | run --log -
grep -q '^Gain: .* 20.12 days more' report
tail -n 1 report | grep -q '^Warning: nothing is written for 300.00 days '
