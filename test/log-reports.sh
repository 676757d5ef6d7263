#!/bin/sh
# Holds the built program to whole reports on small logs, and on the pauses between their repeats.
set -eu
. "$(dirname "$0")/helpers.sh"

# The last record expires just as the next repeat begins.
cat > log.csv <<'END'
written,kind,activity,bytes,expires
0,burst,running,2048,60
0,summary,running,100,43200
120,summary,running,100,43200
86399,fix,resting,24,86400
END
expect_report --log log.csv <<'END'
A collar replaying 4 records from 1 day, with 64 banks of 2 KiB and a 2600 mAh battery.
A bank draws 25 µW while it's on, and takes 500 µJ to wake.

                         first fit  planner
Battery life (days)        1039.98  1075.75
Records stored               4,159    4,303
Records dropped                  0        0
Banks on, average             1.00     0.50
Banks on, peak                   2        2
Bank wakes                   4,159    3,227
Energy (joules)
  GPS, radio, processor    31449.0  32530.6
  keeping banks on          2244.9   1163.7
  waking banks                 2.1      1.6
  writing records              0.1      0.1
  predicting                   0.0      0.0

Gain: the planner's battery lasts 35.77 days more than first fit's (+3.4%).
END

# A record stays beside its later copies, so memory is never empty.
cat > log.csv <<'END'
written,kind,activity,bytes,expires
0,summary,resting,2048,216000
END
expect_report --log - --battery 100 <<'END'
A collar replaying 1 record from 1 day, with 64 banks of 2 KiB and a 100 mAh battery.
A bank draws 25 µW while it's on, and takes 500 µJ to wake.

                         first fit  planner
Battery life (days)          36.47    36.47
Records stored                  37       37
Records dropped                  0        0
Banks on, average             2.45     2.45
Banks on, peak                   3        3
Bank wakes                      37       37
Energy (joules)
  GPS, radio, processor     1102.9   1102.9
  keeping banks on           193.1    193.1
  waking banks                 0.0      0.0
  writing records              0.0      0.0
  predicting                   0.0      0.0

Tie: both batteries last equally long.
Warning: nothing is written for 1.00 days between one repeat and the next.
END

# A spreadsheet's log, with a byte order mark, CRLF, an empty line and no last newline.
mkdir field
{
  printf '\357\273\277'
  printf '%s\r\n' written,kind,activity,bytes,expires \
    5,burst,roaming,1024,65 5,burst,roaming,1024,65 '' 5,summary,roaming,33,100000 \
    5,burst,roaming,2048,50 65,fix,roaming,1,1800 70,burst,running,2017,200
  printf 86400,fix,resting,24,172805
} > field/sheet.csv
expect_report --banks 2 --log field/sheet.csv --battery 500 <<'END'
A collar replaying 7 records from 2 days, with 2 banks of 2 KiB and a 500 mAh battery.
A bank draws 25 µW while it's on, and takes 500 µJ to wake.

                         first fit  planner
Battery life (days)         198.82   199.77
Records stored                 499      506
Records dropped                200      194
Banks on, average             1.09     1.02
Banks on, peak                   2        2
Bank wakes                     399      309
Energy (joules)
  GPS, radio, processor     6012.2   6041.0
  keeping banks on           467.6    438.8
  waking banks                 0.2      0.2
  writing records              0.0      0.0
  predicting                   0.0      0.0

Gain: the planner's battery lasts 0.95 days more than first fit's (+0.5%).
Warning: nothing is written for 1.00 days between one repeat and the next.
Warning: memory ran out. Dropped records cost no energy, so the comparison may be unfair.
First fit dropped 28.61% of its records, and the planner 27.71%.
END

# Records that last for years pile up.
cat > log.csv <<'END'
written,kind,activity,bytes,expires
200000,fix,roaming,24,100000000
200000,burst,roaming,700,200030
200001,summary,roaming,64,900000
END
expect_report --log log.csv --banks 20 --battery 19000 <<'END'
A collar replaying 3 records from 3 days, with 20 banks of 2 KiB and a 19000 mAh battery.
A bank draws 25 µW while it's on, and takes 500 µJ to wake.

                         first fit   planner
Battery life (days)        5608.74   3818.84
Records stored               5,607     3,819
Records dropped                  0         0
Banks on, average             6.33     15.85
Banks on, peak                   7        20
Bank wakes                      91       838
Energy (joules)
  GPS, radio, processor   169608.3  115481.8
  keeping banks on         76631.6  130757.8
  waking banks                 0.0       0.4
  writing records              0.0       0.0
  predicting                   0.0       0.0

Loss: the planner's battery lasts 1789.90 days less than first fit's (-31.9%).
Warning: nothing is written for 3.00 days between one repeat and the next.
END

# The latest times that a log can have, repeated for the longest life.
cat > log.csv <<'END'
written,kind,activity,bytes,expires
0,fix,resting,24,100000000
99999999,summary,running,2048,100000000
END
expect_report --log log.csv --battery 100000 --bank-power 0 <<'END'
A collar replaying 2 records from 1,158 days, with 64 banks of 2 KiB and a 100000 mAh battery.
A bank draws 0 µW while it's on, and takes 500 µJ to wake.

                         first fit    planner
Battery life (days)       42857.14   42857.14
Records stored                  75         75
Records dropped                  0          0
Banks on, average             1.00       1.00
Banks on, peak                   2          2
Bank wakes                      75         75
Energy (joules)
  GPS, radio, processor  1296000.0  1296000.0
  keeping banks on             0.0        0.0
  waking banks                 0.0        0.0
  writing records              0.0        0.0
  predicting                   0.0        0.0

Loss: the planner's battery lasts 1 second less than first fit's.
END

# A day that was cut from late in a log idles for all the days before it.
cat > log.csv <<'END'
written,kind,activity,bytes,expires
25920000,summary,resting,64,25941600
25920000,burst,running,2048,25920060
25963200,fix,roaming,24,25965000
26006399,fix,resting,24,26008200
END
expect_report --log log.csv <<'END'
A collar replaying 4 records from 301 days, with 64 banks of 2 KiB and a 2600 mAh battery.
A bank draws 25 µW while it's on, and takes 500 µJ to wake.

                         first fit  planner
Battery life (days)        1114.22  1114.22
Records stored                  12       12
Records dropped                  0        0
Banks on, average             0.00     0.00
Banks on, peak                   2        2
Bank wakes                      12       12
Energy (joules)
  GPS, radio, processor    33694.1  33694.1
  keeping banks on             1.9      1.9
  waking banks                 0.0      0.0
  writing records              0.0      0.0
  predicting                   0.0      0.0

Tie: both batteries last equally long.
Warning: nothing is written for 300.00 days between one repeat and the next.
END

# A pause of exactly a tenth of the log's length has no warning.
cat > log.csv <<'END'
written,kind,activity,bytes,expires
100,fix,resting,24,1900
77860,summary,resting,64,90000
END
expect_report --log log.csv <<'END'
A collar replaying 2 records from 1 day, with 64 banks of 2 KiB and a 2600 mAh battery.
A bank draws 25 µW while it's on, and takes 500 µJ to wake.

                         first fit  planner
Battery life (days)        1103.20  1103.20
Records stored               2,207    2,207
Records dropped                  0        0
Banks on, average             0.14     0.14
Banks on, peak                   1        1
Bank wakes                   1,104    1,104
Energy (joules)
  GPS, radio, processor    33360.6  33360.6
  keeping banks on           334.8    334.8
  waking banks                 0.6      0.6
  writing records              0.0      0.0
  predicting                   0.0      0.0

Loss: the planner's battery lasts 31 seconds less than first fit's.
END

# One second more has.
cat > log.csv <<'END'
written,kind,activity,bytes,expires
101,fix,resting,24,1900
77860,summary,resting,64,90000
END
expect_report --log log.csv <<'END'
A collar replaying 2 records from 1 day, with 64 banks of 2 KiB and a 2600 mAh battery.
A bank draws 25 µW while it's on, and takes 500 µJ to wake.

                         first fit  planner
Battery life (days)        1103.20  1103.20
Records stored               2,207    2,207
Records dropped                  0        0
Banks on, average             0.14     0.14
Banks on, peak                   1        1
Bank wakes                   1,104    1,104
Energy (joules)
  GPS, radio, processor    33360.6  33360.6
  keeping banks on           334.8    334.8
  waking banks                 0.6      0.6
  writing records              0.0      0.0
  predicting                   0.0      0.0

Loss: the planner's battery lasts 32 seconds less than first fit's.
Warning: nothing is written for 0.10 days between one repeat and the next.
END

# A bank with only scattered gaps has no room. Empty lines may come first, and zeros may lead.
cat > log.csv <<'END'


written,kind,activity,bytes,expires
0,burst,running,672,100
0,summary,running,704,43200
0,burst,running,672,100
100,burst,roaming,673,200
0100,burst,roaming,00672,0200
43200,fix,resting,24,45000
86399,fix,resting,24,86400
END
expect_report --log log.csv --banks 1 --battery 100 <<'END'
A collar replaying 7 records from 1 day, with 1 bank of 2 KiB and a 100 mAh battery.
A bank draws 25 µW while it's on, and takes 500 µJ to wake.

                         first fit  planner
Battery life (days)          41.31    41.31
Records stored                 250      250
Records dropped                 42       42
Banks on, average             0.52     0.52
Banks on, peak                   1        1
Bank wakes                     124      124
Energy (joules)
  GPS, radio, processor     1249.1   1249.1
  keeping banks on            46.8     46.8
  waking banks                 0.1      0.1
  writing records              0.0      0.0
  predicting                   0.0      0.0

Loss: the planner's battery lasts 4 seconds less than first fit's.
Warning: memory ran out. Dropped records cost no energy, so the comparison may be unfair.
First fit dropped 14.38% of its records, and the planner 14.38%.
END

# A share can round to 100.00%, though a record was stored.
awk 'BEGIN {
  print "written,kind,activity,bytes,expires"
  print "0,summary,resting,2048,100000000"
  for (t = 3600; t < 86400; t += 3600) print t ",fix,resting,24," t + 1800
}' > log.csv
expect_report --log - --banks 1 <<'END'
A collar replaying 24 records from 1 day, with 1 bank of 2 KiB and a 2600 mAh battery.
A bank draws 25 µW while it's on, and takes 500 µJ to wake.

                         first fit  planner
Battery life (days)        1040.00  1040.00
Records stored                   1        1
Records dropped             24,959   24,959
Banks on, average             1.00     1.00
Banks on, peak                   1        1
Bank wakes                       1        1
Energy (joules)
  GPS, radio, processor    31449.6  31449.6
  keeping banks on          2246.4   2246.4
  waking banks                 0.0      0.0
  writing records              0.0      0.0
  predicting                   0.0      0.0

Tie: both batteries last equally long.
Warning: memory ran out. Dropped records cost no energy, so the comparison may be unfair.
First fit dropped 100.00% of its records, and the planner 100.00%.
END
