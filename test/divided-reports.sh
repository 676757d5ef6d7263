#!/bin/sh
# Holds the built program to whole reports with banks set aside for summaries, first while each part
# of memory has room and then when one is full.
set -eu
. "$(dirname "$0")/helpers.sh"

# A summary wakes a bank of its own, where sharing the fix's would have been cheaper.
cat > log.csv <<'END'
written,kind,activity,bytes,expires
0,fix,resting,24,1800
0,summary,resting,64,21600
END
expect_report --log log.csv --banks 2 --summary-banks 1 <<'END'
A collar replaying 2 records from 1 day, with 2 banks of 2 KiB and a 2600 mAh battery.
A bank draws 25 µW while it's on, and takes 500 µJ to wake.
The planner sets aside 1 bank for summaries.

                         first fit  planner
Battery life (days)        1094.71  1093.10
Records stored               2,190    2,188
Records dropped                  0        0
Banks on, average             0.25     0.27
Banks on, peak                   1        2
Bank wakes                   1,095    2,188
Energy (joules)
  GPS, radio, processor    33104.1  33055.2
  keeping banks on           591.3    639.7
  waking banks                 0.5      1.1
  writing records              0.0      0.0
  predicting                   0.0      0.0

Loss: the planner's battery lasts 1.62 days less than first fit's (-0.1%).
Warning: nothing is written for 1.00 days between one repeat and the next.
END

# With 0, one bank takes both.
expect_report --log log.csv --banks 1 --summary-banks 0 <<'END'
A collar replaying 2 records from 1 day, with 1 bank of 2 KiB and a 2600 mAh battery.
A bank draws 25 µW while it's on, and takes 500 µJ to wake.

                         first fit  planner
Battery life (days)        1094.71  1094.71
Records stored               2,190    2,190
Records dropped                  0        0
Banks on, average             0.25     0.25
Banks on, peak                   1        1
Bank wakes                   1,095    1,095
Energy (joules)
  GPS, radio, processor    33104.1  33104.1
  keeping banks on           591.3    591.3
  waking banks                 0.5      0.5
  writing records              0.0      0.0
  predicting                   0.0      0.0

Loss: the planner's battery lasts 31 seconds less than first fit's.
Warning: nothing is written for 1.00 days between one repeat and the next.
END

# More banks may be set aside than the default number, even before --banks is given.
cat > log.csv <<'END'
written,kind,activity,bytes,expires
0,summary,resting,1500,40000
0,burst,running,2048,60
10,summary,roaming,1000,3000
10,fix,running,24,40000
20,burst,running,300,70
100,summary,roaming,100,3000
100,summary,resting,100,40000
80000,summary,running,64,90000
END
expect_report --summary-banks 97 --banks 100 --log - --battery 500 <<'END'
A collar replaying 8 records from 1 day, with 100 banks of 2 KiB and a 500 mAh battery.
A bank draws 25 µW while it's on, and takes 500 µJ to wake.
The planner sets aside 97 banks for summaries.

                         first fit  planner
Battery life (days)         205.86   199.45
Records stored               1,647    1,599
Records dropped                  0        0
Banks on, average             0.57     1.04
Banks on, peak                   3        5
Bank wakes                     618    1,000
Energy (joules)
  GPS, radio, processor     6225.1   6031.3
  keeping banks on           254.5    448.2
  waking banks                 0.3      0.5
  writing records              0.0      0.0
  predicting                   0.0      0.0

Loss: the planner's battery lasts 6.41 days less than first fit's (-3.1%).
END

# It works with an animal too.
expect_report --summary-banks 2 --battery 30 <<'END'
A wolf's collar (seed 1), with 64 banks of 2 KiB and a 30 mAh battery.
A bank draws 25 µW while it's on, and takes 500 µJ to wake.
The planner sets aside 2 banks for summaries.

                         first fit  planner
Battery life (days)           9.24    10.22
Records stored              38,518   41,353
Records dropped                  0        0
Banks on, average             5.43     3.56
Banks on, peak                  29       31
Bank wakes                   1,729    1,447
Energy (joules)
  GPS, radio, processor      279.3    309.1
  keeping banks on           108.4     78.5
  waking banks                 0.9      0.7
  writing records              0.3      0.3
  predicting                   0.0      0.2

Gain: the planner's battery lasts 0.99 days more than first fit's (+10.7%).
END

expect_report --animal bear --seed 7 --banks 75 --summary-banks 9 \
  --battery 60 --wake-cost 20000 <<'END'
A bear's collar (seed 7), with 75 banks of 2 KiB and a 60 mAh battery.
A bank draws 25 µW while it's on, and takes 20000 µJ to wake.
The planner sets aside 9 banks for summaries.

                         first fit  planner
Battery life (days)          16.22    17.93
Records stored              52,531   58,696
Records dropped                  0        0
Banks on, average             6.99     5.40
Banks on, peak                  30       32
Bank wakes                   2,086    1,286
Energy (joules)
  GPS, radio, processor      490.5    542.2
  keeping banks on           245.0    209.0
  waking banks                41.7     25.7
  writing records              0.4      0.4
  predicting                   0.0      0.3

Gain: the planner's battery lasts 1.71 days more than first fit's (+10.5%).
END

# The wolf seems to gain more than with an undivided memory, but the layout wasn't kept.
expect_report --summary-banks 63 <<'END'
A wolf's collar (seed 1), with 64 banks of 2 KiB and a 2600 mAh battery.
A bank draws 25 µW while it's on, and takes 500 µJ to wake.
The planner sets aside 63 banks for summaries.

                         first fit    planner
Battery life (days)         747.49     868.66
Records stored           3,049,516  3,546,841
Records dropped                  0          0
Banks on, average             6.82       3.88
Banks on, peak                  39         39
Bank wakes                 129,061    200,323
Energy (joules)
  GPS, radio, processor    22604.0    26268.2
  keeping banks on         11004.7     7283.4
  waking banks                64.5      100.2
  writing records             22.8       26.5
  predicting                   0.0       17.7

Gain: the planner's battery lasts 121.17 days more than first fit's (+16.2%).
Warning: a part of memory was full, so the planner stored 1,457,748 records in the other.
END

# That warning comes before those about dropped records.
expect_report --animal bear --seed 3 --banks 12 --summary-banks 1 --battery 100 <<'END'
A bear's collar (seed 3), with 12 banks of 2 KiB and a 100 mAh battery.
A bank draws 25 µW while it's on, and takes 500 µJ to wake.
The planner sets aside 1 bank for summaries.

                         first fit  planner
Battery life (days)          30.07    29.84
Records stored              85,469   84,606
Records dropped             13,093   12,871
Banks on, average             5.91     6.08
Banks on, peak                  12       12
Bank wakes                   3,799    1,662
Energy (joules)
  GPS, radio, processor      909.4    902.5
  keeping banks on           384.1    391.7
  waking banks                 1.9      0.8
  writing records              0.6      0.6
  predicting                   0.0      0.4

Loss: the planner's battery lasts 0.23 days less than first fit's (-0.8%).
Warning: a part of memory was full, so the planner stored 721 records in the other.
Warning: memory ran out. Dropped records cost no energy, so the comparison may be unfair.
First fit dropped 13.28% of its records, and the planner 13.20%.
END

# It follows the warning of a pause, and a dropped record isn't counted.
cat > log.csv <<'END'
written,kind,activity,bytes,expires
0,summary,resting,2048,80000
0,summary,resting,2048,80000
10,burst,running,96,70
END
expect_report --log log.csv --banks 2 --summary-banks 1 --battery 1 <<'END'
A collar replaying 3 records from 1 day, with 2 banks of 2 KiB and a 1 mAh battery.
A bank draws 25 µW while it's on, and takes 500 µJ to wake.
The planner sets aside 1 bank for summaries.

                         first fit  planner
Battery life (days)           0.37     0.37
Records stored                   2        2
Records dropped                  1        1
Banks on, average             2.00     2.00
Banks on, peak                   2        2
Bank wakes                       2        2
Energy (joules)
  GPS, radio, processor       11.3     11.3
  keeping banks on             1.6      1.6
  waking banks                 0.0      0.0
  writing records              0.0      0.0
  predicting                   0.0      0.0

Tie: both batteries last equally long.
Warning: nothing is written for 1.00 days between one repeat and the next.
Warning: a part of memory was full, so the planner stored 1 record in the other.
Warning: memory ran out. Dropped records cost no energy, so the comparison may be unfair.
First fit dropped 33.33% of its records, and the planner 33.33%.
END

# Nor is a record that the battery couldn't pay for.
cat > log.csv <<'END'
written,kind,activity,bytes,expires
0,summary,resting,2048,80000
5,summary,resting,2048,80000
86399,fix,resting,24,86400
END
expect_report --log log.csv --banks 2 --summary-banks 1 --battery 1 --wake-cost 7000000 <<'END'
A collar replaying 3 records from 1 day, with 2 banks of 2 KiB and a 1 mAh battery.
A bank draws 25 µW while it's on, and takes 7000000 µJ to wake.
The planner sets aside 1 bank for summaries.

                         first fit  planner
Battery life (days)           0.00     0.00
Records stored                   1        1
Records dropped                  0        0
Banks on, average             1.00     1.00
Banks on, peak                   1        1
Bank wakes                       1        1
Energy (joules)
  GPS, radio, processor        0.0      0.0
  keeping banks on             0.0      0.0
  waking banks                 7.0      7.0
  writing records              0.0      0.0
  predicting                   0.0      0.0

Tie: both batteries last equally long.
END

# Both directions count.
cat > log.csv <<'END'
written,kind,activity,bytes,expires
0,fix,running,2048,1800
0,burst,running,96,60
60,summary,running,2048,1800
1800,summary,roaming,64,21600
1800,summary,roaming,2048,21600
86399,fix,resting,24,86400
END
expect_report --log log.csv --banks 2 --summary-banks 1 <<'END'
A collar replaying 6 records from 1 day, with 2 banks of 2 KiB and a 2600 mAh battery.
A bank draws 25 µW while it's on, and takes 500 µJ to wake.
The planner sets aside 1 bank for summaries.

                         first fit  planner
Battery life (days)        1075.74  1075.74
Records stored               6,455    6,455
Records dropped                  0        0
Banks on, average             0.50     0.50
Banks on, peak                   2        2
Bank wakes                   6,455    6,455
Energy (joules)
  GPS, radio, processor    32530.5  32530.4
  keeping banks on          1162.1   1162.1
  waking banks                 3.2      3.2
  writing records              0.2      0.2
  predicting                   0.0      0.0

Loss: the planner's battery lasts 92 seconds less than first fit's.
Warning: a part of memory was full, so the planner stored 2,152 records in the other.
END

# The number of cores makes no difference to the count.
for cores in 1 3; do
  export STET_CORES=$cores
  run --summary-banks 63
  grep -q ' 1,457,748 records in' report
done
