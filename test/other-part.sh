#!/bin/sh
# Holds the built program to whole reports in which a part of memory is full.
set -eu
. "$(dirname "$0")/helpers.sh"

# The wolf seems to gain more than with an undivided memory, but the layout wasn't kept.
expect_report --summary-banks 63 <<'END'
A wolf's collar (seed 1), with 64 banks of 2 KiB and a 2600 mAh battery.
A bank draws 25 µW while it's on, and takes 500 µJ to wake.
The planner sets aside 63 banks for summaries.

                         first fit    planner
Battery life (days)         747.49     868.66
Records stored           3,049,516  3,546,841
Records dropped                  0          0
Banks on, average             6.82       3.88
Banks on, peak                  39         39
Bank wakes                 129,061    200,323
Energy (joules)
  GPS, radio, processor    22604.0    26268.2
  keeping banks on         11004.7     7283.4
  waking banks                64.5      100.2
  writing records             22.8       26.5
  predicting                   0.0       17.7

Gain: the planner's battery lasts 121.17 days more than first fit's (+16.2%).
Warning: a part of memory was full, so the planner stored 1,457,748 records in the other.
END

# The warning comes before those about dropped records.
expect_report --animal bear --seed 3 --banks 12 --summary-banks 1 --battery 100 <<'END'
A bear's collar (seed 3), with 12 banks of 2 KiB and a 100 mAh battery.
A bank draws 25 µW while it's on, and takes 500 µJ to wake.
The planner sets aside 1 bank for summaries.

                         first fit  planner
Battery life (days)          30.07    29.84
Records stored              85,469   84,606
Records dropped             13,093   12,871
Banks on, average             5.91     6.08
Banks on, peak                  12       12
Bank wakes                   3,799    1,662
Energy (joules)
  GPS, radio, processor      909.4    902.5
  keeping banks on           384.1    391.7
  waking banks                 1.9      0.8
  writing records              0.6      0.6
  predicting                   0.0      0.4

Loss: the planner's battery lasts 0.23 days less than first fit's (-0.8%).
Warning: a part of memory was full, so the planner stored 721 records in the other.
Warning: memory ran out. Dropped records cost no energy, so the comparison may be unfair.
First fit dropped 13.28% of its records, and the planner 13.20%.
END

# It follows the warning of a pause, and a dropped record isn't counted.
cat > log.csv <<'END'
written,kind,activity,bytes,expires
0,summary,resting,2048,80000
0,summary,resting,2048,80000
10,burst,running,96,70
END
expect_report --log log.csv --banks 2 --summary-banks 1 --battery 1 <<'END'
A collar replaying 3 records from 1 day, with 2 banks of 2 KiB and a 1 mAh battery.
A bank draws 25 µW while it's on, and takes 500 µJ to wake.
The planner sets aside 1 bank for summaries.

                         first fit  planner
Battery life (days)           0.37     0.37
Records stored                   2        2
Records dropped                  1        1
Banks on, average             2.00     2.00
Banks on, peak                   2        2
Bank wakes                       2        2
Energy (joules)
  GPS, radio, processor       11.3     11.3
  keeping banks on             1.6      1.6
  waking banks                 0.0      0.0
  writing records              0.0      0.0
  predicting                   0.0      0.0

Tie: both batteries last equally long.
Warning: nothing is written for 1.00 days between one repeat and the next.
Warning: a part of memory was full, so the planner stored 1 record in the other.
Warning: memory ran out. Dropped records cost no energy, so the comparison may be unfair.
First fit dropped 33.33% of its records, and the planner 33.33%.
END

# Nor is a record that the battery couldn't pay for.
cat > log.csv <<'END'
written,kind,activity,bytes,expires
0,summary,resting,2048,80000
5,summary,resting,2048,80000
86399,fix,resting,24,86400
END
expect_report --log log.csv --banks 2 --summary-banks 1 --battery 1 --wake-cost 7000000 <<'END'
A collar replaying 3 records from 1 day, with 2 banks of 2 KiB and a 1 mAh battery.
A bank draws 25 µW while it's on, and takes 7000000 µJ to wake.
The planner sets aside 1 bank for summaries.

                         first fit  planner
Battery life (days)           0.00     0.00
Records stored                   1        1
Records dropped                  0        0
Banks on, average             1.00     1.00
Banks on, peak                   1        1
Bank wakes                       1        1
Energy (joules)
  GPS, radio, processor        0.0      0.0
  keeping banks on             0.0      0.0
  waking banks                 7.0      7.0
  writing records              0.0      0.0
  predicting                   0.0      0.0

Tie: both batteries last equally long.
END

# Both directions count.
cat > log.csv <<'END'
written,kind,activity,bytes,expires
0,fix,running,2048,1800
0,burst,running,96,60
60,summary,running,2048,1800
1800,summary,roaming,64,21600
1800,summary,roaming,2048,21600
86399,fix,resting,24,86400
END
expect_report --log log.csv --banks 2 --summary-banks 1 <<'END'
A collar replaying 6 records from 1 day, with 2 banks of 2 KiB and a 2600 mAh battery.
A bank draws 25 µW while it's on, and takes 500 µJ to wake.
The planner sets aside 1 bank for summaries.

                         first fit  planner
Battery life (days)        1075.74  1075.74
Records stored               6,455    6,455
Records dropped                  0        0
Banks on, average             0.50     0.50
Banks on, peak                   2        2
Bank wakes                   6,455    6,455
Energy (joules)
  GPS, radio, processor    32530.5  32530.4
  keeping banks on          1162.1   1162.1
  waking banks                 3.2      3.2
  writing records              0.2      0.2
  predicting                   0.0      0.0

Loss: the planner's battery lasts 92 seconds less than first fit's.
Warning: a part of memory was full, so the planner stored 2,152 records in the other.
END

# The number of cores makes no difference to the count.
for cores in 1 3; do
  export STET_CORES=$cores
  run --summary-banks 63
  grep -q ' 1,457,748 records in' report
done
