#!/bin/sh
# Holds the built program to whole reports on animals. They're the plain simulator's.
set -eu
. "$(dirname "$0")/helpers.sh"

# The default run.
expect_report <<'END'
A wolf's collar (seed 1), with 64 banks of 2 KiB and a 2600 mAh battery.
A bank draws 25 µW while it's on, and takes 500 µJ to wake.

                         first fit    planner
Battery life (days)         747.49     864.95
Records stored           3,049,516  3,531,741
Records dropped                  0          0
Banks on, average             6.82       3.97
Banks on, peak                  39         41
Bank wakes                 129,061    151,209
Energy (joules)
  GPS, radio, processor    22604.0    26156.1
  keeping banks on         11004.7     7420.3
  waking banks                64.5       75.6
  writing records             22.8       26.4
  predicting                   0.0       17.7

Gain: the planner's battery lasts 117.46 days more than first fit's (+15.7%).
END

# The order of tied lessons decides this verdict.
expect_report --animal caribou --wake-cost 15000 <<'END'
A caribou's collar (seed 1), with 64 banks of 2 KiB and a 2600 mAh battery.
A bank draws 25 µW while it's on, and takes 15000 µJ to wake.

                         first fit    planner
Battery life (days)         927.14     946.64
Records stored           2,903,272  2,961,712
Records dropped                  0          0
Banks on, average             1.57       2.00
Banks on, peak                  31         31
Bank wakes                 165,768     63,286
Energy (joules)
  GPS, radio, processor    28036.7    28626.4
  keeping banks on          3151.0     4083.2
  waking banks              2486.5      949.3
  writing records             21.8       22.2
  predicting                   0.0       14.8

Gain: the planner's battery lasts 19.50 days more than first fit's (+2.1%).
END

# A loss.
expect_report --animal caribou <<'END'
A caribou's collar (seed 1), with 64 banks of 2 KiB and a 2600 mAh battery.
A bank draws 25 µW while it's on, and takes 500 µJ to wake.

                         first fit    planner
Battery life (days)         998.73     958.32
Records stored           3,125,993  2,996,666
Records dropped                  0          0
Banks on, average             1.57       2.21
Banks on, peak                  31         31
Bank wakes                 178,390    194,827
Energy (joules)
  GPS, radio, processor    30201.5    28979.4
  keeping banks on          3381.9     4581.7
  waking banks                89.2       97.4
  writing records             23.4       22.5
  predicting                   0.0       15.0

Loss: the planner's battery lasts 40.41 days less than first fit's (-4.0%).
END

# A collar that drops more can still win.
expect_report --animal bear --banks 3 --wake-cost 20000 <<'END'
A bear's collar (seed 1), with 3 banks of 2 KiB and a 2600 mAh battery.
A bank draws 25 µW while it's on, and takes 20000 µJ to wake.

                         first fit    planner
Battery life (days)         907.81     918.24
Records stored           1,847,002  1,838,249
Records dropped          1,184,216  1,230,403
Banks on, average             2.33       2.68
Banks on, peak                   3          3
Bank wakes                  82,965     29,969
Energy (joules)
  GPS, radio, processor    27452.1    27767.7
  keeping banks on          4571.1     5306.4
  waking banks              1659.3      599.4
  writing records             13.5       13.3
  predicting                   0.0        9.2

Gain: the planner's battery lasts 10.44 days more than first fit's (+1.1%).
Warning: memory ran out. Dropped records cost no energy, so the comparison may be unfair.
First fit dropped 39.07% of its records, and the planner 40.10%.
END

# One record in 15,608 would round to 0.01%.
expect_report --seed 278 --banks 29 --battery 15 <<'END'
A wolf's collar (seed 278), with 29 banks of 2 KiB and a 15 mAh battery.
A bank draws 25 µW while it's on, and takes 500 µJ to wake.

                         first fit  planner
Battery life (days)           3.84     4.58
Records stored              15,607   18,596
Records dropped                  1       59
Banks on, average             9.40     5.60
Banks on, peak                  29       29
Bank wakes                     474      597
Energy (joules)
  GPS, radio, processor      116.1    138.5
  keeping banks on            78.0     55.4
  waking banks                 0.2      0.3
  writing records              0.1      0.1
  predicting                   0.0      0.1

Gain: the planner's battery lasts 0.74 days more than first fit's (+19.3%).
Warning: memory ran out. Dropped records cost no energy, so the comparison may be unfair.
First fit dropped under 0.01% of its records, and the planner 0.32%.
END

# Only the planner drops records.
expect_report --seed 60 --banks 27 --battery 1 <<'END'
A wolf's collar (seed 60), with 27 banks of 2 KiB and a 1 mAh battery.
A bank draws 25 µW while it's on, and takes 500 µJ to wake.

                         first fit  planner
Battery life (days)           0.24     0.32
Records stored               1,036    1,674
Records dropped                  0       18
Banks on, average            11.43     4.90
Banks on, peak                  19       27
Bank wakes                      70       43
Energy (joules)
  GPS, radio, processor        7.1      9.6
  keeping banks on             5.8      3.3
  waking banks                 0.0      0.0
  writing records              0.0      0.0
  predicting                   0.0      0.0

Gain: the planner's battery lasts 0.08 days more than first fit's (+34.6%).
Warning: memory ran out. Dropped records cost no energy, so the comparison may be unfair.
First fit dropped none of its records, and the planner 1.06%.
END

# Only first fit drops records.
expect_report --animal bear --seed 227 --banks 8 --battery 2 <<'END'
A bear's collar (seed 227), with 8 banks of 2 KiB and a 2 mAh battery.
A bank draws 25 µW while it's on, and takes 500 µJ to wake.

                         first fit  planner
Battery life (days)           0.73     0.71
Records stored               2,340    2,187
Records dropped                126        0
Banks on, average             2.30     2.89
Banks on, peak                   8        7
Bank wakes                     121      103
Energy (joules)
  GPS, radio, processor       22.2     21.4
  keeping banks on             3.7      4.4
  waking banks                 0.1      0.1
  writing records              0.0      0.0
  predicting                   0.0      0.0

Loss: the planner's battery lasts 0.03 days less than first fit's (-3.5%).
Warning: memory ran out. Dropped records cost no energy, so the comparison may be unfair.
First fit dropped 5.11% of its records, and the planner none.
END

# 63 records in 800 is exactly 7.875%.
expect_report --animal bear --seed 221 --banks 16 --battery 1 <<'END'
A bear's collar (seed 221), with 16 banks of 2 KiB and a 1 mAh battery.
A bank draws 25 µW while it's on, and takes 500 µJ to wake.

                         first fit  planner
Battery life (days)           0.23     0.31
Records stored                 737    1,049
Records dropped                 63       60
Banks on, average            12.03     5.47
Banks on, peak                  16       16
Bank wakes                      34       20
Energy (joules)
  GPS, radio, processor        7.0      9.3
  keeping banks on             6.0      3.6
  waking banks                 0.0      0.0
  writing records              0.0      0.0
  predicting                   0.0      0.0

Gain: the planner's battery lasts 0.08 days more than first fit's (+33.7%).
Warning: memory ran out. Dropped records cost no energy, so the comparison may be unfair.
First fit dropped 7.88% of its records, and the planner 5.41%.
END

# A battery that can't wake one bank lasts no time, so it has no average.
expect_report --battery 1 --wake-cost 1000000000 <<'END'
A wolf's collar (seed 1), with 64 banks of 2 KiB and a 1 mAh battery.
A bank draws 25 µW while it's on, and takes 1000000000 µJ to wake.

                         first fit  planner
Battery life (days)           0.00     0.00
Records stored                   0        0
Records dropped                  0        0
Banks on, average                -        -
Banks on, peak                   0        0
Bank wakes                       0        0
Energy (joules)
  GPS, radio, processor        0.0      0.0
  keeping banks on             0.0      0.0
  waking banks                 0.0      0.0
  writing records              0.0      0.0
  predicting                   0.0      0.0

Tie: both batteries last equally long.
END

# A seed may be negative, and wakes may be free.
expect_report --animal bear --seed -5 --banks 20 --battery 40 --bank-power 7 --wake-cost 0 <<'END'
A bear's collar (seed -5), with 20 banks of 2 KiB and a 40 mAh battery.
A bank draws 7 µW while it's on, and takes 0 µJ to wake.

                         first fit  planner
Battery life (days)          15.45    15.66
Records stored              51,598   52,267
Records dropped                388      380
Banks on, average             5.45     4.66
Banks on, peak                  20       20
Bank wakes                   2,312    1,316
Energy (joules)
  GPS, radio, processor      467.1    473.6
  keeping banks on            50.9     44.1
  waking banks                 0.0      0.0
  writing records              0.4      0.4
  predicting                   0.0      0.3

Gain: the planner's battery lasts 0.21 days more than first fit's (+1.4%).
Warning: memory ran out. Dropped records cost no energy, so the comparison may be unfair.
First fit dropped 0.75% of its records, and the planner 0.72%.
END
