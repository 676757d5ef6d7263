#!/bin/sh
# Typical work for src/main.counts, which tells the compiler which branches are rare. After changing
# a hot loop, take the counts again with `stet build --profile -- sh train.sh`.
set -eu

for animal in wolf bear caribou; do
  for banks in 16 64 256; do
    tmp/main --animal $animal --banks $banks --battery 600 --seed 7 > /dev/null
  done
done

tmp/main --bank-power 5 --battery 100 > /dev/null
tmp/main --banks 4 --wake-cost 20000 --battery 100 > /dev/null
tmp/main --export 30 --seed 7 | tmp/main --log - --battery 600 > /dev/null
