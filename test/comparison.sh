#!/bin/sh
# Runs a designer's comparison of whole battery lives, which is nine runs of 19 to 26 million
# records. The checksums are those of the reports that the plain simulator gave, in three minutes.
set -eu

check() {
  timeout 120 "$PROGRAM" --animal "$1" --banks "$2" --battery 19000 > report
  if [ "$(cksum < report)" != "$3" ]; then
    cat report
    exit 1
  fi
}

check wolf 16 '382277056 960'
check wolf 64 '2305141629 808'
check wolf 256 '287246709 809'
check bear 16 '745263128 959'
check bear 64 '2015276703 807'
check bear 256 '2405516278 808'
check caribou 16 '1859692659 963'
check caribou 64 '1431644746 810'
check caribou 256 '2308041085 811'

# The number of cores makes no difference.
for cores in 1 3; do
  export STET_CORES=$cores
  check bear 16 '745263128 959'
done
