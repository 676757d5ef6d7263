#!/bin/sh
# Holds nine battery lives, of 19 to 26 million records each, to saved checksums of the plain
# simulator's reports. It takes three minutes to give those, so it isn't run here.
set -eu
. "$(dirname "$0")/helpers.sh"
time_limit=120

check() {
  run --animal "$1" --banks "$2" --battery 19000
  if [ "$(cksum < report)" != "$3" ]; then
    cat report
    exit 1
  fi
}

check wolf 16 '3071399786 960'
check wolf 64 '3055856589 808'
check wolf 256 '777914821 809'
check bear 16 '2991726138 960'
check bear 64 '1898009081 807'
check bear 256 '2254355600 808'
check caribou 16 '1533422514 963'
check caribou 64 '336070357 810'
check caribou 256 '3368863202 811'

# The number of cores makes no difference.
for cores in 1 3; do
  export STET_CORES=$cores
  check bear 16 '2991726138 960'
done
