#!/bin/sh
# Setting banks aside adds little work, even when memory is full and nearly every record is dropped.
# This counts instructions, since a time would depend on what else the machine is doing.
set -eu

if ! command -v valgrind > /dev/null; then
  echo "valgrind isn't installed" > "$SKIP_FILE"
  exit 0
fi

instructions() {
  timeout 300 valgrind --tool=cachegrind --cache-sim=no --cachegrind-out-file=counts \
    --log-file=remarks "$PROGRAM" --log - --banks 64 --bank-power 2 --battery 500 \
    --summary-banks "$1" < log.csv > report
  grep -q '^Warning: memory ran out' report
  sed -n 's/^summary: //p' counts
}

# Thirty days of records all wait for one upload, and their own part has all but one of the banks.
check() {
  awk -v kind="$1" 'BEGIN {
    print "written,kind,activity,bytes,expires"
    for (t = 0; t < 2592000; t += 400) print t "," kind ",resting,100,2592000"
  }' > log.csv
  undivided=$(instructions 0)
  divided=$(instructions "$2")
  echo "With kind $1, it takes $undivided instructions undivided, and $divided divided."
  [ "$divided" -le $((undivided * 12 / 10)) ]
}

check summary 63
check fix 1
