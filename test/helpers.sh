# What the scripts share. Each begins in an empty folder, with the built program's path in $PROGRAM.

# The seconds that a run may take, which leaves room for a slow machine. A script may raise it.
time_limit=60

# Runs the program with these options, and leaves what it prints in the file `report`.
run() {
  timeout "$time_limit" "$PROGRAM" "$@" > report
}

# Takes the options, and reads the whole report that they should give. The program's own standard
# input is the file log.csv, if there is one.
expect_report() {
  if [ -f log.csv ]; then run "$@" < log.csv; else run "$@" < /dev/null; fi
  diff - report
}

# Takes a row's label and a column, and prints that cell of `report` without its commas. Column 1 is
# first fit's, and column 2 is the planner's.
cell() {
  awk -v label="$1" -v column="$2" \
    'index($0, label) == 1 { value = $(NF - 2 + column); gsub(",", "", value); print value }' report
}

# Takes a row's label, and the figures that `report` should have for first fit and for the planner.
expect_row() {
  if [ "$(cell "$1" 1) $(cell "$1" 2)" != "$2 $3" ]; then
    echo "Expected $2 and $3 for $1, in this report:"
    cat report
    exit 1
  fi
}
