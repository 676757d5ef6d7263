#!/bin/sh
# Runs the built program with output that can't be written.
set -eu

# A report that can't be written isn't a success.
status=0
"$PROGRAM" --battery 1 > /dev/full 2> complaint || status=$?
[ $status -eq 1 ]
grep -q '^collar: the report was lost: ' complaint

# Nor is an export, whether the disk is full or the pipe is closed.
status=0
"$PROGRAM" --export 1 > /dev/full 2> complaint || status=$?
[ $status -eq 1 ]
grep -q '^collar: the export was lost: ' complaint

{ "$PROGRAM" --export 1000 2> complaint || echo $? > status; } | head -n 1 > /dev/null
[ "$(cat status)" -eq 1 ]
