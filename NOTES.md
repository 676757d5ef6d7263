# Notes

## Rules that must always hold
These hold for any animal, and for any log that's accepted.

1. A bank never powers down while it holds a live record, however wrong a prediction was.
2. Live records never overlap, and each always reads back as it was written.
3. A record is dropped only when no bank has room for it.
4. Both allocators get the same history, and neither is told when a record will expire.
5. Both allocators are charged by the same energy rules, including the cost of waking banks.
6. A loss is reported as plainly as a gain.
7. The same options give the same report, down to every count, however many cores share the work.
8. What the predictor learns from the records that the planner stored depends only on their kinds
   and activities, when they were written and when they expired. It never depends on where they
   lay, or on how the simulator keeps track of them.
9. A collar that dropped even one record is never shown as having dropped none, or 0.00%.
10. Until it stops, each collar is offered every record of a log exactly once in each repeat, at its
    time, and no other.
11. Replaying an export that outlasts both batteries gives that animal's own report, apart from the
    first line.
12. First fit's figures are the same whatever `--summary-banks` is.
13. The planner never stores a record outside its own part without the report counting it, exactly
    once.

## Other rules
- A record lies in one bank, on neighboring blocks, and is never moved. So a bank with only
  scattered gaps can have no room for it.
- A bank powers down the second that its last record expires, and a write in that same second pays
  to wake it again.
- A part of memory has room for a record if any of its banks has, on or off. In either part, the
  planner takes the cheapest bank, and the lowest of several.
- A bad `--summary-banks` is refused even with `--export`.
- A collar stops at the first second or write that it can't pay for in full. Charge that's left over
  then isn't used, and that last record counts as neither stored nor dropped.
- Each column of the report covers that collar's own life, so the longer-lived one has more records.
- A collar's share dropped is of its records stored and dropped. That's `none` if it dropped
  nothing, and `under 0.01%` if it's below that before rounding. Any other has two decimals, rounded
  to the nearest, with an exact half going up. So it can be 100.00% though some records were stored.
- A gain or a loss of under 0.01 days is given in seconds, and one of under 0.1% has no percentage.
- A gain, a loss and a tie all exit with 0. A bad option exits with 2, and a report or an export
  that can't be written with 1, even if that's because a pipe was closed.
- A pause is compared with a tenth of the log's length in seconds, before it's rounded to be shown.
- A log is read to its end before any of it is replayed, so a bad line is refused wherever it is.
- Empty lines may come before a log's header too. A line of only spaces or commas isn't empty.
- A number in a log may have leading zeros.
- A carriage return ends a line only with a newline after it, even on the last line.
