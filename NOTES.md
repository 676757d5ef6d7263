# Notes

## Open questions
- The spec doesn't say what happens when memory is full. Here the new record is dropped, never a
  live one, and the report says so.

## Rules that must always hold
1. A bank never powers down while it holds a live record, however wrong a prediction was.
2. Live records never overlap.
3. A live record always reads back as it was written.
4. A record is dropped only when no bank has room for it.
5. Both allocators get the same history, and neither is told when a record will expire.
6. Both allocators are charged by the same energy rules, including the cost of waking banks.
7. A loss is reported as plainly as a gain.
8. The same options give the same report, however many cores share the work.

## Other rules
- A record lies in one bank, on neighboring blocks, and is never moved. So a bank with only
  scattered gaps can have no room for it.
- A bank powers down the second that its last record expires, and a write in that same second pays
  to wake it again.
- Records that expire in the same second teach the predictor in the order that a binary heap gives
  them up (src/expiries.stet). Another order would change the reports slightly.
- A collar stops at the first second or write that it can't pay for in full. Charge that's left over
  then isn't used, and that last record counts as neither stored nor dropped.
- A dropped record costs no energy, so the report warns whenever either collar dropped one.
- Each column of the report covers that collar's own life, so the longer-lived one has more records.
- A gap of under 0.01 days is given in seconds, and one of under 0.1% has no percentage.
- A gain, a loss and a tie all exit with 0. A bad option exits with 2, and a report that can't be
  written with 1.
