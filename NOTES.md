# Notes

## Open questions
- The spec doesn't say what happens when memory is full. Here the new record is dropped, never a
  live one, and the report says so. Should a collar that drops more be able to win?
  `--animal bear --banks 3 --wake-cost 20000` is a gain of 5.8 days, with the warning, though the
  planner stores 12,889 fewer records in its longer life. The report could give no verdict there.
- In what order should records that expire in the same second teach the predictor? An upload ends
  many at once, and the last few count the most, so the order can decide the verdict. Here it's
  whatever order a binary heap gives them up in (src/expiries.stet), which a real collar is unlikely
  to share. Oldest first, or by address, would be easier to build and explain. These are the days
  gained, as the plain simulator gives them with each order:

  | Options | Heap (now) | Oldest first | By address | Newest first |
  |-|-|-|-|-|
  | none | 119.7 | 117.5 | 119.9 | 119.5 |
  | `--animal caribou --wake-cost 20000` | 44.6 | 62.7 | 61.0 | 10.3 |
  | `--animal caribou --wake-cost 15000` | -15.6 | 19.5 | 15.7 | -33.1 |

## Rules that must always hold
1. A bank never powers down while it holds a live record, however wrong a prediction was.
2. Live records never overlap.
3. A live record always reads back as it was written.
4. A record is dropped only when no bank has room for it.
5. Both allocators get the same history, and neither is told when a record will expire.
6. Both allocators are charged by the same energy rules, including the cost of waking banks.
7. A loss is reported as plainly as a gain.
8. The same options give the same report, however many cores share the work.

## Other rules
- A record lies in one bank, on neighboring blocks, and is never moved. So a bank with only
  scattered gaps can have no room for it.
- A bank powers down the second that its last record expires, and a write in that same second pays
  to wake it again.
- A collar stops at the first second or write that it can't pay for in full. Charge that's left over
  then isn't used, and that last record counts as neither stored nor dropped.
- A dropped record costs no energy, so the report warns whenever either collar dropped one.
- Each column of the report covers that collar's own life, so the longer-lived one has more records.
- A gap of under 0.01 days is given in seconds, and one of under 0.1% has no percentage.
- A gain, a loss and a tie all exit with 0. A bad option exits with 2, and a report that can't be
  written with 1.
