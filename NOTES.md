# Notes

## Open questions
- The spec doesn't say what happens when memory is full. Here the new record is dropped, never a
  live one, and the report says so.

## Rules that must always hold
1. A bank never powers down while it holds a live record, however wrong a prediction was.
2. Live records never overlap.
3. A live record always reads back as it was written.
4. A record is dropped only when no bank has room for it.
5. Both allocators get the same history, and neither is told when a record will expire.
6. Both allocators are charged by the same energy rules, including the cost of waking banks.
7. A loss is reported as plainly as a gain.
