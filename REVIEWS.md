# Reviews

## 2027-01-07, of a33d344
**No bug was found.**

### What was tried
- A separate simulator, written in C for this review, agreed with every row, verdict and share of
  about 21,000 random logs and 1,400 animals. They had 1 to 256 banks, from none to all but one set
  aside, prices from 0 to the limit, tied expiries, full memories, and lifetimes of up to 3 years.
  It was given the animals' records by `--export`, and its planner follows src/plain's formulas.
- 158 longer lives each gave one report with `STET_CORES` at 1, 2, 3, 4 and 64, and first fit's
  column didn't change with `--summary-banks`. Piping an export into `--log -` gave each animal's
  own report. The 23 cases in examples.jsonl and ticket.jsonl give their answers.
- Logs came through links, pipes and odd file names, in pieces, after a pause of 70 seconds, cut
  short, with a second header, with odd line endings and numbers, and with a line of 200 MB. Each
  was read or refused as documented. So were bad options. A report or an export that can't be
  written exits with 1.
- A life of 117 years took 6 seconds, and logs of three million records on 256 banks took 2 to 4.
  Setting banks aside made a life up to about a quarter slower. A life on 19,000 mAh peaked at
  3.3 MB resident here, a little over README.md's "under 3 MB".

### For the owner to decide
All of these follow README.md or NOTES.md, but could mislead or hold up a designer.

1. **The report doesn't say when records go in the other part of memory.** With
   `--summary-banks 63` it says that 63 banks are set aside for summaries, and that the wolf gains
   121 days, more than the 117 of an undivided memory. But by the separate simulator's count, 42% of
   the fixes and bursts went in those banks. With `--summary-banks 1`, 21% of the summaries went
   outside theirs. Firmware with strictly separate parts would drop records there, and the report
   shows none dropped and no warning. Should they be dropped (NOTES.md's open question), or counted
   in the report?
2. **A log's empty time is replayed too, with no warning.** The 30 days from day 300 of the wolf's
   export count as 330 days, 300 of them idle, and give a gain of 20 days. Moved to start at 0, the
   same records give 124. Likewise, ending the first day's log with the record at second 86400 adds
   an idle day, and first fit's life goes from 680 days to 827. The only sign is the count of days
   in the first line. Should a log that's mostly idle get a warning?
3. **A dense log takes minutes, and prints nothing meanwhile.** One day of ten 24-byte bursts a
   second, each lasting 30 seconds, is 864,000 lines. It repeats to 695 million records, and took 86
   seconds. That's no slower per record than any other log, but README.md gives times only for a
   few million.
