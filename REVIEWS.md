# Reviews
The owner has settled the questions in the reviews of a33d344 and fae0f0d. README.md says what holds
today.

## 2027-01-07, of a33d344
**No bug was found.**

### What was tried
- A separate simulator, written in C for this review, agreed with every row, verdict and share of
  about 21,000 random logs and 1,400 animals. They had 1 to 256 banks, from none to all but one set
  aside, prices from 0 to the limit, tied expiries, full memories, and lifetimes of up to 3 years.
  It was given the animals' records by `--export`, and its planner follows src/plain's formulas.
- 158 longer lives each gave one report with `STET_CORES` at 1, 2, 3, 4 and 64, and first fit's
  column didn't change with `--summary-banks`. Piping an export into `--log -` gave each animal's
  own report. The 23 cases in examples.jsonl and ticket.jsonl give their answers.
- Logs came through links, pipes and odd file names, in pieces, after a pause of 70 seconds, cut
  short, with a second header, with odd line endings and numbers, and with a line of 200 MB. Each
  was read or refused as documented. So were bad options. A report or an export that can't be
  written exits with 1.
- A life of 117 years took 6 seconds, and logs of three million records on 256 banks took 2 to 4.
  Setting banks aside made a life up to about a quarter slower. A life on 19,000 mAh peaked at
  3.3 MB resident here, a little over README.md's "under 3 MB".

### For the owner to decide
All of these follow README.md or NOTES.md, but could mislead or hold up a designer.

1. **The report doesn't say when records go in the other part of memory.** With
   `--summary-banks 63` it says that 63 banks are set aside for summaries, and that the wolf gains
   121 days, more than the 117 of an undivided memory. But by the separate simulator's count, 42% of
   the fixes and bursts went in those banks. With `--summary-banks 1`, 21% of the summaries went
   outside theirs. Firmware with strictly separate parts would drop records there, and the report
   shows none dropped and no warning. Should they be dropped (NOTES.md's open question), or counted
   in the report?
2. **A log's empty time is replayed too, with no warning.** The 30 days from day 300 of the wolf's
   export count as 330 days, 300 of them idle, and give a gain of 20 days. Moved to start at 0, the
   same records give 124. Likewise, ending the first day's log with the record at second 86400 adds
   an idle day, and first fit's life goes from 680 days to 827. The only sign is the count of days
   in the first line. Should a log that's mostly idle get a warning?
3. **A dense log takes minutes, and prints nothing meanwhile.** One day of ten 24-byte bursts a
   second, each lasting 30 seconds, is 864,000 lines. It repeats to 695 million records, and took 86
   seconds. That's no slower per record than any other log, but README.md gives times only for a
   few million.

## 2027-01-07, of fae0f0d
**No bug was found,** but README.md's account of the predictor is wrong for some ordinary logs
(1, below). This review looked where the one above didn't.

### What was tried
- A new simulator in C agreed on the life, counts, peak, wakes and banks' energy for 4,000 sparse
  logs on the largest battery. In 3,851 of them a life passed 2^31 seconds (68 years). Their times
  ran to 100000000, and their lifetimes lay around the limits of the planner's 32-bit ranks. Its
  planner follows src/plain's formulas.
- The build from before `--summary-banks` (89f7910) gave the same reports, byte for byte, for 48
  animals' lives and 18 replays. Today's was typically about 4% slower, on a noisy machine.
- SIGINT, SIGTERM and SIGHUP during a life, a read, a replay or an export end it at once, with no
  partial report. Stopping and continuing it, non-blocking pipes, a reader that waited 130 seconds,
  one CPU, an empty environment and valgrind's processor changed no output. Closed streams and a
  limit on file size give the documented exit codes.
- Options were repeated, left without values, and given signs, the extreme seeds and bytes that
  aren't UTF-8. A log with CRLF was read at 40 alignments, and one written out twice gave the same
  figures as once. An export cut inside its last record was refused.

### For the owner to decide
1. **The predictor doesn't follow the median when many records wait for one upload,** though
   README.md says that it does. Here a fix every 5 minutes waits for midnight, and a burst every 20
   seconds lasts half an hour:

       awk 'BEGIN { print "written,kind,activity,bytes,expires"
         for (t = 0; t < 86400; t += 20) {
           if (t % 300 == 0) print t ",fix,roaming,24,86400"
           print t ",burst,roaming,200," t + 1800 } }' | tmp/main --log -

   The fixes' median lifetime is 12 hours, but they're predicted to last 30 minutes, for the
   collar's whole life, and 98% outlive that. The report gives a loss of 47.16 days. With a true
   median of the expired records, the new simulator gives a loss of 2.07. It can flatter the
   planner too: with a fix every 2 minutes, and a burst each minute that lasts 10, a gain of 1.67
   days would be a loss of 26.15. The three animals' lives move by under 5 days on the defaults.

   This isn't called a bug, since an earlier ticket (15cae9f) asked for oldest first, and said that
   a lesson's step mustn't change. But in that order an upload's last lessons are its shortest
   lifetimes, and the estimate ends near those. Should the predictor change, and nearly every report
   with it, or should README.md say so?
2. **Setting banks aside can double a replay's time,** where the ticket and README.md say "about as
   long". It took an extreme log: 30 days of nothing but 100-byte summaries, one every 20 seconds,
   all expiring at the end, so that 97% are dropped. With `--banks 256 --bank-power 2` that takes
   about 2.5 seconds, and with `--summary-banks 255` too, about 5. Logs of mixed kinds were at most
   a quarter slower. Is that near enough?
