# Wildlife collar memory planner

Simulates a tracking collar whose memory banks power down when they're empty. One made-up history
of position fixes, motion bursts and summaries goes through two collars until their batteries are
empty. One places records by first fit. The other groups them by predicted lifetime.

    stet build -o tmp/collar
    tmp/collar

prints, in about a tenth of a second:

    A wolf's collar (seed 1), with 64 banks of 2 KiB and a 2600 mAh battery.
    A bank draws 25 µW while it's on, and takes 500 µJ to wake.

                             first fit    planner
    Battery life (days)         747.49     864.95
    Records stored           3,049,516  3,531,741
    Records dropped                  0          0
    Banks on, average             6.82       3.97
    Banks on, peak                  39         41
    Bank wakes                 129,061    151,209
    Energy (joules)
      GPS, radio, processor    22604.0    26156.1
      keeping banks on         11004.7     7420.3
      waking banks                64.5       75.6
      writing records             22.8       26.4
      predicting                   0.0       17.7

    Gain: the planner's battery lasts 117.46 days more than first fit's (+15.7%).

The planner doesn't always win. A caribou's few records mostly fit in one bank, so keeping them
apart is a waste, unless first fit's wakes are made expensive:

    tmp/collar --animal caribou                      # a loss of 40 days
    tmp/collar --animal caribou --wake-cost 20000    # a gain of 63 days

If memory runs out, the new record is dropped. The verdict is still about the batteries alone, so a
warning follows it, and then the share of its records that each collar dropped:

    First fit dropped 39.07% of its records, and the planner 40.10%.

`--help` lists the options for the animal, seed, banks, battery, prices and logs.

## Setting banks aside for summaries
`--summary-banks N` divides the planner's memory in two. Summaries go in the N highest-numbered
banks, and fixes and bursts go in the rest. N is from 0 to one less than the number of banks, and
the default, 0, leaves memory undivided. Any other value is refused, with exit code 2.

    tmp/collar --summary-banks 2    # the wolf's gain falls from 117 days to 89

Within a part, the planner chooses as usual, so a record may wake a bank of its own part where
sharing one in the other would have been cheaper. **If its own part has no room, a record goes in
the other,** since one is dropped only when no bank has room. So the smaller a part is, the more the
kinds mix. If that ever happened, the layout wasn't kept, and a warning says how often:

    Warning: a part of memory was full, so the planner stored 1,457,748 records in the other.

That's the wolf's, with `--summary-banks 63`. It counts both directions, but only among the
planner's `Records stored`, so it leaves out dropped records and one that the battery couldn't pay
for. It follows the verdict and any warning of a log's pause, and comes before the lines about
dropped records.

It works with an animal or a log, and a life takes about as long to simulate. First fit ignores it,
and so does an export. Unless N is 0, the report has a third line:

    The planner sets aside 2 banks for summaries.

## Replaying a log
`--log FILE` takes the history from a collar's own log, or from standard input if FILE is `-`. It
can't be used with `--animal`, `--seed` or `--export`.

    written,kind,activity,bytes,expires
    0,fix,resting,24,1800
    0,burst,resting,116,80

The header is exactly that. Each later line is a record of five fields, with no quotes or spaces.
Numbers are digits alone. CRLF, a byte order mark, empty lines and a missing last newline are fine.

- `written` and `expires` are seconds since the collar was fitted, from 0 to 100000000. A record
  expires at least a second after it's written.
- `written` never decreases. Records of the same second are written in the order of their lines, and
  identical lines are separate records.
- `kind` is `fix`, `burst` or `summary`, and `activity` is `resting`, `roaming` or `running`.
- `bytes` is 1 to 2048. The contents are made up.

A log that can't be read, has no records or has any bad line is refused, with exit code 2:

    collar: line 3: a record must expire at least a second after it's written

**A log repeats** until both batteries are empty. Its length in days is its last `written` divided
by 86400, rounded down, plus one, and each repeat moves both times of every record later by that
length. Nothing is reset in between. The predictor keeps what it has learned, and a record that
outlasts its repeat stays until its own expiry, beside its later copies. The report's first line
names the log:

    A collar replaying 126,106 records from 30 days, with 64 banks of 2 KiB and a 2600 mAh battery.

**Idle time repeats too.** A log's *pause* is the seconds from its last `written` to the first
`written` of the next repeat. If that's more than a tenth of the log's length, a warning follows the
verdict, even if the batteries die before the pause ends:

    Warning: nothing is written for 300.00 days between one repeat and the next.

Gaps between a log's own records don't count, so they get no warning however long they are.

To cut a log so that it has no long pause, keep a whole number of days, and take the second that
they start from both times of every record. Stop just short of the last day's end, since a record
written on that second adds a day. This keeps the 30 days from day 300, which gain 123.93 days. Left
at their own times, they would show a gain of 20.12.

    tmp/collar --export 330 > wolf.csv
    awk -F, -v OFS=, -v from=$((300 * 86400)) -v to=$((330 * 86400)) \
      'NR == 1 { print } NR > 1 && $1 >= from && $1 < to { $1 -= from; $5 -= from; print }' \
      wolf.csv | tmp/collar --log -

**`--export DAYS`**, from 1 to 1000, prints the animal's first days as a log, in place of the
report. Each record has its true expiry, even if that's later. Replaying an export that outlasts
both batteries gives the animal's own figures:

    tmp/collar --animal bear --export 1000 > bear.csv
    tmp/collar --log bear.csv

## The model
All of the numbers are invented.

- **The animal** rests, roams and runs, and is sampled more often the faster it goes. Most bursts
  last a minute, but a run's pile up until it ends. Most fixes last until the half-hourly summary.
  Summaries, a run's fixes and one burst in 250 wait for a satellite, which passes every six hours
  and is often missed (src/history.stet).
- **The hardware** has banks of 64 blocks of 32 bytes. The collar always draws 350 µW. It also pays
  for each bank that's on, for each wake, 1 µJ for each block written, and 5 µJ for each stored
  record whose lifetime was predicted, which first fit never needs (src/battery.stet).
- **A record's contents** are a stretch of fixed noise. A bank holds that stretch's start and size,
  which stand for its bytes exactly (src/record.stet).
- **The predictor** keeps an estimate of a record's lifetime, which it learns as below.
- **The planner** picks the bank where a record should add the least energy, counting a wake, and
  leaning away from banks that will long outlast the record (src/planner.stet).

### What the predictor learns
It keeps nine estimates in whole seconds, one for each kind and activity, and predicts that a record
will last as long as its estimate (src/predictor.stet). They start at 1,800 for a fix, 60 for a
burst and 21,600 for a summary.

Each record that the planner stored gives one *lesson* when it expires, which changes only the
estimate for its own kind and activity:

    lifetime = expires - written
    step     = estimate / 16 + 1    (the division rounds down)
    estimate = lifetime, but at least estimate - step and at most estimate + step

Records that expire in the same second teach in the order that they were written, oldest first, and
all before any write of that second.

**When many similar records wait for one upload, the estimate ends near their shortest lifetimes,**
since those are the last lessons. That can move the verdict by weeks either way. If a fix every 5
minutes waits for midnight, half of them last over 12 hours, but from the first midnight on they're
predicted to last about 30 minutes. REVIEWS.md has such a log.

## Time and memory
An animal's whole life on a 19,000 mAh battery is 19 to 26 million records. It takes under a second
on four cores, in about 3 MB, and 3.3 has been seen. The longest, of 117 years, takes about 6
seconds and 5 MB. `STET_CORES` limits the cores, and never changes the report.

**A replay's time goes by the records replayed over the whole life,** and not by the size of the
log. Nothing is printed until it ends. To estimate it:

    records replayed = the log's records / its days × the longer battery life in days

A battery lasts at most 0.43 days for each mAh, or 1,115 days by default. Divide the records by the
rate, which varies with the machine:

| The log | Records a second |
|-|-|
| has a few hundred records live at once | 8 to 15 million |
| has thousands live, and fills 256 banks | 1 to 4 million |
| overflows 256 banks, so that most are dropped | about 1 million |

One day of ten 24-byte bursts a second, each lasting 30 seconds, is only 864,000 lines. But it
repeats for 804 days, to 695 million records, and takes 48 to 86 seconds.

A replay's memory does go by the size of the log, at about 3 MB and 16 bytes a record. Four million
records take about 70 MB, and a second to read and replay once.

## How it's fast
- Both collars take each record side by side, and share one queue of expiries (src/pair.stet).
  Each allocator looks at several banks at once.
- Every few days an upload leaves both memories empty. The history is run in legs between those
  moments, and a battery pays for a whole leg at once, unless it would run out (src/leg.stet).
- Other cores start far ahead, on a guess at what the predictor will have learned. A leg is kept if
  the guess was right for every class of record in it, and otherwise run again (src/relay.stet).

A log may never leave memory empty, so it's replayed on one core, a record at a time
(src/replay.stet). When thousands are live, most of the queue is kept in a heap (src/backlog.stet).

src/plain has a plain simulator, which takes one record at a time and copies every byte. It isn't
part of the command, but the tests hold the command to its answers. src/logbook.stet,
src/lessons.stet and src/proofs are only for proofs.

## What's proved
These rules hold for both collars, with any animal or accepted log, however wrong a prediction was.
They share three limits:

- **The report's figures, including the days gained, are only tested.**
- An animal's life is simulated in *legs* of a few days, each ending with both memories empty. The
  proofs cover one leg at a time. Joining the legs is only tested: that each is paid for once and in
  order, starts with what the last one's predictor learned, and is run again if its guess was wrong.
  A log's whole replay counts as one leg, though it may end with records still live.
- That a run finishes, and doesn't crash, is only tested.

**Memory** (src/pair.stet, src/memory.stet and src/planner.stet)
- Until it expires, a stored record reads back as it was written, from a bank that's on.
- A record is released when it expires, before any write of that second. None of an animal's records
  is still live when its leg ends.
- Memory holds nothing but live records, and a bank is on exactly when it holds one.
- No two live records share a byte. Storing, dropping or releasing a record disturbs no other.
- A record is dropped only when no bank has enough free blocks in a row. First fit takes the lowest
  bank that has.
- With banks set aside, the planner puts a record outside its own part only when no bank of that
  part has room for it. Telling a record's kind, and so which part is its own, is only tested.
- Each record that the planner's collar stored outside its part, and paid for, is counted exactly
  once, and no other is. The report warns of them just when that count isn't zero.
- The planner makes no more searches for a record than memory has parts.

In place of a record's bytes, a bank holds one number that stands for them, and that's what is read
back. That different contents have different numbers is only tested.

**Energy** (src/logbook.stet, src/collar.stet and src/battery.stet)
- Both collars pay by one rule: for each second that a bank holds a live record, for a wake whenever
  a record goes in an empty bank, and for each block written. The planner also pays for a prediction
  for each record that it stored.
- The two batteries have the same prices and capacity. Each has lost exactly the price of what it
  was charged for, and refuses a charge only when it can't pay.

That a collar stops only when its battery refuses a charge is only tested.

**Learning** (src/lessons.stet, src/proofs/pair_lessons.stet and src/leg.stet)
- At each write, the predictor has learned from every record of the leg that the planner stored and
  that has expired, and from no other of the leg's. It took them in order of expiry, and oldest
  first where they tie, wherever they lay.

How a lesson changes a prediction is only tested.

**Fairness** (src/pair.stet, src/leg.stet and src/report.stet)
- Both collars have the same number of banks, and are offered the same records.
- Placing a record makes no use of when it, or any live record, will expire. That this knowledge
  can't leak to an allocator between writes is only tested.
- Where first fit puts a record depends on nothing of the planner's, such as the banks set aside.
  That its figures for a whole life are the same whatever is set aside is only tested.
- A leg that was run on a guess at the predictor passes its check only if the true predictor would
  have given the same result.
- The verdict begins with Gain, Loss or Tie, as the two lives compare. If either collar dropped a
  record, a warning follows, and then each collar's share dropped. A share is `none` just when that
  collar dropped nothing, and is never `0.00%`.

**Replays** (src/replay.stet and src/field_log.stet)
- A log that's accepted has at least one record, and they're in order of time.
- Until it stops, each collar is offered every record of the log exactly once in each repeat, in
  order and with both times moved to that repeat, and no other. Each record that's due before the
  second that it stops counts as stored or dropped, and none that's due after.
- One predictor learns from all of the repeats, and a replay ends only when both collars have
  stopped.
- A log's pause is just the time that passes between one repeat's last record and the next's first.
  The report warns of it just when it's over a tenth of the log's length.

That a log's text is read correctly, and that just the bad logs are refused, are only tested.

The plain simulator has its own proofs that live records read back and never overlap, on real bytes,
and of the batteries' sums and prices. No proof ties it to the command.

## What's checked on every run
- As a record expires, the number that stands for its bytes is compared with what was written, and
  all of its blocks must still be marked as used. A bank really is wiped when it powers down.
- Records come in order of time, and a leg that's paid for at once ends with every bank off.

## What's only tested
Besides what's named above:
- That the command gives the plain simulator's answers, on any number of cores and in whatever order
  they finish. test/comparison.sh has nine whole battery lives, and test/whole-lives.stet has
  thirteen more, on other seeds and prices, and three of them with banks set aside.
  test/full-size.sh has the longest, of 117 years. test/reports.sh has eight reports in full, and
  test/summary-banks.sh and test/other-part.sh have five each.
- That a replay gives the plain simulator's answers too. test/replays.sh has five reports in full,
  test/pauses.sh has three, and test/large-logs.sh has three replays of millions of records.
- That setting banks aside adds little work to a replay that overflows memory
  (test/divided-speed.sh, which is skipped without valgrind).
- What an export holds, and that replaying one that outlasts both batteries gives the animal's own
  report.
- That the animal, seed, log, banks, banks set aside, battery and prices are those on the command
  line.
- That every byte of a record would last until it expires, on a model of the banks' bytes.
- The history, and that a leg is given its records and no others.
- The predictor's first guesses, and that the planner picks the cheapest bank of a part.
- The figures in the warnings, how a share is worked out and rounded, and that the rest of a loss's
  sentence is worded just as a gain's is.
