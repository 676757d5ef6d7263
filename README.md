# Wildlife collar memory planner

A tracking collar's memory bank can power down only when it's empty, so one lingering record keeps a
whole bank on. This command tells a collar's designer how many days of battery are gained, or lost,
by grouping records that should expire together.

It runs one history of position fixes, motion bursts and summaries through two simulated collars,
until both batteries are empty. *First fit* puts each record in the lowest bank that has room. *The
planner* places it by its predicted lifetime. The history is a made-up animal's, or your own log.

## Running it

    stet build -o tmp/collar
    tmp/collar

That prints this report, in about a tenth of a second:

    A wolf's collar (seed 1), with 64 banks of 2 KiB and a 2600 mAh battery.
    A bank draws 25 µW while it's on, and takes 500 µJ to wake.

                             first fit    planner
    Battery life (days)         747.49     864.95
    Records stored           3,049,516  3,531,741
    Records dropped                  0          0
    Banks on, average             6.82       3.97
    Banks on, peak                  39         41
    Bank wakes                 129,061    151,209
    Energy (joules)
      GPS, radio, processor    22604.0    26156.1
      keeping banks on         11004.7     7420.3
      waking banks                64.5       75.6
      writing records             22.8       26.4
      predicting                   0.0       17.7

    Gain: the planner's battery lasts 117.46 days more than first fit's (+15.7%).

`--help` lists the options. The planner doesn't always win. A caribou's few records mostly fit in
one bank, so keeping them apart is a waste unless wakes are expensive:

    tmp/collar --animal caribou                      # a loss of 40 days
    tmp/collar --animal caribou --wake-cost 20000    # a gain of 63 days

### Setting banks aside for summaries
`--summary-banks N` divides the planner's memory into two parts. Summaries go in the N
highest-numbered banks, and fixes and bursts go in the rest. N is from 0, the default, to one less
than the number of banks. First fit and exports ignore it.

    tmp/collar --summary-banks 2    # the wolf's gain falls from 117 days to 89

A record keeps to its own part, even where the other would be cheaper. **If its own part has no
room, it goes in the other** and isn't dropped. So the smaller a part is, the more the kinds mix.

### Warnings
Up to three warnings follow the verdict, which is the line that gives the gain or loss. They come in
this order.

1. **"Nothing is written for … days between one repeat and the next."** A log's *pause*, from its
   last record to the first of its next repeat, is over a tenth of its length. That idle time
   distorts the verdict, so cut the log as shown below. Gaps between a log's own records get no
   warning, however long they are.
2. **"A part of memory was full."** The banks that you set aside weren't kept to. The count covers
   both directions, among the records that the planner stored and paid for.
3. **"Memory ran out."** A full memory drops the new record, which then costs no energy. The verdict
   is about the batteries alone, so a collar that drops more can still win. A last line gives the
   share that each collar dropped.

## Replaying a log
`--log FILE` takes the history from a log, or from standard input if FILE is `-`. It can't be used
with `--animal`, `--seed` or `--export`.

    written,kind,activity,bytes,expires
    0,fix,resting,24,1800
    0,burst,resting,116,80

The header is exactly that. Each later line is a record, with no quotes or spaces, and its numbers
are digits alone. CRLF, a byte order mark, empty lines and a missing last newline are fine.

- `written` and `expires` are seconds since the collar was fitted, from 0 to 100000000. A record
  expires at least a second after it's written.
- `written` never decreases. Records of the same second are written in the order of their lines, and
  identical lines are separate records.
- `kind` is `fix`, `burst` or `summary`, and `activity` is `resting`, `roaming` or `running`.
- `bytes` is 1 to 2048.

A log that can't be read, has no records or has a bad line is refused, with exit code 2.

**A log repeats** until both batteries are empty. Its length in days is its last `written` divided
by 86400, rounded down, plus one, and each repeat moves every time later by that length. Nothing is
reset in between, so the predictor keeps its lessons, and a record may outlast its repeat.

`--export DAYS` prints an animal's first 1 to 1000 days as a log, with each record's true expiry. An
export that outlasts both batteries replays to the animal's own figures.

**To cut a log,** keep a whole number of days, and subtract the second that they start from both
times of every record. Stop just short of the last day's end, since a record on that second adds a
day. These 30 days gain 123.93 days. Left at their own times, they would show only 20.12.

    tmp/collar --export 330 |
      awk -F, -v OFS=, -v from=$((300 * 86400)) -v to=$((330 * 86400)) \
        'NR == 1 { print } NR > 1 && $1 >= from && $1 < to { $1 -= from; $5 -= from; print }' |
      tmp/collar --log -

## The model
All of the numbers are invented.

- **The animal** rests, roams and runs, and is sampled more often the faster it goes. Most bursts
  last a minute, and most fixes last until the half-hourly summary. Summaries, a run's fixes and one
  burst in 250 wait for a satellite, which passes every six hours and is often missed.
- **The hardware** has banks of 64 blocks of 32 bytes, and always draws 350 µW. It also pays for
  each bank that's on, for each wake and 1 µJ for each block written. The planner pays 5 µJ more for
  each record that it stores, to predict its lifetime.
- **The planner** picks the bank where a record should add the least energy, counting a wake, and
  leans away from banks that will long outlast the record.

### What the predictor learns
It keeps one estimate of the lifetime for each kind and activity. They start at 1,800 seconds for a
fix, 60 for a burst and 21,600 for a summary. Each record that the planner stored gives its own
estimate one *lesson* when it expires:

    lifetime = expires - written
    step     = estimate / 16 + 1    (the division rounds down)
    estimate = lifetime, but at least estimate - step and at most estimate + step

Records that expire in the same second teach oldest first, and before any write of that second.

**So when many similar records wait for one upload, the estimate ends near their shortest
lifetimes.** That can move the verdict by weeks either way. In this log, a fix every 5 minutes waits
for midnight. Half of them last over 12 hours, but from the first midnight on they're predicted to
last about 30 minutes, like the bursts beside them, and the planner loses 47.16 days.

    awk 'BEGIN { print "written,kind,activity,bytes,expires"
      for (t = 0; t < 86400; t += 20) {
        if (t % 300 == 0) print t ",fix,roaming,24,86400"
        print t ",burst,roaming,200," t + 1800 } }' | tmp/collar --log -

## Time and memory
An animal's life on a 19,000 mAh battery is 19 to 26 million records, and takes under a second and
about 3 MB on four cores. The longest, of 117 years, takes about 6 seconds and 5 MB. `STET_CORES`
limits the cores. Setting banks aside makes little difference.

**A replay's time goes by the records replayed over the whole life.** It uses one core, and prints
nothing until it ends. A battery lasts at most 0.43 days for each mAh, or 1,115 days by default.

    records replayed = the log's records / its days × the longer battery life in days

| The log | Records a second |
|-|-|
| has a few hundred records live at once | 8 to 15 million |
| has thousands live, and fills 256 banks | 1 to 4 million |
| overflows 256 banks, so that most are dropped | about 1 million |

For example, one day of ten brief bursts a second repeats to about 700 million records, and takes a
minute or more. A replay's memory goes by the log's size, at about 3 MB and 16 bytes a record.

## What's proved
`stet prove` proves these rules for any animal or accepted log, however wrong a prediction was. For
speed, an animal's life is simulated in *legs* of a few days, each ending with both memories empty.
**The proofs cover one leg at a time,** and a log's whole replay counts as one leg. They cover the
runs that finish, and don't reach the report's figures.

**Memory**
- Until it expires, a stored record reads back as it was written, from a bank that's on. What a bank
  holds is one number that stands for the record's bytes.
- A record is released when it expires, before any write of that second, and none of an animal's
  outlives its leg. Memory holds only live records, and a bank is on just when it holds one.
- No two live records share a byte.
- A record is dropped only when no bank has room. First fit takes the lowest bank that has.
- The planner puts a record outside its own part only when that has no room, and counts it once if
  it's paid for. It searches no more times for a record than memory has parts.

**Energy**
- Both collars pay by one rule: for each second that a bank holds a live record, for each wake and
  for each block written. The planner also pays for its predictions.
- The two batteries are alike. Each has lost exactly the price of what it was charged for, and
  refuses a charge only when it can't pay.

**Fairness**
- Both collars have the same number of banks, and are offered the same records.
- Placing a record makes no use of when it, or any live record, will expire. First fit's choice
  depends on nothing of the planner's.
- At each write, the predictor has learned from just those of the leg's records that the planner
  stored and that have expired, in order of expiry and then oldest first.
- Spare cores run legs ahead, on a guess at the predictor. Such a leg passes its check only if the
  true predictor would have given the same result.

**Replays**
- A log that's accepted has at least one record, and they're in order of time.
- Until it stops, each collar is offered every record exactly once in each repeat, at its time, and
  no other. One predictor learns from all the repeats, and both collars have stopped by the end.

**The report**
- The verdict begins with Gain, Loss or Tie, as the two lives compare.
- Each of the three warnings is given just when its condition holds.
- A collar's share dropped is `none` just when it dropped nothing, and is never `0.00%`.

## What's only tested
`stet test --scripts` runs the tests. Many compare the command with a slow, plain simulator in
src/plain, which copies every byte. That has some proofs of its own, but none ties the two together.

- **The report's figures, including the days gained,** are only tested. So are the figures in its
  warnings, the rounding of a share, and that a loss is worded just as a gain is.
- **Joining the legs** is only tested: that each gets its own records, starts with the last one's
  predictor, is run again after a wrong guess, and is paid for once and in order. So is getting the
  same report on any number of cores.
- **The inputs** are only tested: that each option reaches the simulation, the animal's history,
  what an export holds and replays to, reading a log's text, and refusing just the bad logs.
- **The planner's judgment** is only tested: its first guesses, what a lesson does, picking a part's
  cheapest bank, and telling a record's kind, and so which part is its own.
- **Two sides of fairness** are only tested: that no expiry leaks to an allocator between writes,
  and that first fit's figures for a whole life are the same whatever is set aside.
- **A record's real bytes** are only tested: that different contents get different numbers, and that
  every byte would last until it expires.
- **The end of a run** is only tested: that a collar stops only when its battery refuses a charge,
  and that the command finishes without crashing.
- **Speed** is only tested, by time limits, and by counting the work that setting banks aside adds.
  That count is skipped without valgrind.

Every run also checks that each record reads back as it expires, that records come in order of time,
and that a leg that's paid for at once ends with every bank off.
