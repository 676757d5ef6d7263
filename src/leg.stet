// Now and then an upload leaves no record alive, and every bank is off. All that a collar carries
// past such a quiet moment is its battery and its predictor. A leg runs from one of them to
// another.
import ./battery { Prices }
import ./collar { Collars }
import ./history { Entry, History }
import ./memory { BankCount }
import ./meter { Tally }
import ./pair { Pair }
import ./predictor { Predictor }
import ./record { Seconds }

pub data Checkpoint { history: History, predictor: Predictor }

// Time is divided into spans, and a leg ends at the first quiet moment past the one it starts in.
pub data Course { bank_count: BankCount, prices: Prices, span: Seconds } where span > 0

pub fn Course.span_of(self, checkpoint: Checkpoint) -> Size { checkpoint.history.time() / @span }

pub data Leg { end: Checkpoint, first_fit: Tally, planned: Tally }

// Passes a leg's records on, half an hour at a time, until it ends or `log` returns false.
inline fn Course.play(self, start: Checkpoint, log: fn([Entry]) -> Bool) -> History {
  goal = (@span_of(start) + 1) * @span
  var history = start.history, entries = List<Entry>()
  loop {
    history.write_half_hour(edit entries)
    if not log(entries) or (history.time() >= goal and history.is_quiet(entries)) { return history }
  }
}

// Runs a leg as though the batteries couldn't run out.
pub fn Course.run(self, start: Checkpoint) -> Leg {
  var pair = Pair.new(@bank_count, @prices, start.predictor), offered = 0
  history = @play(start, entries => {
    pair.log_all(entries)
    offered += entries.size
    true
  })

  pair.advance_to(u32(history.time()))
  if pair.first_fit.banks_on + pair.planned.banks_on > 0 { panic("a record outlived its leg") }

  Leg {
    end: Checkpoint { history, predictor: pair.planner.predictor },
    first_fit: pair.first_fit_meter.tally(offered),
    planned: pair.planned_meter.tally(offered),
  }
}

// Runs a leg in which a battery may run out, paying for each second and each write as it comes.
// Returns where it ends, which means nothing if both collars have stopped.
pub fn Course.run_paying(self, start: Checkpoint, edit collars: Collars) -> Checkpoint {
  var pair = Pair.new(@bank_count, @prices, start.predictor)
  history = @play(start, entries => {
    for entry in entries { collars.log(edit pair, entry) }
    collars.is_running()
  })

  collars.advance_to(edit pair, u32(history.time()))
  Checkpoint { history, predictor: pair.planner.predictor }
}
