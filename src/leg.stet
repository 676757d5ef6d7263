// Now and then an upload leaves no record alive, and every bank is off. All that a collar carries
// past such a quiet moment is its battery and its predictor. A leg runs from one of them to
// another.
part proofs/leg_guesses

import ./collar { Collars }
import ./hardware { Hardware }
import ./history { Entry, History }
import ./ledger { Offer, is_tally_of }
import ./lessons
import ./meter { Offered, Tally }
import ./pair {
  Guesses, Pair, after_advance, after_write_all, are_twins, has_learned_by, twins_advance,
  twins_write_all,
}
import ./predictor { Predictor }
import ./record { Classes, Seconds, minute }

pub data Checkpoint { history: History, predictor: Predictor }

// Time is divided into spans, and a leg ends at the first quiet moment past the one it starts in.
pub data Course { hardware: Hardware, span: Seconds } where span > 0

pub fn Course.span_of(self, checkpoint: Checkpoint) -> Size { checkpoint.history.time() / @span }

// The predictor in `start` may be a guess. `classes` has those of all its records.
pub type Leg {
  pub readonly start: Checkpoint,
  pub readonly classes: Classes,
  pub readonly end: Checkpoint,
  pub readonly first_fit: Tally,
  pub readonly planned: Tally,
  pub readonly first_fit_offers: ProofOnly<List<Offer>>,
  pub readonly planned_offers: ProofOnly<List<Offer>>,
  pub readonly hardware: ProofOnly<Hardware>,
}
  // One rule gives both tallies, from the same records and the places that each collar found them.
  claim is_tally_of(@first_fit, @first_fit_offers, :first_fit, @end.history.time())
  claim is_tally_of(@planned, @planned_offers, :planner(@hardware), @end.history.time())
  claim @first_fit_offers.map(offer => offer.entry) == @planned_offers.map(offer => offer.entry)

  // The predictor has learned from the records that the planner stored, oldest first where they
  // tie.
  claim @end.predictor
    == lessons.taught(@start.predictor, lessons.due_by(@planned_offers, @end.history.time()))

  // No record outlives it, so the next leg loses none by starting with empty memories.
  claim are_over_by(@planned_offers.map(offer => offer.entry), @end.history.time())

spec fn are_over_by(entries: [Entry], time: Int) -> Bool {
  every entry in entries { entry.expires_at <= time }
}

// Returns where the leg would have ended if it had started here, or none if it might have gone
// differently. An estimate for a class that it never met is neither used nor changed.
pub fn Leg.end_from(self, at: Checkpoint) -> Checkpoint? {
  // It always stands for its own start, so running a leg again is never in vain.
  claim if identical(at, @start) { result is not none }

  if not at.history.is_same(@start.history) { return none }
  if at.predictor.taking(@classes, @start.predictor) != at.predictor { return none }

  Checkpoint { ..@end, predictor: at.predictor.taking(@classes, @end.predictor) }
}

// A leg that was run from a guess, and stands for the truth, is just what running it again gives.
pub proof fn guess_makes_no_difference(course: Course, guess: Checkpoint, truth: Checkpoint) {
  claim if course.run(guess) returns leg
      and leg.end_from(truth) is some(end)
      and course.run(truth) returns rerun {
    rerun.first_fit == leg.first_fit and rerun.planned == leg.planned and identical(rerun.end, end)
  }

  if identical(guess.history, truth.history) { twins_run(course, guess, truth) }
}

// Has both collars pay for the whole leg. Returns false, and charges neither, if one can't.
pub fn Leg.charge(self, edit collars: Collars) -> Bool {
  claim if result {
    collars.are_paid_up(old collars, @first_fit_offers, @planned_offers, @hardware)
      and collars.have_reached(@end.history.time())
  } else {
    collars == old collars
  }

  collars.pay_for_leg(@end.history.time(), @first_fit, @planned)
}

// Whether the leg from `start` ends with the half hour that has just been written.
inline fn Course.is_over(self, start: Checkpoint, history: History, half_hour: [Entry]) -> Bool {
  history.time() >= (@span_of(start) + 1) * @span and history.is_quiet(half_hour)
}

// Runs a leg as though the batteries couldn't run out.
pub fn Course.run(self, start: Checkpoint) -> Leg {
  claim identical(result.start, start)
  claim result.hardware == @hardware

  var pair = Pair.new(@hardware, start.predictor)
  var offered = Offered {}
  var history = start.history, entries = List<Entry>(), classes: Classes = 0, is_over = false
  while not is_over {
    invariant offered.records == pair.planned_ledger.offers.size
    invariant offered.blocks == ledger.blocks_asked(pair.planned_ledger.entries())
    invariant are_over_by(pair.planned_ledger.entries(), history.last_expiry())
    invariant if is_over { are_over_by(pair.planned_ledger.entries(), history.time()) }

    classes |= history.write_half_hour(edit entries)
    offered.blocks += pair.write_all(entries)
    offered.records += entries.size
    is_over = @is_over(start, history, entries)
  }

  pair.advance_to(u32(history.time()))
  if pair.first_fit.banks_on + pair.planned.banks_on > 0 { panic("a record outlived its leg") }

  proof has_learned_by(pair, u32(history.time()))
  proof ledger.meters_wait(pair.first_fit_ledger, pair.first_fit, history.time())
  proof ledger.meters_wait(pair.planned_ledger, pair.planned, history.time())
  Leg {
    start,
    classes,
    end: Checkpoint { history, predictor: pair.predictor },
    first_fit: pair.first_fit.meter.tally(offered, stored_outside: 0),
    planned: pair.planned.meter.tally(offered, pair.planner.stored_outside),
    first_fit_offers: proof_only(pair.first_fit_ledger.offers),
    planned_offers: proof_only(pair.planned_ledger.offers),
    hardware: proof_only(pair.hardware()),
  }
}

// Runs a leg in which a battery may run out, paying for each second and each write as it comes.
// Returns where it ends, which means nothing if both collars have stopped.
pub fn Course.run_paying(self, start: Checkpoint, edit collars: Collars) -> Checkpoint {
  var pair = Pair.new(@hardware, start.predictor)
  history = @pay_by_steps(start, edit pair, edit collars)
  Checkpoint { history, predictor: pair.predictor }
}

fn Course.pay_by_steps(self, start: Checkpoint, edit pair: Pair, edit collars: Collars) -> History {
  proved require pair.now == 0 and pair.planned_ledger.offers.is_empty()
  claim collars.are_paid_up(
    old collars,
    pair.first_fit_ledger.offers,
    pair.planned_ledger.offers,
    (old pair).hardware(),
  )
  claim collars.have_reached(result.time())
  claim if collars.is_running() { are_over_by(pair.planned_ledger.entries(), result.time()) }

  var history = start.history, entries = List<Entry>()
  loop {
    invariant pair.now <= history.time() and collars.keep_up_with(pair, old collars)
    invariant are_over_by(pair.planned_ledger.entries(), history.last_expiry())

    spec earlier = pair.planned_ledger.entries()
    _ = history.write_half_hour(edit entries)
    for at, entry in entries {
      invariant pair.now <= (entries.get(at)?.record.written_at else history.time())
      invariant collars.keep_up_with(pair, old collars)
      invariant pair.planned_ledger.entries() == earlier + entries[..at]

      collars.advance_and_write(edit pair, entry)
    }

    if not collars.is_running() or @is_over(start, history, entries) { break }
  }

  collars.advance_to(edit pair, u32(history.time()))
  history
}

// Jumps to the first leg that starts in a later span, or after it, in a fraction of the time that
// running there would take. The history is exact, but the predictor is only a guess.
//
// Most estimates forget a bad guess within days. One for a rare kind of summary can take years, so
// the summaries on the way are learned from, as though none were dropped or expired out of turn.
pub simd fn Course.jump(self, start: Checkpoint, span: Size) -> Checkpoint {
  require span > @span_of(start)

  var history = start.history, predictor = start.predictor
  history.skip_to(span * @span - 30 * minute, summary => learn_early(edit predictor, summary))

  var entries = List<Entry>()
  loop {
    _ = history.write_half_hour(edit entries)
    if entries[0].record.kind() == :summary { learn_early(edit predictor, entries[0]) }
    if history.is_quiet(entries) { return Checkpoint { history, predictor } }
  }
}

fn learn_early(edit predictor: Predictor, entry: Entry) {
  predictor.learn(entry.record.class, entry.expires_at - entry.record.written_at)
}
