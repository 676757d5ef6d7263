// Runs a log through both collars again and again, until their batteries are empty.
//
// A log may never leave memory empty, so it can't be cut into legs. One pair takes all of it, and
// the collars pay for each second and each write as it comes.
import ./battery { Battery }
import ./collar { Collar, Collars }
import ./field_log { FieldLog }
import ./hardware { Hardware }
import ./history { Entry }
import ./lessons
import ./pair { Pair, has_learned_by }
import ./predictor { Predictor }
import ./record { Record, Time, day }

pub fn run(log: FieldLog, hardware: Hardware) -> Collars {
  claim result.first_fit.battery.is_like(Battery.new(hardware.battery_size, hardware.prices))
  claim not result.is_running()
  claim has_missed_none(result.first_fit, log) and has_missed_none(result.planned, log)

  var pair = Pair.new(hardware, Predictor.new())
  var collars = Collars.new(hardware.full_battery())
  repeat(log, edit pair, edit collars)
  collars
}

fn repeat(log: FieldLog, edit pair: Pair, edit collars: Collars) {
  proved require pair.now == 0 and pair.planned_ledger.offers.is_empty()
  proved require is_unused(collars.first_fit) and is_unused(collars.planned)

  // The records on offer are the log's, once each in each repeat and at their times.
  claim every turn, entry in pair.planned_ledger.entries() { has_turn(entry, log, turn) }

  // Each collar took them in order until it stopped, and paid for them by the one rule.
  claim collars.are_paid_up(
    old collars,
    pair.first_fit_ledger.offers,
    pair.planned_ledger.offers,
    (old pair).hardware(),
  )
  claim has_missed_none(collars.first_fit, log) and has_missed_none(collars.planned, log)
  claim not collars.is_running()
    and collars.first_fit.battery.is_like(old collars.first_fit.battery)

  // The predictor has kept the lessons of every repeat.
  claim pair.predictor == lessons.taught(
    old pair.first_predictor,
    lessons.due_by(pair.planned_ledger.offers, pair.now),
  )

  var next = 0, delay: Time = 0
  spec var repeats = 0
  while collars.is_running() {
    invariant 0 <= next < log.entries.size and repeats >= 0 and delay == repeats * length_of(log)
    invariant pair.planned_ledger.offers.size == repeats * log.entries.size + next
    invariant pair.now <= log.entries[next].record.written_at + delay
    invariant collars.keep_up_with(pair, old collars)
    invariant keeps_pace(collars.first_fit, pair, log) and keeps_pace(collars.planned, pair, log)

    // Every record so far has come in its turn.
    invariant every turn, entry in pair.planned_ledger.entries() { has_turn(entry, log, turn) }

    proof finds_turn(log.entries.size, repeats, next)
    collars.advance_and_write(edit pair, delayed(log.entries[next], delay))
    next += 1
    if next == log.entries.size {
      next = 0
      delay += u32(log.days() * day)
      spec repeats += 1
    }
  }

  proof has_learned_by(pair, pair.now)
}

// These sums fit, since a Time reaches 18 years past any battery's end, and a log spans under 4.
fn delayed(entry: Entry, delay: Time) -> Entry {
  record = Record { ..entry.record, written_at: entry.record.written_at + delay }
  Entry { record, expires_at: entry.expires_at + delay }
}

// The seconds from one repeat to the next.
spec fn length_of(log: FieldLog) -> Int {
  (log.entries[log.entries.size - 1].record.written_at / 86_400 + 1) * 86_400
}

// Turns count the records of all the repeats, from 0.
spec fn original(log: FieldLog, turn: Int) -> Entry {
  log.entries[turn.floor_mod(log.entries.size)]
}

spec fn delay_of(log: FieldLog, turn: Int) -> Int { turn / log.entries.size * length_of(log) }

spec fn time_of(log: FieldLog, turn: Int) -> Int {
  original(log, turn).record.written_at + delay_of(log, turn)
}

// Whether this is the record whose turn it is, with both of its times moved to that repeat.
spec fn has_turn(entry: Entry, log: FieldLog, turn: Int) -> Bool {
  entry.record.written_at == time_of(log, turn)
    and entry.expires_at == original(log, turn).expires_at + delay_of(log, turn)
    and entry.record.payload == original(log, turn).record.payload
    and entry.record.class == original(log, turn).record.class
}

// Whether a collar lived to the time of the last record that it counts, and not past the next's.
spec fn has_missed_none(collar: Collar, log: FieldLog) -> Bool {
  (seen, life) = (collar.stored + collar.dropped, collar.battery.usage.seconds)
  (seen == 0 or time_of(log, seen - 1) <= life) and life <= time_of(log, seen)
}

// A log's pause is just how long the collars wait for the first record of any later repeat.
pub proof fn waits_for_the_pause(log: FieldLog, repeats: Int) {
  require repeats >= 1
  claim time_of(log, repeats * log.entries.size) - time_of(log, repeats * log.entries.size - 1)
    == log.pause()

  finds_turn(log.entries.size, repeats - 1, log.entries.size - 1)
}

spec fn is_unused(collar: Collar) -> Bool {
  collar.is_running and collar.stored + collar.dropped == 0 and collar.battery.usage.seconds == 0
}

// Whether a collar has taken every record so far, or had missed none when it stopped.
spec fn keeps_pace(collar: Collar, pair: Pair, log: FieldLog) -> Bool {
  seen = collar.stored + collar.dropped
  if not collar.is_running { return has_missed_none(collar, log) }

  seen == pair.planned_ledger.offers.size
    and (seen == 0 or time_of(log, seen - 1) <= collar.battery.usage.seconds)
}

proof fn finds_turn(size: Int, repeats: Int, next: Int) {
  require 0 <= next < size, repeats >= 0
  claim (repeats * size + next) / size == repeats
    and (repeats * size + next).floor_mod(size) == next
}
