// What becomes of each collar: its battery, and how many records it stores before that's empty.
import ./battery { Battery, Write }
import ./history { Entry }
import ./meter { Tally }
import ./pair { Pair }
import ./record { Seconds, Time }

pub type Collar {
  pub readonly battery: Battery,
  pub readonly is_running: Bool = true,
  pub readonly stored: Size = 0,
  pub readonly dropped: Size = 0,
  pub readonly most_banks_on: Size = 0,
}

inline fn Collar.run_until(edit self, time: Time, banks_on: Size) {
  if @is_running { @is_running = @battery.run_until(time, banks_on) }
}

// Pays for a write, or counts a record as dropped if there was none.
inline fn Collar.pay_for(edit self, attempt: Write?, banks_on: Size) {
  if not @is_running { return }

  write = attempt else {
    @dropped += 1
    return
  }

  @is_running = @battery.pay_for(write)
  if @is_running {
    @stored += 1
    @most_banks_on = max(@most_banks_on, banks_on)
  }
}

// Pays for a whole leg, unless the battery would run out on the way.
fn Collar.pay_for_leg(edit self, end: Seconds, tally: Tally, was_predicted: Bool) -> Bool {
  if not @is_running { return true }

  usage = tally.usage(end - @battery.usage.seconds, was_predicted)
  if not @battery.pay_for_all(usage) { return false }

  @stored += tally.stored
  @dropped += tally.dropped
  @most_banks_on = max(@most_banks_on, tally.most_banks_on)
  true
}

pub data Collars { first_fit: Collar, planned: Collar }

pub fn Collars.new(battery: Battery) -> Collars {
  Collars { first_fit: Collar { battery }, planned: Collar { battery } }
}

pub fn Collars.is_running(self) -> Bool { @first_fit.is_running or @planned.is_running }

// Pays for a leg that ends at this time. Returns false, and charges neither collar, if one that's
// running can't pay for all of it.
pub fn Collars.pay_for_leg(edit self, end: Seconds, first_fit: Tally, planned: Tally) -> Bool {
  claim result or self == old self

  var paid = self
  if not paid.first_fit.pay_for_leg(end, first_fit, was_predicted: false) { return false }
  if not paid.planned.pay_for_leg(end, planned, was_predicted: true) { return false }

  self = paid
  true
}

// Moves on to the entry's time and writes its record. A collar pays for each second and each write
// as it comes, and stops at the first that it can't.
pub simd fn Collars.log(edit self, edit pair: Pair, entry: Entry) {
  proved require pair.now() <= entry.record.written_at
  claim pair.now() == entry.record.written_at

  @advance_to(edit pair, entry.record.written_at)
  (first_fit_was_on, planned_was_on) = (pair.first_fit.banks_on, pair.planned.banks_on)
  stored = pair.write(entry)
  (first_fit_on, planned_on) = (pair.first_fit.banks_on, pair.planned.banks_on)

  blocks = entry.record.payload.blocks()
  first_fit = Write { blocks, woke_bank: first_fit_on > first_fit_was_on, was_predicted: false }
  planned = Write { blocks, woke_bank: planned_on > planned_was_on, was_predicted: true }
  @first_fit.pay_for(if stored.first_fit { first_fit } else { none }, first_fit_on)
  @planned.pay_for(if stored.planned { planned } else { none }, planned_on)
}

// Releases each record that expires by this time.
pub inline fn Collars.advance_to(edit self, edit pair: Pair, time: Time) {
  proved require pair.now() <= time

  // No record is released before its time, or kept after it.
  claim pair.now() <= time and pair.outlasts(time) and pair.has_offers_of(old pair)

  loop {
    invariant pair.now() <= time and pair.has_offers_of(old pair)

    expiry = pair.next_expiry()
    @first_fit.run_until(min(expiry, time), pair.first_fit.banks_on)
    @planned.run_until(min(expiry, time), pair.planned.banks_on)
    if expiry > time { return }

    pair.expire()
  }
}
