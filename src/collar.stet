// What becomes of each collar: its battery, and how many records it stores before that's empty.
part proofs/collar_payments

import ./battery { Battery }
import ./hardware { Hardware }
import ./history { Entry }
import ./ledger { Allocator, Ledger, Offer, is_receipt_of, is_tally_of }
import ./meter { Receipt, Tally }
import ./pair { Pair, Stored }
import ./record { Seconds, Time }

pub type Collar {
  pub readonly battery: Battery,
  pub readonly is_running: Bool = true,
  pub readonly stored: Size = 0,
  // Those of the stored records that went outside their own part of memory.
  pub readonly stored_outside: Size = 0,
  pub readonly dropped: Size = 0,
  pub readonly most_banks_on: Size = 0,
}

// Whether a collar has since paid for just what these records needed, up to the second that it has
// reached. This is the one rule for both collars, whether they pay by steps or for a leg at once.
pub spec fn Collar.has_paid_for(
  self,
  before: Collar,
  offers: [Offer],
  allocator: Allocator,
) -> Bool {
  (used, was) = (@battery.usage, before.battery.usage)
  used.bank_seconds == was.bank_seconds + ledger.bank_seconds(offers, used.seconds)
    and used.wakes == was.wakes + ledger.wakes(offers)
    and used.blocks_written == was.blocks_written + ledger.blocks_written(offers)
    and used.predictions == was.predictions + ledger.predictions(offers, allocator)
    and @stored == before.stored + ledger.stored(offers)
    and @stored_outside == before.stored_outside + ledger.stored_outside(offers, allocator)
    and @dropped == before.dropped + offers.size - ledger.stored(offers)
}

// Whether a collar has since paid for all of these records, or for those before it stopped.
pub spec fn Collar.is_paid_up(self, before: Collar, offers: [Offer], allocator: Allocator) -> Bool {
  if not before.is_running { return self == before }

  seen = (@stored + @dropped) - (before.stored + before.dropped)
  0 <= seen <= offers.size
    and (seen == offers.size or not @is_running)
    and @has_paid_for(before, offers[..seen], allocator)
}

// Whether a collar has stopped, or has paid for every second before this one and no others.
pub spec fn Collar.has_reached(self, time: Int) -> Bool {
  not @is_running or @battery.usage.seconds == time
}

// Whether a collar that was running has counted one more record at this time, or stopped first.
pub spec fn Collar.is_after_offer(self, before: Collar, time: Int) -> Bool {
  if not before.is_running { return self == before }

  before.battery.usage.seconds <= @battery.usage.seconds <= time
    and @has_reached(time)
    and @stored + @dropped == before.stored + before.dropped + Int(@is_running)
}

// Whether a collar that was running has gone no further than this time, and counted no record.
pub spec fn Collar.is_after_wait(self, before: Collar, time: Int) -> Bool {
  if not before.is_running { return self == before }

  before.battery.usage.seconds <= @battery.usage.seconds <= time
    and (@stored, @dropped) == (before.stored, before.dropped)
}

inline fn Collar.run_until(edit self, time: Time, banks_on: Size) {
  if @is_running { @is_running = @battery.run_until(time, banks_on) }
}

// Pays for a record's write, or counts it as dropped if it has no receipt.
inline fn Collar.pay_for(edit self, receipt: Receipt?, banks_on: Size) {
  claim @has_settled(old self, receipt)

  if not @is_running { return }

  Receipt { write, is_outside } = receipt else {
    @dropped += 1
    return
  }

  @is_running = @battery.pay_for(write)
  if @is_running {
    @stored += 1
    if is_outside { @stored_outside += 1 }
    @most_banks_on = max(@most_banks_on, banks_on)
  }
}

// Pays for a whole leg, unless the battery would run out on the way.
fn Collar.pay_for_leg(edit self, end: Seconds, tally: Tally, was_predicted: Bool) -> Bool {
  if not @is_running { return true }

  usage = tally.usage(end - @battery.usage.seconds, was_predicted)
  if not @battery.pay_for_all(usage) { return false }

  @stored += tally.stored
  @stored_outside += tally.stored_outside
  @dropped += tally.dropped
  @most_banks_on = max(@most_banks_on, tally.most_banks_on)
  true
}

pub type Collars { pub readonly first_fit: Collar, pub readonly planned: Collar }
  claim @planned.battery.is_like(@first_fit.battery)
  claim every method { @first_fit.battery.is_like(old @first_fit.battery) }

pub fn Collars.new(battery: Battery) -> Collars {
  claim result.first_fit.battery == battery and result.planned.battery == battery

  Collars { first_fit: Collar { battery }, planned: Collar { battery } }
}

pub fn Collars.is_running(self) -> Bool { @first_fit.is_running or @planned.is_running }

// Whether both collars are paid up for their own offers.
pub spec fn Collars.are_paid_up(
  self,
  before: Collars,
  first_fit: [Offer],
  planned: [Offer],
  hardware: Hardware,
) -> Bool {
  @first_fit.is_paid_up(before.first_fit, first_fit, :first_fit)
    and @planned.is_paid_up(before.planned, planned, :planner(hardware))
}

pub spec fn Collars.have_reached(self, time: Int) -> Bool {
  @first_fit.has_reached(time) and @planned.has_reached(time)
}

// Whether both collars are paid up for all that a pair has been offered, and for its expiries.
pub spec fn Collars.keep_up_with(self, pair: Pair, before: Collars) -> Bool {
  @are_paid_up(before, pair.first_fit_ledger.offers, pair.planned_ledger.offers, pair.hardware())
    and (not @first_fit.is_running or @first_fit.battery.usage.seconds >= pair.now)
    and (not @planned.is_running or @planned.battery.usage.seconds >= pair.now)
}

// Pays for a leg that ends at this time. Returns false, and charges neither collar, if one that's
// running can't pay for all of it.
pub fn Collars.pay_for_leg(edit self, end: Seconds, first_fit: Tally, planned: Tally) -> Bool {
  claim result or self == old self
  claim if result { @have_reached(end) }
  claim every first_fit_offers: List<Offer> {
    every planned_offers: List<Offer> {
      every hardware: Hardware {
        if result
            and is_tally_of(first_fit, first_fit_offers, :first_fit, end)
            and is_tally_of(planned, planned_offers, :planner(hardware), end) {
          @are_paid_up(old self, first_fit_offers, planned_offers, hardware)
        }
      }
    }
  }

  var paid = self
  if not paid.first_fit.pay_for_leg(end, first_fit, was_predicted: false) { return false }
  if not paid.planned.pay_for_leg(end, planned, was_predicted: true) { return false }

  self = paid
  true
}

// Moves on to the entry's time and writes its record. A collar pays for each second and each write
// as it comes, and stops at the first that it can't.
pub simd fn Collars.advance_and_write(edit self, edit pair: Pair, entry: Entry) {
  proved require pair.now <= entry.record.written_at
  claim pair.now == entry.record.written_at
  claim pair.outlasts(pair.now) and pair.first_predictor == old pair.first_predictor
  claim pair.hardware() == (old pair).hardware()
  claim @first_fit.is_after_offer(old @first_fit, pair.now)
  claim @planned.is_after_offer(old @planned, pair.now)
  claim pair.planned_ledger.entries() == (old pair).planned_ledger.entries() + [entry]
  claim every before: Collars {
    if (old self).keep_up_with(old pair, before) { @keep_up_with(pair, before) }
  }

  @advance_to(edit pair, entry.record.written_at)

  spec (unpaid, earlier) = (self, pair)
  stored = pair.write(entry)
  @first_fit.pay_for(stored.first_fit, pair.first_fit.banks_on)
  @planned.pay_for(stored.planned, pair.planned.banks_on)
  proof keep_up_with_write(unpaid, self, earlier, pair, entry, stored)
}

// Releases each record that expires by this time.
pub inline fn Collars.advance_to(edit self, edit pair: Pair, time: Time) {
  proved require pair.now <= time

  // No record is released before its time, or kept after it.
  claim pair.now <= time and pair.outlasts(time) and pair.has_offers_of(old pair)
  claim @have_reached(time) and (not @is_running() or (old self).is_running())
  claim @first_fit.is_after_wait(old @first_fit, time)
    and @planned.is_after_wait(old @planned, time)
  claim every before: Collars {
    if (old self).keep_up_with(old pair, before) { @keep_up_with(pair, before) }
  }

  loop {
    invariant pair.now <= time and pair.has_offers_of(old pair)
    invariant every before: Collars {
      if (old self).keep_up_with(old pair, before) { @keep_up_with(pair, before) }
    }

    expiry = pair.next_expiry()
    proof ledger.meters_until(pair.first_fit_ledger, pair.first_fit, expiry)
    proof ledger.meters_until(pair.planned_ledger, pair.planned, expiry)
    @first_fit.run_until(min(expiry, time), pair.first_fit.banks_on)
    @planned.run_until(min(expiry, time), pair.planned.banks_on)
    if expiry > time { return }

    pair.expire()
  }
}
