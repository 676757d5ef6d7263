// What a collar has been offered, and where it put each record. Only proofs use this. It knows
// nothing of how a bank is chosen, and both collars are proved to follow it.
import ./hardware { Hardware }
import ./history { Entry }
import ./memory { Address, Memory, bank_of, max_banks }
import ./meter { Receipt, Tally }
import ./record { Time }

// A record that was dropped has no address.
pub data Offer { entry: Entry, address: Address? }

// Whose offers they are. Only the planner keeps to parts of memory, or pays for predictions.
pub spec type Allocator = first_fit | planner(Hardware)

// Whether a record was stored outside its own part.
pub spec fn Offer.is_outside(self, allocator: Allocator) -> Bool {
  allocator is :planner(hardware)
    and @address is some(address)
    and not hardware.is_meant_for(@entry.record, bank_of(address))
}

// Whether a bank has to be on during this second.
spec fn is_needed(offers: [Offer], bank: Int, second: Int) -> Bool {
  any offer in offers {
    offer.address is some(address)
      and bank_of(address) == bank
      and offer.entry.record.written_at <= second < offer.entry.expires_at
  }
}

spec fn banks_needed(offers: [Offer], second: Int) -> Int {
  opaque

  range_list(0, max_banks).count(bank => is_needed(offers, bank, second))
}

// The power that these records need before this time, counted one second at a time.
pub spec fn bank_seconds(offers: [Offer], until: Int) -> Int {
  opaque

  claim if offers.is_empty() { result == 0 }

  if until <= 0 {
    0
  } else {
    bank_seconds(offers, until - 1) + banks_needed(offers, until - 1)
  }
}

// A record wakes its bank, unless an earlier one needs that bank in the same second.
pub spec fn wakes(offers: [Offer]) -> Int {
  last = offers.last() else return 0
  earlier = offers[..offers.size - 1]
  does_wake = last.address is some(address)
    and not is_needed(earlier, bank_of(address), last.entry.record.written_at)
  wakes(earlier) + Int(does_wake)
}

pub spec fn stored(offers: [Offer]) -> Int { offers.count(offer => offer.address is not none) }

pub spec fn stored_outside(offers: [Offer], allocator: Allocator) -> Int {
  offers.count(offer => offer.is_outside(allocator))
}

pub spec fn predictions(offers: [Offer], allocator: Allocator) -> Int {
  if allocator is :planner(_) { stored(offers) } else { 0 }
}

pub spec fn blocks_written(offers: [Offer]) -> Int {
  offers.sum(offer => if offer.address is none { 0 } else { offer.entry.record.payload.blocks() })
}

pub spec fn blocks_asked(entries: [Entry]) -> Int {
  entries.sum(entry => entry.record.payload.blocks())
}

// Whether a tally has just what these records needed before this time.
pub spec fn is_tally_of(tally: Tally, offers: [Offer], allocator: Allocator, until: Int) -> Bool {
  tally.bank_seconds == bank_seconds(offers, until)
    and tally.wakes == wakes(offers)
    and tally.blocks_written == blocks_written(offers)
    and tally.stored == stored(offers)
    and tally.stored_outside == stored_outside(offers, allocator)
    and tally.dropped == offers.size - stored(offers)
}

// Whether a receipt has just what the last of these records needed. A dropped record has none.
pub spec fn is_receipt_of(receipt: Receipt?, offers: [Offer], allocator: Allocator) -> Bool {
  last = offers.last() else return false
  Receipt { write, is_outside } = receipt else return last.address is none
  last.address is not none
    and write.blocks == last.entry.record.payload.blocks()
    and Int(write.woke_bank) == wakes(offers) - wakes(offers[..offers.size - 1])
    and write.was_predicted == (allocator is :planner(_))
    and is_outside == last.is_outside(allocator)
}

pub spec data Ledger {
  // Every record so far, in order.
  offers: List<Offer>,
  // The time of the latest offer or expiry.
  now: Time,
  // The records that have been stored and not yet released.
  live: SpecMap<Address, Entry>,
}

pub spec fn empty() -> Ledger {
  Ledger { offers: [], now: 0, live: SpecMap<Address, Entry>() }
}

pub spec fn Ledger.after_offer(self, entry: Entry, address: Address?) -> Ledger {
  Ledger {
    offers: @offers + [Offer { entry, address }],
    now: entry.record.written_at,
    live: if address is some(at) { @live.with_entry(at, entry) } else { @live },
  }
}

// Whether this is another ledger with one more offer, of a record that was stored or wasn't.
pub spec fn Ledger.is_after_offer(self, before: Ledger, entry: Entry, is_stored: Bool) -> Bool {
  @offers.last() is some(offer)
    and offer.entry == entry
    and (offer.address is not none) == is_stored
    and @offers == before.offers + [offer]
    and @now == entry.record.written_at
}

pub spec fn Ledger.entries(self) -> [Entry] { @offers.map(offer => offer.entry) }

pub spec fn Ledger.after_release(self, address: Address) -> Ledger {
  Ledger { ..self, live: @live.without(address) }
}

pub spec fn Ledger.at(self, time: Time) -> Ledger { Ledger { ..self, now: time } }

// Whether each record that's been stored and hasn't expired reads back, from a bank that's on.
pub spec fn Ledger.is_safe_in(self, memory: Memory) -> Bool {
  every offer in @offers {
    if offer.address is some(address) and offer.entry.expires_at > @now {
      memory.get(address) == offer.entry.record.payload and memory.is_on(bank_of(address))
    }
  }
}

// Whether a memory's meter shows just what these records have needed so far.
pub spec fn Ledger.is_metered_by(self, memory: Memory) -> Bool {
  memory.bank_seconds_by(@now) == bank_seconds(@offers, @now)
    and memory.meter.wakes == wakes(@offers)
    and memory.meter.dropped == @offers.size - stored(@offers)
    and memory.meter.blocks_dropped == blocks_asked(@entries()) - blocks_written(@offers)
}

// Whether a memory holds just the live records. Those are the ones that were stored and haven't
// expired, and perhaps some that expire this very second.
pub spec fn Ledger.describes(self, memory: Memory) -> Bool {
  opaque

  (every address: Address { memory.get(address) == @live.get(address)?.record.payload })
    and (every address: Address {
      if @live.get(address) is some(entry) {
        entry.expires_at >= @now and @offers.has(Offer { entry, address })
      }
    })
    and every offer in @offers {
      offer.entry.record.written_at <= @now
        and if offer.address is some(address) and offer.entry.expires_at > @now {
          @live.get(address) == offer.entry
        }
    }
}

// Whether every live record is still needed in this second.
pub spec fn Ledger.outlasts(self, second: Int) -> Bool {
  every address: Address {
    if @live.get(address) is some(entry) { entry.expires_at > second }
  }
}

// Whether all that expires by this record's time has been released, and nothing later.
pub spec fn Ledger.is_ready_for(self, entry: Entry, memory: Memory) -> Bool {
  @describes(memory)
    and @is_metered_by(memory)
    and @now <= entry.record.written_at
    and @outlasts(entry.record.written_at)
}

pub proof fn is_safe(ledger: Ledger, memory: Memory) {
  require ledger.describes(memory)
  claim ledger.is_safe_in(memory) and ledger.outlasts(ledger.now - 1)
  claim every address: Address {
    memory.get(address) == ledger.live.get(address)?.record.payload
  }
}

// Until the next expiry, the banks that are on are just those that are needed.
proof fn needs_what_is_on(ledger: Ledger, held: Memory, second: Int) {
  require ledger.describes(held), ledger.now <= second, ledger.outlasts(second)
  claim every bank in 0..max_banks { is_needed(ledger.offers, bank, second) == held.is_on(bank) }
  claim banks_needed(ledger.offers, second) == held.banks_on

  memory.counts_banks(held)
  prove every bank in 0..max_banks { is_needed(ledger.offers, bank, second) == held.is_on(bank) }
}

pub proof fn meters_wait(ledger: Ledger, memory: Memory, time: Int) {
  require ledger.describes(memory), ledger.is_metered_by(memory)
  require ledger.now <= time, ledger.outlasts(time - 1)
  claim bank_seconds(ledger.offers, time) == memory.bank_seconds_by(time)
  decreases time

  if time > ledger.now {
    meters_wait(ledger, memory, time - 1)
    needs_what_is_on(ledger, memory, time - 1)
  }
}

pub proof fn meters_until(ledger: Ledger, memory: Memory, expiry: Int) {
  require ledger.describes(memory), ledger.is_metered_by(memory), ledger.outlasts(expiry - 1)
  claim every time in ledger.now..expiry + 1 {
    bank_seconds(ledger.offers, time) == memory.bank_seconds_by(time)
  }

  prove every time in ledger.now..expiry + 1 {
    bank_seconds(ledger.offers, time) == memory.bank_seconds_by(time)
  } by {
    meters_wait(ledger, memory, time)
  }
}

pub proof fn counts_offer(before: Ledger, after: Ledger, entry: Entry, is_stored: Bool) {
  require after.is_after_offer(before, entry, is_stored)
  claim bank_seconds(after.offers, after.now) == bank_seconds(before.offers, after.now)
  claim 0 <= wakes(after.offers) - wakes(before.offers) <= Int(is_stored)
  claim stored(after.offers) == stored(before.offers) + Int(is_stored)
  claim every allocator: Allocator {
    0
      <= stored_outside(after.offers, allocator) - stored_outside(before.offers, allocator)
      <= Int(is_stored)
  }

  claim blocks_written(after.offers)
    == blocks_written(before.offers) + if is_stored { entry.record.payload.blocks() } else { 0 }

  needs_nothing_earlier(before.offers, after.offers[before.offers.size], after.now)
}

// A record needs no power before it's written.
proof fn needs_nothing_earlier(offers: [Offer], offer: Offer, until: Int) {
  require until <= offer.entry.record.written_at
  claim bank_seconds(offers + [offer], until) == bank_seconds(offers, until)
  decreases until

  if until > 0 { needs_nothing_earlier(offers, offer, until - 1) }
}

pub proof fn follows_wait(ledger: Ledger, memory: Memory, time: Time) {
  require ledger.describes(memory), ledger.is_metered_by(memory)
  require ledger.now <= time, ledger.outlasts(time - 1)
  claim ledger.at(time).describes(memory) and ledger.at(time).is_metered_by(memory)

  meters_wait(ledger, memory, time)
}

pub proof fn follows_offer(
  ledger: Ledger,
  before: Memory,
  after: Memory,
  entry: Entry,
  address: Address?,
) {
  require ledger.is_ready_for(entry, before)
  require if address is some(at) {
    after.is_after_store(before, at, entry.record.payload, entry.record.written_at)
  } else {
    after.is_after_drop(before, entry.record.payload)
  }

  claim ledger.after_offer(entry, address).describes(after)
  claim ledger.after_offer(entry, address).is_metered_by(after)
  claim ledger.after_offer(entry, address).is_safe_in(after)
  claim if address is some(at) { ledger.live.get(at) is none }

  follows_wait(ledger, before, entry.record.written_at)
  needs_what_is_on(ledger, before, entry.record.written_at)
  needs_nothing_earlier(ledger.offers, Offer { entry, address }, entry.record.written_at)
}

pub proof fn follows_release(ledger: Ledger, before: Memory, after: Memory, address: Address) {
  require ledger.describes(before), ledger.is_metered_by(before)
  require ledger.live.get(address)?.expires_at == ledger.now
  require after.is_after_release(before, address, ledger.now)
  claim ledger.after_release(address).describes(after)
  claim ledger.after_release(address).is_metered_by(after)
}
