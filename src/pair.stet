// The two collars' memories, which take the same records side by side. Only this module decides
// when memory is released, and it goes by a record's true expiry, never by a prediction. The
// planner is lent one memory to edit, but the claims below hold whatever it does.
//
// A record expires at the same time in both, so one queue serves the two of them. src/offers.stet
// places a record in each memory, and src/tags.stet packs the two addresses for that queue.
part proofs/pair_steps, proofs/pair_fairness, proofs/pair_guesses, proofs/pair_lessons

import ./blocks { per_bank }
import ./expiries { Expiries, Item }
import ./hardware { Hardware }
import ./history { Entry }
import ./ledger { Ledger, Offer, is_receipt_of }
import ./lessons
import ./memory { Address, Memory, bank_of }
import ./meter { Receipt }
import ./offers { first_fit_receipt, offer_first_fit, offer_planned, planned_receipt }
import ./planner { Planner }
import ./predictor { Predictor }
import ./record { Class, Classes, Time, has_class }
import ./tags { first_fit_address, nowhere, planned_address, tag_of }

pub type Pair {
  pub readonly first_fit: Memory,
  pub readonly planned: Memory,
  pub readonly planner: Planner,
  pub readonly predictor: Predictor,
  // The planner's live records. A tag has the record's address in each memory.
  expiries: Expiries,
  // What was written at each address of the planned memory.
  written: List<Entry>,
  // The live records that only first fit had room for. They teach the predictor nothing, so
  // their order within a second doesn't matter.
  strays: Heap<Stray> = Heap(),
  // The time of the latest write or expiry.
  pub readonly now: Time = 0,
  pub readonly first_fit_ledger: ProofOnly<Ledger> = proof_only(ledger.empty()),
  pub readonly planned_ledger: ProofOnly<Ledger> = proof_only(ledger.empty()),
  pub readonly first_predictor: ProofOnly<Predictor>,
  // The record that each item in the queue stands for.
  waiting: ProofOnly<List<Entry>> = proof_only([]),
}
  // Every record that's been stored and hasn't expired reads back, from a bank that's on.
  claim @first_fit_ledger.is_safe_in(@first_fit) and @planned_ledger.is_safe_in(@planned)

  // Each memory holds just its live records.
  claim @first_fit_ledger.describes(@first_fit) and @planned_ledger.describes(@planned)

  // Each meter shows just the wakes, drops and seconds of power that its records have needed.
  claim @first_fit_ledger.is_metered_by(@first_fit) and @planned_ledger.is_metered_by(@planned)

  // Both collars have been offered the same records.
  claim @first_fit_ledger.now == @now and @planned_ledger.now == @now
  claim @first_fit_ledger.entries() == @planned_ledger.entries()

  // Neither collar has more memory than the other.
  claim @first_fit.bank_count == @planned.bank_count

  claim @planner.is_current(@planned)

  // The planner has counted each record that it stored outside its own part, and no other.
  claim @planner.stored_outside
    == ledger.stored_outside(@planned_ledger.offers, :planner(@planner.hardware))

  // The predictor has learned from each stored record that has left the queue, in the right order.
  claim lessons.has_learned(@predictor, @first_predictor, @planned_ledger.offers, @waiting, @now)
  claim stand_for(@expiries.items(), @waiting, @written)

  // Each item in the queue or the heap stands for live records, and has their expiry.
  claim every time: Time {
    every tag: u32 {
      if @expiries.count(time, tag) > 0 {
        @expiries.count(time, tag) == 1
          and @written.get(planned_address(tag)) is some(entry)
          and entry.expires_at == time
          and @planned_ledger.live.get(planned_address(tag)) == entry
          and if first_fit_address(tag) is some(address) {
            @first_fit_ledger.live.get(address) == entry
              and every stray in @strays.items() { stray.address != address }
          }
      }
    }
  }

  claim is_heap(@strays.items(), expires_first)
  claim every stray in @strays.items() {
    @first_fit_ledger.live.get(stray.address) == stray.entry
      and @strays.items().count_of(stray) == 1
  }

  // No two stand for the same record.
  claim every time: Time {
    every tag: u32 {
      every other: u32 {
        if tag != other and @expiries.count(time, tag) > 0 and @expiries.count(time, other) > 0 {
          planned_address(tag) != planned_address(other)
            and (first_fit_address(tag) is none
              or first_fit_address(tag) != first_fit_address(other))
        }
      }
    }
  }

  // Each live record has one.
  claim every address: Address {
    if @planned_ledger.live.get(address) is some(entry) {
      any tag: u32 {
        @expiries.count(entry.expires_at, tag) > 0 and planned_address(tag) == address
      }
    }
  }

  claim every address: Address {
    if @first_fit_ledger.live.get(address) is some(entry) {
      @strays.items().has(Stray { entry, address }) or any tag: u32 {
        @expiries.count(entry.expires_at, tag) > 0 and first_fit_address(tag) == address
      }
    }
  }

data Stray { entry: Entry, address: Address }

fn expires_first(a: Stray, b: Stray) -> Bool { a.entry.expires_at < b.entry.expires_at }

pub fn Pair.new(hardware: Hardware, predictor: Predictor) -> Pair {
  claim result.now == 0
    and result.first_fit_ledger.offers == []
    and result.planned_ledger.offers == []
  claim result.planned.bank_count == hardware.bank_count and result.first_predictor == predictor
  claim result.hardware() == hardware

  var written = List<Entry>()
  written.reserve(memory.usual_addresses(hardware.bank_count))
  Pair {
    first_fit: Memory.new(hardware.bank_count),
    planned: Memory.new(hardware.bank_count),
    planner: Planner.new(hardware),
    predictor,
    expiries: Expiries.new(),
    written,
    first_predictor: proof_only(predictor),
  }
}

// Whether every live record is still needed in this second.
pub spec fn Pair.outlasts(self, second: Int) -> Bool {
  @first_fit_ledger.outlasts(second) and @planned_ledger.outlasts(second)
}

pub spec fn Pair.hardware(self) -> Hardware { @planner.hardware }

pub spec fn Pair.has_offers_of(self, other: Pair) -> Bool {
  @first_fit_ledger.offers == other.first_fit_ledger.offers
    and @planned_ledger.offers == other.planned_ledger.offers
    and @first_predictor == other.first_predictor
    and @hardware() == other.hardware()
}

// Returns when the next record expires, or the last time that there can be if none is live.
pub inline fn Pair.next_expiry(self) -> Time {
  claim result >= @now and @outlasts(result - 1)

  proof ledger.is_safe(@first_fit_ledger, @first_fit)
  proof ledger.is_safe(@planned_ledger, @planned)
  min(@expiries.first_time(), @strays.peek()?.entry.expires_at else u32.max_value())
}

// Releases the record that expires first. Of the planner's that tie, it's the oldest.
pub inline fn Pair.expire(edit self) {
  claim @now == (old self).next_expiry() and @has_offers_of(old self)

  if @strays.peek() is some(stray) and stray.entry.expires_at <= @expiries.first_time() {
    @expire_stray()
  } else {
    @expire_planned()
  }
}

fn Pair.expire_stray(edit self) {
  proved require @strays.peek()?.entry.expires_at == @next_expiry()
  claim @now == (old self).next_expiry() and @has_offers_of(old self)

  spec before = self
  Stray { entry, address } = @strays.pop(expires_first) else panic("a stray is due")

  // None of the strays that remain is at the address that's about to be released.
  prove @strays.items().count_of(Stray { entry, address }) == 0
  prove every stray in @strays.items() { stray.address != address }

  @now = entry.expires_at
  _ = @first_fit.release(address, entry.record.payload, entry.expires_at)

  proof ledger.follows_wait(@planned_ledger, @planned, entry.expires_at)
  proof ledger.follows_wait(@first_fit_ledger, before.first_fit, entry.expires_at)
  proof ledger.follows_release(
    @first_fit_ledger.at(entry.expires_at),
    before.first_fit,
    @first_fit,
    address,
  )
  @planned_ledger = proof_only(@planned_ledger.at(entry.expires_at))
  @first_fit_ledger = proof_only(@first_fit_ledger.at(entry.expires_at).after_release(address))
  proof ledger.is_safe(@first_fit_ledger, @first_fit)
}

inline fn Pair.expire_planned(edit self) {
  // This is checked as it runs, since `expire` doesn't ask its callers to prove that a record is
  // live. Nor can proofs/pair_guesses follow a loop through a call that has a `proved require`.
  require not @expiries.is_empty(), @expiries.first_time() == @next_expiry()
  claim @now == (old self).next_expiry() and @has_offers_of(old self)

  spec before = self
  tag = @expiries.first_tag()
  address = planned_address(tag)
  Entry { record, expires_at } = @written[address]
  proof ledger.follows_wait(@first_fit_ledger, @first_fit, expires_at)
  @planned_ledger = proof_only(@planned_ledger.at(expires_at))
  @first_fit_ledger = proof_only(@first_fit_ledger.at(expires_at))

  @now = expires_at
  @predictor.learn(record.class, expires_at - record.written_at)
  @planner.release(edit @planned, address, record.payload, expires_at)
  proof ledger.follows_release(@planned_ledger, before.planned, @planned, address)
  @planned_ledger = proof_only(@planned_ledger.after_release(address))
  if first_fit_address(tag) is some(other) {
    _ = @first_fit.release(other, record.payload, expires_at)
    proof ledger.follows_release(@first_fit_ledger, before.first_fit, @first_fit, other)
    @first_fit_ledger = proof_only(@first_fit_ledger.after_release(other))
  }

  @expiries.pop()
  proof stand_after_pop(before.expiries, @expiries, @waiting, @written)
  proof lessons.follows_expiry(
    before.predictor,
    @first_predictor,
    @planned_ledger.offers,
    @waiting,
    before.now,
    @written[address],
  )
  @waiting = proof_only(@waiting[..@waiting.size - 1])
  proof ledger.is_safe(@first_fit_ledger, @first_fit)
  proof ledger.is_safe(@planned_ledger, @planned)
}

// What each collar did with a record. One that had no room for it has no receipt.
pub data Stored { first_fit: Receipt?, planned: Receipt? }

// Offers a record to both allocators, and tells neither when it will expire.
pub inline fn Pair.write(edit self, entry: Entry) -> Stored {
  proved require @now <= entry.record.written_at and @outlasts(entry.record.written_at)

  // A record is dropped only when no bank has room for it.
  claim (result.first_fit is none) == (old @first_fit).is_full(entry.record.payload.blocks())
  claim (result.planned is none) == (old @planned).is_full(entry.record.payload.blocks())
  claim @first_fit_ledger.is_after_offer(old @first_fit_ledger, entry, result.first_fit is not none)
  claim @planned_ledger.is_after_offer(old @planned_ledger, entry, result.planned is not none)

  // Each receipt says what became of the record.
  claim is_receipt_of(result.first_fit, @first_fit_ledger.offers, :first_fit)
  claim is_receipt_of(result.planned, @planned_ledger.offers, :planner(@hardware()))

  // First fit takes the lowest bank that has room.
  claim if @first_fit_ledger.offers.last()?.address is some(address) {
    (old @first_fit).is_full_below(bank_of(address), entry.record.payload.blocks())
  }

  // The planner keeps a record to its own part of memory, if that has room.
  claim if @planned_ledger.offers.last()?.address is some(address) {
    (old @planner).allows(old @planned, entry.record, bank_of(address))
  }

  claim @hardware() == (old self).hardware()

  // A write turns on one more bank for each wake.
  claim @first_fit.banks_on - @first_fit.meter.wakes
    == old (@first_fit.banks_on - @first_fit.meter.wakes)
  claim @planned.banks_on - @planned.meter.wakes == old (@planned.banks_on - @planned.meter.wakes)

  spec before = self
  @now = entry.record.written_at
  lowest = offer_first_fit(edit @first_fit, edit @first_fit_ledger, entry)
  lifetime = @predictor.lifetime(entry.record.class)
  placed = offer_planned(edit @planner, edit @planned, edit @planned_ledger, entry, lifetime)
  address = placed?.address else {
    if lowest != nowhere {
      @strays.push(Stray { entry, address: lowest }, expires_first)
    }

    return Stored { first_fit: first_fit_receipt(@first_fit, entry, lowest), planned: none }
  }

  if address >= @written.size { @written.grow_to((bank_of(address) + 1) * per_bank, entry) }

  @written[address] = entry
  proof stand_after_write(@expiries, @waiting, before.written, @written, address)
  spec place = expiries.place_for(@expiries.items(), entry.expires_at)
  @expiries.push(entry.expires_at, tag_of(lowest, address))
  proof stand_after_push(
    before.expiries.items(),
    @expiries.items(),
    @waiting,
    @written,
    entry,
    tag_of(lowest, address),
    place,
  )
  proof lessons.follows_offer(
    @predictor,
    @first_predictor,
    before.planned_ledger.offers,
    @waiting,
    before.now,
    Offer { entry, address },
    place,
  )
  @waiting = proof_only(@waiting[..place] + [entry] + @waiting[place..])

  Stored {
    first_fit: first_fit_receipt(@first_fit, entry, lowest),
    planned: planned_receipt(@planned, entry, placed),
  }
}

// Releases each record that expires by this time.
pub inline fn Pair.advance_to(edit self, time: Time) {
  proved require @now <= time

  // No record is released before its time, or kept after it.
  claim @now <= time and @outlasts(time) and @has_offers_of(old self)

  // The second way would do for both. But there are seldom any strays, and not looking for one at
  // each expiry saves about 3% of a life's instructions.
  if @strays.is_empty() {
    while @expiries.first_time() <= time { @expire_planned() }
  } else {
    @advance_with_strays(time)
  }
}

fn Pair.advance_with_strays(edit self, time: Time) {
  proved require @now <= time
  claim @now <= time and @outlasts(time) and @has_offers_of(old self)

  while @next_expiry() <= time { @expire() }
}

inline fn Pair.advance_and_write(edit self, entry: Entry) {
  // This is checked as it runs, since `write_all` takes any list of entries. As in
  // `expire_planned`, a `proved require` would also stop proofs/pair_guesses.
  require @now <= entry.record.written_at
  claim @now == entry.record.written_at and @hardware() == (old self).hardware()
  claim @planned_ledger.entries() == (old @planned_ledger).entries() + [entry]

  @advance_to(entry.record.written_at)
  _ = @write(entry)
}

// Writes each record at its time, and returns how many blocks they asked for. Nearly all of a
// simulation is spent here.
pub simd fn Pair.write_all(edit self, entries: [Entry]) -> Int {
  claim @planned_ledger.entries() == (old @planned_ledger).entries() + entries
  claim @now == (entries.last()?.record.written_at else (old self).now)
  claim result == ledger.blocks_asked(entries) and @hardware() == (old self).hardware()

  var blocks = 0
  for entry in entries {
    @advance_and_write(entry)
    blocks += entry.record.payload.blocks()
  }

  blocks
}
