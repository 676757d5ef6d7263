// What a collar has been offered, and where it put each record. Only proofs use this. It knows
// nothing of allocators, and both collars are proved to follow it.
import ./history { Entry }
import ./memory { Address, Memory, bank_of }
import ./record { Time }

// A record that was dropped has no address.
pub data Offer { entry: Entry, address: Address? }

pub spec data Logbook {
  // Every record so far, in order.
  offers: List<Offer>,
  // The time of the latest offer or expiry.
  now: Time,
  // The records that have been stored and not yet released.
  live: SpecMap<Address, Entry>,
}

pub spec fn empty() -> Logbook {
  Logbook { offers: [], now: 0, live: SpecMap<Address, Entry>() }
}

pub spec fn Logbook.after_offer(self, entry: Entry, address: Address?) -> Logbook {
  Logbook {
    offers: @offers + [Offer { entry, address }],
    now: entry.record.written_at,
    live: if address is some(at) { @live.with_entry(at, entry) } else { @live },
  }
}

// Whether this is another logbook with one more offer, of a record that was stored or wasn't.
pub spec fn Logbook.is_after_offer(self, before: Logbook, entry: Entry, is_stored: Bool) -> Bool {
  @offers.last() is some(offer)
    and offer.entry == entry
    and (offer.address is not none) == is_stored
    and @offers == before.offers + [offer]
    and @now == entry.record.written_at
}

pub spec fn Logbook.entries(self) -> [Entry] { @offers.map(offer => offer.entry) }

pub spec fn Logbook.after_release(self, address: Address) -> Logbook {
  Logbook { ..self, live: @live.without(address) }
}

pub spec fn Logbook.at(self, time: Time) -> Logbook { Logbook { ..self, now: time } }

// Whether each record that's been stored and hasn't expired reads back, from a bank that's on.
pub spec fn Logbook.is_safe_in(self, memory: Memory) -> Bool {
  every offer in @offers {
    if offer.address is some(address) and offer.entry.expires_at > @now {
      memory.get(address) == offer.entry.record.payload and memory.is_on(bank_of(address))
    }
  }
}

// Whether a memory holds just the live records. Those are the ones that were stored and haven't
// expired, and perhaps some that expire this very second.
pub spec fn Logbook.describes(self, memory: Memory) -> Bool {
  opaque

  (every address: Address { memory.get(address) == @live.get(address)?.record.payload })
    and (every address: Address {
      if @live.get(address) is some(entry) {
        entry.expires_at >= @now and @offers.has(Offer { entry, address })
      }
    })
    and every offer in @offers {
      offer.entry.record.written_at <= @now
        and if offer.address is some(address) and offer.entry.expires_at > @now {
          @live.get(address) == offer.entry
        }
    }
}

// Whether every live record is still needed in this second.
pub spec fn Logbook.outlasts(self, second: Int) -> Bool {
  every address: Address {
    if @live.get(address) is some(entry) { entry.expires_at > second }
  }
}

pub proof fn describes_new(memory: Memory) {
  require every address: Address { memory.get(address) is none }
  claim empty().describes(memory)
}

pub proof fn is_safe(book: Logbook, memory: Memory) {
  require book.describes(memory)
  claim book.is_safe_in(memory) and book.outlasts(book.now - 1)
  claim every address: Address {
    memory.get(address) == book.live.get(address)?.record.payload
  }
}

pub proof fn follows_wait(book: Logbook, memory: Memory, time: Time) {
  require book.describes(memory), book.now <= time, book.outlasts(time - 1)
  claim book.at(time).describes(memory)
}

pub proof fn follows_offer(
  book: Logbook,
  before: Memory,
  after: Memory,
  entry: Entry,
  address: Address?,
) {
  require book.describes(before), book.now <= entry.record.written_at
  require book.outlasts(entry.record.written_at)
  require if address is some(at) {
    after.is_after_store(before, at, entry.record.payload)
  } else {
    after.is_after_drop(before)
  }

  claim book.after_offer(entry, address).describes(after)

  follows_wait(book, before, entry.record.written_at)
}

pub proof fn follows_release(book: Logbook, before: Memory, after: Memory, address: Address) {
  require book.describes(before), book.live.get(address)?.expires_at == book.now
  require after.is_after_release(before, address)
  claim book.after_release(address).describes(after)
}
