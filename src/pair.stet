// The two collars' memories, which take the same records side by side. Only this module releases
// memory, and it goes by a record's true expiry, never by a prediction.
//
// A record expires at the same time in both, so one heap serves the two of them.
import ./battery { Prices }
import ./blocks { per_bank }
import ./expiries { Expiries }
import ./history { Entry }
import ./memory { Address, BankCount, Memory, bank_of }
import ./planner { Planner }
import ./predictor { Predictor }
import ./record { Time }

pub type Pair {
  pub readonly first_fit: Memory,
  pub readonly planned: Memory,
  pub readonly planner: Planner,
  // The planner's live records. A tag has the record's address in each memory.
  expiries: Expiries,
  // What was written at each address of the planned memory.
  written: List<Entry>,
  // The live records that only first fit had room for. In the other heap, they would change the
  // order in which the planner learns.
  strays: Heap<Stray> = Heap(),
}
  claim @planner.is_current(@planned)

  // Every live record reads back as it was written, and memory holds nothing else.
  tested claim holds_just(@first_fit, @live_records(), live => live.first_fit)
  tested claim holds_just(@planned, @live_records(), live => live.planned)

data Stray { entry: Entry, address: Address }

fn expires_first(a: Stray, b: Stray) -> Bool { a.entry.expires_at < b.entry.expires_at }

// In a tag, this stands for the address of a record that first fit dropped.
const nowhere = 0xffff

fn first_fit_address(tag: u32) -> Address? { Address.of(tag >> 16) }
fn planned_address(tag: u32) -> Address { tag & 0x3fff }

pub fn Pair.new(bank_count: BankCount, prices: Prices, predictor: Predictor) -> Pair {
  var written = List<Entry>()
  written.reserve(memory.usual_addresses(bank_count))
  Pair {
    first_fit: Memory.new(bank_count),
    planned: Memory.new(bank_count),
    planner: Planner.new(prices, predictor),
    expiries: Expiries.new(),
    written,
  }
}

// Returns when the next record expires, or the last time that there can be if none is live.
pub inline fn Pair.next_expiry(self) -> Time {
  min(@expiries.first_time(), @strays.peek()?.entry.expires_at else u32.max_value())
}

// Releases the record that expires first.
pub inline fn Pair.expire(edit self) {
  tested claim every live in (old self).live_records() {
    live.entry.expires_at == (old self).next_expiry() or @live_records().has(live)
  }

  if @strays.peek() is some(stray) and stray.entry.expires_at <= @expiries.first_time() {
    @expire_stray()
  } else {
    @expire_planned()
  }
}

fn Pair.expire_stray(edit self) {
  Stray { entry, address } = @strays.pop(expires_first) else panic("a stray is due")
  _ = @first_fit.release(address, entry.record.payload, entry.expires_at)
}

inline fn Pair.expire_planned(edit self) {
  tag = @expiries.first_tag()
  address = planned_address(tag)
  Entry { record, expires_at } = @written[address]
  @planner.release(edit @planned, address, record, expires_at)
  if first_fit_address(tag) is some(other) {
    _ = @first_fit.release(other, record.payload, expires_at)
  }

  @expiries.pop()
}

// Whether each collar had room for a record.
pub data Stored { first_fit: Bool, planned: Bool }

// Offers a record to both allocators, and tells neither when it will expire.
pub inline fn Pair.write(edit self, entry: Entry) -> Stored {
  // A record is dropped only when no bank has room for it.
  claim result.first_fit != (old @first_fit).is_full(entry.record.payload.blocks())
  claim result.planned != (old @planned).is_full(entry.record.payload.blocks())
  tested claim every live in (old self).live_records() { @live_records().has(live) }

  record = entry.record
  lowest = @first_fit.store_first_fit(record.payload, record.written_at) else {
    @first_fit.drop(record.payload)
    nowhere
  }

  address = @planner.store(edit @planned, record) else {
    @planned.drop(record.payload)
    if lowest != nowhere {
      @strays.push(Stray { entry, address: lowest }, expires_first)
    }

    return Stored { first_fit: lowest != nowhere, planned: false }
  }

  if address >= @written.size { @written.grow_to((bank_of(address) + 1) * per_bank, entry) }

  @written[address] = entry
  @expiries.push(entry.expires_at, u32((lowest << 16) | address))
  Stored { first_fit: lowest != nowhere, planned: true }
}

// Releases each record that expires by this time.
pub inline fn Pair.advance_to(edit self, time: Time) {
  // No record is released before its time.
  tested claim every live in (old self).live_records() {
    live.entry.expires_at <= time or @live_records().has(live)
  }

  if @strays.is_empty() {
    while @expiries.first_time() <= time { @expire_planned() }
  } else {
    @advance_with_strays(time)
  }
}

fn Pair.advance_with_strays(edit self, time: Time) {
  while @next_expiry() <= time { @expire() }
}

// Writes each record at its time, and returns how many blocks they asked for. Nearly all of a
// simulation is spent here.
pub simd fn Pair.log_all(edit self, entries: [Entry]) -> Int {
  var blocks = 0
  for entry in entries {
    @advance_to(entry.record.written_at)
    _ = @write(entry)
    blocks += entry.record.payload.blocks()
  }

  blocks
}

// A live record, and where each collar has it. Only claims and tests need these.
pub data Live { entry: Entry, first_fit: Address?, planned: Address? }

pub fn Pair.live_records(self) -> List<Live> {
  shared = @expiries.items().map(((_, tag)) => {
    planned = planned_address(tag)
    Live { entry: @written[planned], first_fit: first_fit_address(tag), planned }
  })

  shared + @strays.unordered().map(stray => {
    Live { entry: stray.entry, first_fit: stray.address, planned: none }
  })
}

fn holds_just(memory: Memory, records: [Live], address_in: fn(Live) -> Address?) -> Bool {
  var addresses = Set<Address>()
  for live in records {
    if address_in(live) is some(address) {
      if addresses.has(address) or not memory.holds(address, live.entry.record.payload) {
        return false
      }

      addresses.add(address)
    }
  }

  addresses.size == memory.record_count()
}
