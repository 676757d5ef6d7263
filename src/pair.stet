// The two collars' memories, which take the same records side by side. Only this module releases
// memory, and it goes by a record's true expiry, never by a prediction.
//
// A record expires at the same time in both, so one heap serves the two of them.
import hint
import ./battery { Prices, Write }
import ./expiries { Expiries }
import ./history { Entry }
import ./memory { Address, BankCount, Memory, bank_of }
import ./meter { Meter }
import ./planner { Planner }
import ./predictor { Predictor }
import ./record { Time }

pub type Pair {
  pub readonly first_fit: Memory,
  pub readonly planned: Memory,
  pub readonly planner: Planner,
  pub readonly first_fit_meter: Meter = Meter.new(),
  pub readonly planned_meter: Meter = Meter.new(),
  // The planner's live records. A tag has the record's address in each memory.
  expiries: Expiries,
  // What was written at each address of the planned memory.
  written: List<Entry> = [],
  // The live records that only first fit had room for. In the other heap, they would change the
  // order in which the planner learns.
  strays: Heap<Stray> = Heap(),
}
  tested claim @planner.is_current(@planned)

  // Every live record reads back as it was written, and memory holds nothing else.
  tested claim holds_just(@first_fit, @live_records(), live => live.first_fit)
  tested claim holds_just(@planned, @live_records(), live => live.planned)

data Stray { entry: Entry, address: Address }

fn expires_first(a: Stray, b: Stray) -> Bool { a.entry.expires_at < b.entry.expires_at }

// In a tag, this stands for the address of a record that first fit dropped.
const nowhere = 0xffff

fn tag_of(first_fit: Address?, planned: Address) -> u32 {
  u32(((first_fit else nowhere) << 16) | planned)
}

fn first_fit_address(tag: u32) -> Address? { Address.of(tag >> 16) }
fn planned_address(tag: u32) -> Address { tag & 0x3fff }

pub fn Pair.new(bank_count: BankCount, prices: Prices, predictor: Predictor) -> Pair {
  Pair {
    first_fit: Memory.new(bank_count),
    planned: Memory.new(bank_count),
    planner: Planner.new(prices, predictor),
    expiries: Expiries.new(),
  }
}

// Returns when the next record expires, or the last time that there can be if none is live.
pub inline fn Pair.next_expiry(self) -> Time {
  min(@expiries.first_time(), @strays.peek()?.entry.expires_at else u32.max_value())
}

// Releases the record that expires first.
pub inline fn Pair.expire(edit self) {
  tested claim every live in (old self).live_records() {
    live.entry.expires_at == (old self).next_expiry() or @live_records().has(live)
  }

  if @strays.peek() is some(stray) and stray.entry.expires_at <= @expiries.first_time() {
    @expire_stray()
  } else {
    @expire_planned()
  }
}

fn Pair.expire_stray(edit self) {
  stray = @strays.pop(expires_first) else panic("a stray is due")
  if @first_fit.release(stray.address, stray.entry.record.payload) {
    @first_fit_meter.note_power_down(stray.entry.expires_at)
  }
}

inline fn Pair.expire_planned(edit self) {
  tag = @expiries.first_tag()
  address = planned_address(tag)
  Entry { record, expires_at } = @written[address]
  if first_fit_address(tag) is some(other) and @first_fit.release(other, record.payload) {
    @first_fit_meter.note_power_down(expires_at)
  }

  @planner.learn(bank_of(address), record.class, expires_at - record.written_at)
  if @planned.release(address, record.payload) {
    @planner.forget(@planned, bank_of(address))
    @planned_meter.note_power_down(expires_at)
  }

  @expiries.pop()
}

// What a record took in each collar, which is none if it was dropped.
pub data Writes { first_fit: Write?, planned: Write? }

// Offers a record to both allocators, and tells neither when it will expire.
pub inline fn Pair.write(edit self, entry: Entry) -> Writes {
  // A record is dropped only when no bank has room for it.
  tested claim (result.first_fit is none) == (old @first_fit).is_full(entry.record.payload.blocks())
  tested claim (result.planned is none) == (old @planned).is_full(entry.record.payload.blocks())
  tested claim every live in (old self).live_records() { @live_records().has(live) }

  payload = entry.record.payload
  var writes = Writes { first_fit: none, planned: none }
  lowest = @first_fit.first_fit(payload.blocks())
  if lowest is some(address) {
    woke_bank = @first_fit.store(address, payload)
    writes.first_fit = Write { blocks: payload.blocks(), woke_bank, was_predicted: false }
    @first_fit_meter.note_write(payload.blocks())
    if woke_bank {
      @first_fit_meter.note_wake(entry.record.written_at, @first_fit.banks_on)
    }
  } else {
    hint.cold_path()
    @first_fit_meter.note_drop()
  }

  if @planner.place(@planned, entry.record) is some(address) {
    woke_bank = @planned.store(address, payload)
    writes.planned = Write { blocks: payload.blocks(), woke_bank, was_predicted: true }
    @planned_meter.note_write(payload.blocks())
    if woke_bank {
      @planned_meter.note_wake(entry.record.written_at, @planned.banks_on)
    }

    if address >= @written.size {
      hint.cold_path()
      @written.grow_to(address + 1, entry)
    }

    @written[address] = entry
    @expiries.push(entry.expires_at, tag_of(lowest, address))
  } else {
    hint.cold_path()
    @planned_meter.note_drop()
    if lowest is some(address) { @strays.push(Stray { entry, address }, expires_first) }
  }

  writes
}

// Releases each record that expires by this time.
pub inline fn Pair.advance_to(edit self, time: Time) {
  // No record is released before its time.
  tested claim every live in (old self).live_records() {
    live.entry.expires_at <= time or @live_records().has(live)
  }

  if @strays.is_empty() {
    while @expiries.first_time() <= time { @expire_planned() }
  } else {
    hint.cold_path()
    while @next_expiry() <= time { @expire() }
  }
}

// Writes each record at its time. Nearly all of a simulation is spent here.
pub simd fn Pair.log_all(edit self, entries: [Entry]) {
  for entry in entries {
    @advance_to(entry.record.written_at)
    _ = @write(entry)
  }
}

// A live record, and where each collar has it. Only claims and tests need these.
pub data Live { entry: Entry, first_fit: Address?, planned: Address? }

pub fn Pair.live_records(self) -> List<Live> {
  shared = @expiries.items().map(((_, tag)) => {
    planned = planned_address(tag)
    Live { entry: @written[planned], first_fit: first_fit_address(tag), planned }
  })

  shared + @strays.unordered().map(stray => {
    Live { entry: stray.entry, first_fit: stray.address, planned: none }
  })
}

fn holds_just(memory: Memory, records: [Live], address_in: fn(Live) -> Address?) -> Bool {
  var addresses = Set<Address>()
  for live in records {
    if address_in(live) is some(address) {
      if addresses.has(address) or not memory.holds(address, live.entry.record.payload) {
        return false
      }

      addresses.add(address)
    }
  }

  addresses.size == memory.record_count()
}
