import sim
import ./blocks { RecordSize }
import ./battery { Price }
import ./hardware { SummaryBanks }
import ./helpers { usual_hardware }
import ./memory { BankCount }
import ./predictor { Predictor }
import ./record { Kind, Payload, class_of, hour }

// Nothing here expires, so the predictor keeps its first guesses: a minute for a burst, half an
// hour for a fix and six hours for a summary.
type Bench { planner: Planner, memory: Memory }

fn Bench.new(
  bank_count: BankCount,
  wake_microjoules: Price,
  summary_banks: SummaryBanks = 0,
) -> Bench {
  prices = Prices { bank_microwatts: 25, wake_microjoules }
  planner = Planner.new(Hardware { ..usual_hardware, bank_count, summary_banks, prices })
  Bench { planner, memory: Memory.new(bank_count) }
}

fn Bench.put(edit self, written_at: record.Time, kind: Kind, size: RecordSize = 32) -> BankId? {
  payload = Payload(0, size)
  record = Record { written_at, payload, class: class_of(kind, :roaming) }
  placed = try @planner.store(edit @memory, record, Predictor.new().lifetime(record.class))
  bank_of(placed.address)
}

test "records that should expire together share a bank" {
  var bench = Bench(4, 500)
  expect bench.put(0, :summary) == 0 and bench.put(0, :burst) == 1
  expect bench.put(10, :summary) == 0 and bench.put(10, :burst) == 1
}

test "a bank isn't woken when that costs more than mixing would" {
  var bench = Bench(4, 1_000_000)
  expect bench.put(0, :summary) == 0 and bench.put(0, :burst) == 0
}

test "a bank that's long overdue is used for records that linger" {
  var bench = Bench(4, 500)
  expect bench.put(0, :burst) == 0
  expect bench.put(5 * hour, :burst) == 1
  expect bench.put(5 * hour, :summary) == 0
}

test "a poor match is better than dropping a record" {
  var bench = Bench(2, 500)
  expect bench.put(0, :summary) == 0 and bench.put(0, :burst, 2048) == 1
  expect bench.put(0, :burst, 2016) == 0
  expect bench.put(0, :burst, 1) is none
}

test "each kind wakes the lowest bank of its own part, even where sharing would be cheaper" {
  var bench = Bench(5, 1_000_000, summary_banks: 2)
  expect bench.put(0, :fix) == 0 and bench.put(0, :summary) == 3 and bench.put(0, :burst) == 0
  expect bench.put(0, :summary, 2048) == 4 and bench.put(0, :burst, 2016) == 1
}

test "a record goes in the other part just while its own has no room for it" {
  (kind, own) = each((Kind.fix, 0), (Kind.burst, 0), (Kind.summary, 1))
  var bench = Bench(2, 500, summary_banks: 1)
  expect bench.put(0, kind, 2016) == own
  expect bench.put(0, kind, 64) == 1 - own
  expect bench.put(0, kind, 32) == own
  expect bench.put(0, kind, 2016) is none
  expect bench.planner.stored_outside == 1
}

test "in the other part too, a record takes the cheapest bank" {
  var bench = Bench(4, 500, summary_banks: 1)
  expect bench.put(0, :burst) == 0 and bench.put(0, :fix, 2048) == 1
  expect bench.put(0, :summary, 2048) == 3
  expect bench.put(0, :summary) == 0

  bench = Bench(4, 500, summary_banks: 3)
  expect bench.put(0, :summary) == 1 and bench.put(0, :burst, 2048) == 0
  expect bench.put(0, :burst) == 2
}

// Waits and lifetimes run from seconds to years, so that some banks are too far off to be ranked.
fn any_span() -> u32 { u32(Sim.below(1 << sim.one_of([1, 3, 6, 12, 19, 20, 24]))) }

test "bids choose the bank that full prices would, wherever the part lies" (_: u8) {
  prices = Prices {
    bank_microwatts: sim.one_of([0, 1, 7, 15, 16, 17, 25, 1_000_000_000]),
    wake_microjoules: sim.one_of([0, 1, 25, 500, 1_000_000, 1_000_000_000]),
  }

  var predictor = Predictor.new()
  for class in 0..3 {
    lifetime = any_span()
    for _ in 0..250 { predictor.learn(u8(class), lifetime) }
  }

  start = sim.one_of([0, 0, 5, 8, 233])
  end = start + sim.one_of([1, 3, 8, 9, 20])
  var part = Part.new(start, end, prices), memory = Memory.new(end + sim.one_of([0, 3]))
  var live = List<(Address, Record)>(), now: u32 = 0
  for _ in 0..60 {
    if Sim.below(4) == 0 { now += any_span() }
    payload = Payload(0, sim.one_of([1, 300, 1100, 2048]))
    record = Record { written_at: now, payload, class: u8(Sim.below(3)) }
    lifetime = predictor.lifetime(record.class)
    cheapest = part.cheapest(memory, record, lifetime)
    placed = part.store(edit memory, start / row_size, record, lifetime)
    expect placed.map(bank_of) == cheapest
    if placed is some(address) { live.push((address, record)) }

    if Sim.below(3) == 0 and not live.is_empty() {
      (address, expired) = live.remove(Sim.below(live.size))
      lasted = any_span()
      predictor.learn(expired.class, lasted)
      part.release(edit memory, address, expired.payload, expired.written_at + lasted)
    }

    expect part.is_current(memory)
  }
}
