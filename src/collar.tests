import ./battery { Prices, Usage }
import ./blocks { RecordSize }
import ./memory { Address, BankCount, bank_of }
import ./pair { live_records }
import ./predictor { Predictor }
import ./record { Kind, Payload, Record, class_of }

const prices = Prices { bank_microwatts: 25, wake_microjoules: 1000 }

type Bench { collars: Collars, pair: Pair }

fn Bench.new(bank_count: BankCount) -> Bench {
  hardware = Hardware { bank_count, battery_size: 1, prices }
  Bench { collars: Collars.new(hardware.full_battery()), pair: Pair.new(hardware, Predictor.new()) }
}

fn Bench.write(edit self, entry: Entry) { @collars.advance_and_write(edit @pair, entry) }

fn burst(written_at: Time, expires_at: Time, size: RecordSize) -> Entry {
  payload = Payload(u16.wrap(written_at + size), size)
  Entry { record: Record { written_at, payload, class: class_of(:burst, :roaming) }, expires_at }
}

test "one lingering record keeps a whole bank powered" {
  var bench = Bench(4)
  bench.write(burst(0, 10, 2048))  // This fills bank 0 for 10 seconds.
  bench.write(burst(5, 1005, 1))   // This keeps bank 1 on for 1,000.
  bench.write(burst(2000, 2001, 33))
  collar = bench.collars.first_fit
  expect collar.battery.usage
    == Usage { seconds: 2000, bank_seconds: 1010, wakes: 3, blocks_written: 67 }
  expect collar.stored == 3 and collar.most_banks_on == 2
}

test "a full memory drops the new record, and has room again the second that one expires" {
  var bench = Bench(1)
  bench.write(burst(0, 10, 2048))
  bench.write(burst(9, 20, 1))
  expect bench.collars.first_fit.stored == 1 and bench.collars.first_fit.dropped == 1
  bench.write(burst(10, 20, 1))
  expect bench.collars.first_fit.stored == 2 and bench.collars.first_fit.dropped == 1
}

test "a collar stops when its battery is empty" {
  var bench = Bench(1)
  bench.write(burst(0, 100_000, 32))
  bench.write(burst(200_000, 200_001, 32))
  bench.write(burst(300_000, 300_001, 32))
  collar = bench.collars.first_fit
  expect not collar.is_running and collar.stored == 1
  expect collar.battery.usage.seconds == (12_960_000 - 1001) / 375
}

test "the planner learns a lifetime only once the record has expired" {
  var brief = Bench(4), lingering = Bench(4)
  brief.write(burst(0, 5, 32))
  lingering.write(burst(0, 5000, 32))
  expect brief.pair.planner == lingering.pair.planner
  expect brief.pair.predictor == lingering.pair.predictor

  brief.collars.advance_to(edit brief.pair, 10)
  lingering.collars.advance_to(edit lingering.pair, 10)
  expect brief.collars.is_running() and lingering.collars.is_running()
  expect brief.pair.predictor != lingering.pair.predictor
}

// A step's lifetime has nothing to do with its kind, so most predictions are badly wrong.
data Step { wait: Wait, lifetime: Lifetime, kind: Kind, size: RecordSize }
type Wait = Int where 0 <= it <= 40
type Lifetime = Int where 1 <= it <= 300
type Steps = List<Step> where it.size <= 40

data Kept { entry: Entry, address: Address }

fn is_bank_needed(kept: [Kept], bank: Int, time: Int) -> Bool {
  kept.any(live => {
    bank_of(live.address) == bank and live.entry.record.written_at <= time < live.entry.expires_at
  })
}

test "either allocator keeps every live record, and pays what a plain count says" (steps: Steps) {
  is_planned = each(false, true)
  var bench = Bench(3), kept = List<Kept>(), now = 0, wakes = 0
  for serial, step in steps {
    now += step.wait
    payload = Payload(u16(serial), step.size)
    record = Record { written_at: u32(now), payload, class: class_of(step.kind, :roaming) }
    entry = Entry { record, expires_at: u32(now + step.lifetime) }
    bench.write(entry)

    memory = if is_planned { bench.pair.planned } else { bench.pair.first_fit }
    addresses = live_records(bench.pair).filter(live => live.entry == entry).filter_map(live => {
      if is_planned { live.planned } else { live.first_fit }
    })

    if addresses.first() is some(address) {
      if not is_bank_needed(kept, bank_of(address), now) { wakes += 1 }
      kept.push(Kept { entry, address })
    } else {
      expect not [0, 1, 2].any(id => memory.has_room(id, payload.blocks()))
    }

    for live in kept.filter(live => live.entry.expires_at > now) {
      expect memory.holds(live.address, live.entry.record.payload)
    }

    for id in 0..3 { expect memory.is_on(id) == is_bank_needed(kept, id, now) }
  }

  var spent = wakes * 1000
  for live in kept {
    spent += (live.entry.record.payload.size() + 31) / 32 + if is_planned { 5 } else { 0 }
  }

  for second in 0..now {
    spent += 350 + 25 * [0, 1, 2].count(id => is_bank_needed(kept, id, second))
  }

  collar = if is_planned { bench.collars.planned } else { bench.collars.first_fit }
  expect collar.battery.left == 12_960_000 - spent
  expect collar.stored == kept.size and collar.dropped == steps.size - kept.size
}
