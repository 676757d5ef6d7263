import ./blocks { RecordSize }
import ./battery { Prices, Usage }
import ./logbook { Live }
import ./predictor { Predictor }
import ./record { Kind, Payload, class_of }

const prices = Prices { bank_microwatts: 25, wake_microjoules: 1000 }

fn small_collar(bank_count: BankCount) -> Collar {
  Collar.new(:first_fit, bank_count, Battery.new(1, prices))
}

fn burst(written_at: record.Time, expires_at: Seconds, size: RecordSize) -> Entry {
  payload = Payload(u16.wrap(written_at + size), size)
  Entry { record: Record { written_at, payload, class: class_of(:burst, :roaming) }, expires_at }
}

test "one lingering record keeps a whole bank powered" {
  var collar = small_collar(4)
  collar.log(burst(0, 10, 2048))  // This fills bank 0 for 10 seconds.
  collar.log(burst(5, 1005, 1))   // This keeps bank 1 on for 1,000.
  collar.log(burst(2000, 2001, 33))
  expect collar.battery.usage
    == Usage { seconds: 2000, bank_seconds: 1010, wakes: 3, blocks_written: 67 }
  expect collar.stored == 3 and collar.most_banks_on == 2
}

test "a full memory drops the new record, and has room again the second that one expires" {
  var collar = small_collar(1)
  collar.log(burst(0, 10, 2048))
  collar.log(burst(9, 20, 1))
  expect collar.stored == 1 and collar.dropped == 1
  collar.log(burst(10, 20, 1))
  expect collar.stored == 2 and collar.dropped == 1
}

test "a collar stops when its battery is empty" {
  var collar = small_collar(1)
  collar.log(burst(0, 100_000, 32))
  collar.log(burst(200_000, 200_001, 32))
  collar.log(burst(300_000, 300_001, 32))
  expect not collar.is_running and collar.stored == 1
  expect collar.battery.usage.seconds == (12_960_000 - 1001) / 375
}

test "the planner learns a lifetime only once the record has expired" {
  var brief = Collar.new(:planned(Planner.new(prices, Predictor.new())), 4, Battery.new(1, prices))
  var lingering = copy brief
  brief.log(burst(0, 5, 32))
  lingering.log(burst(0, 5000, 32))
  expect brief.allocator == lingering.allocator

  expect brief.advance_to(10) and lingering.advance_to(10)
  expect brief.allocator != lingering.allocator
}

// A step's lifetime has nothing to do with its kind, so most predictions are badly wrong.
data Step { wait: Wait, lifetime: Lifetime, kind: Kind, size: RecordSize }
type Wait = Int where 0 <= it <= 40
type Lifetime = Int where 1 <= it <= 300
type Steps = List<Step> where it.size <= 40

fn is_bank_needed(kept: [Live], bank: Int, time: Int) -> Bool {
  kept.any(
    live => bank_of(live.address) == bank and live.record.written_at <= time < live.expires_at
  )
}

test "either allocator keeps every live record, and pays what a plain count says" (steps: Steps) {
  is_planned = each(false, true)
  allocator: Allocator = if is_planned {
    :planned(Planner.new(prices, Predictor.new()))
  } else {
    :first_fit
  }

  var collar = Collar.new(allocator, 3, Battery.new(1, prices))
  var kept = List<Live>(), now = 0, wakes = 0
  for serial, step in steps {
    now += step.wait
    payload = Payload(u16(serial), step.size)
    record = Record { written_at: u32(now), payload, class: class_of(step.kind, :roaming) }
    collar.log(Entry { record, expires_at: now + step.lifetime })
    if collar.logbook.live.unordered().first_where(live => live.record == record) is some(live) {
      if not is_bank_needed(kept, bank_of(live.address), now) { wakes += 1 }
      kept.push(Live { record, expires_at: now + step.lifetime, address: live.address })
    } else {
      expect not [0, 1, 2].any(id => collar.logbook.memory.has_room(id, payload.blocks()))
    }

    for live in kept.filter(live => live.expires_at > now) {
      expect collar.logbook.memory.holds(live.address, live.record.payload)
    }

    for id in 0..3 {
      expect collar.logbook.memory.is_on(id) == is_bank_needed(kept, id, now)
    }
  }

  var spent = wakes * 1000
  for live in kept {
    spent += (live.record.payload.size() + 31) / 32 + if is_planned { 5 } else { 0 }
  }

  for second in 0..now {
    spent += 350 + 25 * [0, 1, 2].count(id => is_bank_needed(kept, id, second))
  }

  expect collar.battery.left == 12_960_000 - spent
  expect collar.stored == kept.size and collar.dropped == steps.size - kept.size
}
