import ./blocks { RecordSize }
import ./meter { Offered }

pub fn record_count(memory: Memory) -> Size { memory.cells.count(cell => cell != forgotten) }

// Stores a record by first fit.
fn Memory.put(edit self, payload: Payload) -> Address? { @store_first_fit(payload, 0) }

const fix = Payload(1, 24)
const summary = Payload(2, 48)

test "a bank stays on until its last record is released, and then forgets" {
  var memory = Memory.new(1)
  expect not memory.is_on(0)
  expect memory.put(fix) == 0 and memory.put(summary) == 1

  expect not memory.release(0, fix, 0)
  expect memory.is_on(0) and not memory.holds(0, fix) and memory.holds(1, summary)

  expect memory.release(1, summary, 0)
  expect not memory.is_on(0) and memory.cells.all(cell => cell == forgotten)
}

test "a record takes whole blocks, and reuses the lowest gap that it fits" {
  var memory = Memory.new(1)
  expect memory.put(Payload(1, 32)) == 0
  expect memory.put(Payload(2, 33)) == 1
  expect memory.put(Payload(3, 1)) == 3

  _ = memory.release(1, Payload(2, 33), 0)
  expect memory.put(Payload(4, 65)) == 4
  expect memory.put(Payload(5, 64)) == 1
}

test "a full bank refuses a record, and keeps what it has" {
  var memory = Memory.new(1)
  expect memory.put(Payload(7, 2048)) == 0
  expect not memory.has_room(0, 1) and memory.put(fix) is none
  expect memory.holds(0, Payload(7, 2048))
}

test "first fit uses every bank, and no more" {
  bank_count = each(3, 4, 5, 256)
  var memory = Memory.new(bank_count)
  for bank in 0..bank_count { expect memory.put(Payload(0, 2048)) == address_of(bank, 0) }
  expect memory.put(fix) is none
}

test "only the first record in a bank wakes it" {
  var memory = Memory.new(2)
  expect memory.store(1, fix, 0) == 64 and memory.store(1, summary, 0) == 65
  expect memory.banks_on == 1 and memory.meter.tally(Offered {}, 0).wakes == 1

  expect not memory.release(64, fix, 0) and memory.release(65, summary, 0)
  expect memory.banks_on == 0
  expect memory.store(1, fix, 0) == 64 and memory.meter.tally(Offered {}, 0).wakes == 2
}

test "a record doesn't read back if another has been on one of its later blocks" {
  var memory = Memory.new(1)
  long = Payload(3, 4 * 32)
  expect memory.put(long) == 0 and memory.holds(0, long)

  // No method can do this, so the record is planted.
  intruder = each(1, 2, 3)
  memory.cells[intruder] = fix.bits
  _ = memory.release(intruder, fix, 0)
  expect not memory.holds(0, long)
}

type Step = store(RecordSize) | release(u8)
data ModelRecord { address: Address, payload: Payload }

// Tries every address in order, and compares byte ranges.
fn first_fit_plainly(live: [ModelRecord], size: Int) -> Address? {
  for address in 0..6 * 64 {
    start = address * 32
    is_clear = live.all(other => {
      other_start = other.address * 32
      start + size <= other_start or other_start + other.payload.size() <= start
    })

    if start % 2048 + size <= 2048 and is_clear { return address }
  }

  none
}

test "memory with first fit agrees with a plain list of records" (steps: List<Step>) {
  var memory = Memory.new(6), live = List<ModelRecord>()
  for serial, step in steps {
    match step {
      :store(size) => {
        payload = Payload(u16.wrap(serial), size)
        address = memory.put(payload)
        expect address == first_fit_plainly(live, size)
        if address is some(found) { live.push(ModelRecord { address: found, payload }) }
      }
      :release(pick) => if not live.is_empty() {
        record = live.remove(Int(pick) % live.size)
        _ = memory.release(record.address, record.payload, 0)
      }
    }

    expect live.all(record => memory.holds(record.address, record.payload))
    expect memory.banks_on == Set.of(live.map(record => record.address / 64)).size
  }
}
