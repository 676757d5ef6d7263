test "only the first record in a bank wakes it" {
  var memory = Memory.new(2)
  first = memory.store(1, "a")
  second = memory.store(1, "b")
  expect first.woke_bank and not second.woke_bank and memory.banks_on == 1

  memory.release(first.address)
  memory.release(second.address)
  expect memory.banks_on == 0
  expect memory.store(1, "c").woke_bank
}

type Step = store(bank.RecordSize) | release(u8)
data ModelRecord { address: Address, bytes: List<u8> }

// Tries every address in order, and compares byte ranges.
fn first_fit_plainly(live: [ModelRecord], size: Int) -> Address? {
  for bank in 0..3 {
    for block in 0..64 {
      start = block * 32
      is_clear = live.all(other => {
        other_start = other.address.block * 32
        other.address.bank != bank
          or start + size <= other_start
          or other_start + other.bytes.size <= start
      })

      if start + size <= 2048 and is_clear { return Address { bank, block } }
    }
  }

  none
}

test "memory with first fit agrees with a plain list of records" (steps: List<Step>) {
  var memory = Memory.new(3), live = List<ModelRecord>()
  for serial, step in steps {
    match step {
      :store(size) => {
        bytes = List.filled_by(size, at => u8.wrap(serial * 7 + at))
        address = memory.first_fit(size).map(id => memory.store(id, bytes).address)
        expect address == first_fit_plainly(live, size)
        if address is some(found) { live.push(ModelRecord { address: found, bytes }) }
      }
      :release(pick) => if not live.is_empty() {
        memory.release(live.remove(Int(pick) % live.size).address)
      }
    }

    expect live.all(record => memory.get(record.address) == record.bytes[..])
    expect memory.banks_on == Set.of(live.map(record => record.address.bank)).size
  }
}
