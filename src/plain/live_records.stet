// The live records: where each is in memory, and when it expires. Only this module releases memory,
// and it goes by a record's true expiry, never by a prediction.
import ./history { Entry }
import ./memory { Address, BankCount, BankId, Memory }
import ./record { Record, Seconds }

// `serial` is the number of records that were stored before this one.
pub data Live { record: Record, expires_at: Seconds, address: Address, serial: Size }

// Records that expire in the same second go in the order that they were written, oldest first.
fn expires_first(a: Live, b: Live) -> Bool { (a.expires_at, a.serial) < (b.expires_at, b.serial) }

pub type LiveRecords {
  pub readonly memory: Memory,
  pub readonly live: Heap<Live>,
  stored: Size = 0,
}
  // Every live record reads back as it was written, from a bank that's on.
  claim every live in @live.items() { @memory.get(live.address) == live.record.payload.bytes() }

  // Memory holds nothing else, so a released record can't keep a bank on.
  claim every address: Address {
    if @memory.get(address) is not none { @live.items().any(live => live.address == address) }
  }

  // No two share an address, so releasing one can't release another.
  claim every address: Address { @live.items().count(live => live.address == address) <= 1 }

pub fn LiveRecords.new(bank_count: BankCount) -> LiveRecords {
  LiveRecords { memory: Memory.new(bank_count), live: Heap() }
}

// Stores a record in a bank that has room for it, and returns whether that woke the bank.
pub fn LiveRecords.add(edit self, entry: Entry, id: BankId) -> Bool {
  claim result == not (old @memory).banks[id].is_on
  claim any live in @live.items() {
    live.record == entry.record and live.expires_at == entry.expires_at
  }

  claim every live in (old @live).items() { @live.items().has(live) }

  Entry { record, expires_at } = entry
  stored = @memory.store(id, record.payload.bytes())
  @live.push(Live { record, expires_at, address: stored.address, serial: @stored }, expires_first)
  @stored += 1
  stored.woke_bank
}

pub fn LiveRecords.next_expiry(self) -> Seconds? { @live.peek()?.expires_at }

// Releases the record that expires first, which has to be due, and returns it.
pub fn LiveRecords.expire(edit self, now: Seconds) -> Record {
  require @next_expiry() == now
  claim every live in (old @live).items() { live.expires_at == now or @live.items().has(live) }

  expired = @live.pop(expires_first) else panic("a record is due")

  // None of the records that remain is at the address that's about to be released.
  prove @live.items().count(live => live.address == expired.address) == 0
  prove every live in @live.items() { live.address != expired.address }

  if @memory.get(expired.address) != expired.record.payload.bytes() {
    panic("a live record didn't read back as it was written")
  }

  @memory.release(expired.address)
  expired.record
}
