// The live records: where each is in memory, and when it expires. Only this module releases memory,
// and it goes by a record's true expiry, never by a prediction.
import ./history { Entry }
import ./memory { Address, BankCount, Memory }
import ./record { Record, Seconds }

pub data Live { record: Record, expires_at: Seconds, address: Address }

fn expires_first(a: Live, b: Live) -> Bool { a.expires_at < b.expires_at }

pub type Logbook { pub readonly memory: Memory, pub readonly live: Heap<Live> }
  // Every live record reads back as it was written, from a bank that's on.
  tested claim @live.unordered().all(live => @memory.holds(live.address, live.record.payload))

  // Memory holds nothing else, so a released record can't keep a bank on.
  tested claim @memory.record_count() == @live.size

pub fn Logbook.new(bank_count: BankCount) -> Logbook {
  Logbook { memory: Memory.new(bank_count), live: Heap() }
}

// Stores a record in free blocks, and returns whether that woke their bank.
pub fn Logbook.add(edit self, entry: Entry, address: Address) -> Bool {
  tested claim result == not (old @memory).is_on(memory.bank_of(address))
  tested claim any live in @live.items() {
    live.record == entry.record and live.expires_at == entry.expires_at
  }

  tested claim every live in (old @live).items() { @live.items().has(live) }

  Entry { record, expires_at } = entry
  @live.push(Live { record, expires_at, address }, expires_first)
  @memory.store(address, record.payload)
}

pub fn Logbook.next_expiry(self) -> Seconds? { @live.peek()?.expires_at }

// Releases the record that expires first, which has to be due, and returns it.
pub fn Logbook.expire(edit self, now: Seconds) -> Live {
  require @next_expiry() == now
  tested claim every live in (old @live).items() {
    live.expires_at == now or @live.items().has(live)
  }

  expired = @live.pop(expires_first) else panic("a record is due")
  _ = @memory.release(expired.address, expired.record.payload)
  expired
}
