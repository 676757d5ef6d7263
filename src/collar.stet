// One collar, living through a history until its battery is empty.
import ./battery { Battery, Write }
import ./history { Entry }
import ./logbook { Logbook }
import ./memory { Address, BankCount, Memory, bank_of }
import ./planner { Planner }
import ./record { Record, Seconds }

pub type Allocator = first_fit | planned(Planner)

inline fn Allocator.place(edit self, memory: Memory, record: Record) -> Address? {
  if edit self is :planned(planner) {
    planner.place(memory, record)
  } else {
    memory.first_fit(record.payload.blocks())
  }
}

pub type Collar {
  allocator: Allocator,
  logbook: Logbook,
  pub readonly battery: Battery,
  pub readonly is_running: Bool = true,
  pub readonly stored: Size = 0,
  pub readonly dropped: Size = 0,
  pub readonly most_banks_on: Size = 0,
}
  tested claim if @allocator is :planned(planner) { planner.is_current(@logbook.memory) }

pub fn Collar.new(take allocator: Allocator, bank_count: BankCount, battery: Battery) -> Collar {
  require if allocator is :planned(planner) { planner.is_current(Memory.new(bank_count)) }

  Collar { allocator, logbook: Logbook.new(bank_count), battery }
}

// Moves on to the entry's time and writes its record, unless the battery runs out first.
pub simd fn Collar.log(edit self, entry: Entry) {
  if @is_running {
    @is_running = @advance_to(entry.record.written_at) and @write(entry)
  }
}

// Releases each record that expires by this time. Returns false if the battery runs out.
fn Collar.advance_to(edit self, time: Seconds) -> Bool {
  // No record is released before its time.
  tested claim every live in (old @logbook).live.items() {
    live.expires_at <= time or @logbook.live.items().has(live)
  }

  while @logbook.next_expiry() is some(now) and now <= time {
    if not @battery.run_until(now, @logbook.memory.banks_on) { return false }

    expired = @logbook.expire(now)
    if edit @allocator is :planned(planner) {
      bank = bank_of(expired.address)
      planner.learn(bank, expired.record.class, u32(now - expired.record.written_at))
      if not @logbook.memory.is_on(bank) { planner.forget(@logbook.memory, bank) }
    }
  }

  @battery.run_until(time, @logbook.memory.banks_on)
}

// Returns false if the battery can't pay for the write.
inline fn Collar.write(edit self, entry: Entry) -> Bool {
  // A record is dropped only when no bank has room for it.
  tested claim (@dropped != old @dropped)
    == (old @logbook).memory.is_full(entry.record.payload.blocks())

  address = @allocator.place(@logbook.memory, entry.record) else {
    @dropped += 1
    return true
  }

  write = Write {
    blocks: entry.record.payload.blocks(),
    woke_bank: @logbook.add(entry, address),
    was_predicted: @allocator is :planned(_),
  }

  if not @battery.pay_for(write) { return false }

  @stored += 1
  @most_banks_on = max(@most_banks_on, @logbook.memory.banks_on)
  true
}
