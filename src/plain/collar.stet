// One collar, living through a history until its battery is empty.
import ./bank { blocks_for }
import ./battery { Battery, Write }
import ./history { Entry }
import ./live_records { LiveRecords }
import ./memory { BankCount, BankId, Memory }
import ./planner { Planner }
import ./record { Record, Seconds }

pub type Allocator = first_fit | planned(Planner)

fn Allocator.place(edit self, memory: Memory, record: Record) -> BankId? {
  claim if result is some(id) { memory.banks[id].has_room(record.payload.size) }
  claim (result is none) == every bank in memory.banks { not bank.has_room(record.payload.size) }

  if edit self is :planned(planner) {
    planner.place(memory, record)
  } else {
    memory.first_fit(record.payload.size)
  }
}

fn Allocator.is_in_other_part(self, memory: Memory, record: Record, id: BankId) -> Bool {
  self is :planned(planner) and planner.is_in_other_part(memory, record, id)
}

pub type Collar {
  allocator: Allocator,
  records: LiveRecords,
  pub readonly battery: Battery,
  pub readonly is_running: Bool = true,
  pub readonly stored: Size = 0,
  pub readonly stored_outside: Size = 0,
  pub readonly dropped: Size = 0,
  pub readonly most_banks_on: Size = 0,
}

pub fn Collar.new(take allocator: Allocator, bank_count: BankCount, battery: Battery) -> Collar {
  Collar { allocator, records: LiveRecords.new(bank_count), battery }
}

// Moves on to the entry's time and writes its record, unless the battery runs out first.
pub fn Collar.advance_and_write(edit self, entry: Entry) {
  if @is_running {
    @is_running = @advance_to(entry.record.written_at) and @write(entry)
  }
}

// Releases each record that expires by this time. Returns false if the battery runs out.
fn Collar.advance_to(edit self, time: Seconds) -> Bool {
  // No record is released before its time.
  claim every live in (old @records).live.items() {
    live.expires_at <= time or @records.live.items().has(live)
  }

  while @records.next_expiry() is some(now) and now <= time {
    if not @battery.run_until(now, @records.memory.banks_on) { return false }

    expired = @records.expire(now)
    if edit @allocator is :planned(planner) { planner.learn(expired, now - expired.written_at) }
  }

  @battery.run_until(time, @records.memory.banks_on)
}

// Returns false if the battery can't pay for the write.
fn Collar.write(edit self, entry: Entry) -> Bool {
  // A record is dropped only when no bank has room for it.
  claim (@dropped != old @dropped)
    == every bank in (old @records).memory.banks { not bank.has_room(entry.record.payload.size) }

  id = @allocator.place(@records.memory, entry.record) else {
    @dropped += 1
    return true
  }

  write = Write {
    blocks: blocks_for(entry.record.payload.size),
    woke_bank: @records.add(entry, id),
    was_predicted: @allocator is :planned(_),
  }

  if not @battery.pay_for(write) { return false }

  @stored += 1
  if @allocator.is_in_other_part(@records.memory, entry.record, id) { @stored_outside += 1 }
  @most_banks_on = max(@most_banks_on, @records.memory.banks_on)
  true
}
