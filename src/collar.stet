// One collar, living through a history until its battery is empty.
import ./bank { blocks_for }
import ./battery { Battery, Write }
import ./history { Entry }
import ./memory { Address, BankCount, BankId, Memory }
import ./planner { Planner }
import ./record { Record, Seconds }

pub type Allocator = first_fit | planned(Planner)

fn Allocator.place(edit self, memory: Memory, record: Record) -> BankId? {
  claim if result is some(id) { memory.banks[id].has_room(record.payload.size) }
  claim (result is none) == every bank in memory.banks { not bank.has_room(record.payload.size) }

  if edit self is :planned(planner) {
    planner.place(memory, record)
  } else {
    memory.first_fit(record.payload.size)
  }
}

data Live { record: Record, expires_at: Seconds, address: Address }

fn expires_first(a: Live, b: Live) -> Bool { a.expires_at < b.expires_at }

pub type Collar {
  allocator: Allocator,
  memory: Memory,
  live: Heap<Live> = Heap(),
  pub readonly battery: Battery,
  pub readonly is_running: Bool = true,
  pub readonly stored: Size = 0,
  pub readonly dropped: Size = 0,
  pub readonly most_banks_on: Size = 0,
}

pub fn Collar.new(take allocator: Allocator, bank_count: BankCount, battery: Battery) -> Collar {
  Collar { allocator, memory: Memory.new(bank_count), battery }
}

// Moves on to the entry's time and writes its record, unless the battery runs out first.
pub fn Collar.log(edit self, entry: Entry) {
  if not @is_running { return }

  @is_running = @advance_to(entry.record.written_at) and @write(entry)
  if not @is_running {
    for live in @live.unordered() { check_contents(@memory, live) }
  }
}

// Releases each record that expires by this time. Returns false if the battery runs out.
fn Collar.advance_to(edit self, time: Seconds) -> Bool {
  while @live.peek()?.expires_at is some(expires_at) and expires_at <= time {
    if not @battery.run_until(expires_at, @memory.banks_on) { return false }

    expired = @live.pop(expires_first) else panic("the heap has the record that was just seen")
    check_contents(@memory, expired)
    @memory.release(expired.address)
    if edit @allocator is :planned(planner) {
      planner.learn(expired.record, expires_at - expired.record.written_at)
    }
  }

  @battery.run_until(time, @memory.banks_on)
}

// Returns false if the battery can't pay for the write.
fn Collar.write(edit self, entry: Entry) -> Bool {
  Entry { record, expires_at } = entry
  id = @allocator.place(@memory, record) else {
    @dropped += 1
    return true
  }

  stored = @memory.store(id, record.payload.bytes())
  write = Write {
    blocks: blocks_for(record.payload.size),
    woke_bank: stored.woke_bank,
    was_predicted: @allocator is :planned(_),
  }

  if not @battery.pay_for(write) { return false }

  @live.push(Live { record, expires_at, address: stored.address }, expires_first)
  @stored += 1
  @most_banks_on = max(@most_banks_on, @memory.banks_on)
  true
}

fn check_contents(memory: Memory, live: Live) {
  if memory.get(live.address) != live.record.payload.bytes() {
    panic("a live record didn't read back as it was written")
  }
}
