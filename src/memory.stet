// All of a collar's banks. This module alone picks the blocks and switches the power, so a bank is
// on while it holds a record. It releases whichever record it's told to, and src/pair.stet proves
// that this is never one that's still live.
import ./blocks { Block, Count, per_bank }
import ./meter { Meter }
import ./record { Payload, Time }

pub const max_banks = 256

pub type BankCount = Int where 1 <= it <= max_banks
pub type BankId = Int where 0 <= it < max_banks

// The place of a block among those of all the banks.
pub type Address = Int where 0 <= it < max_banks * per_bank

fn address_of(bank: BankId, block: Block) -> Address { bank * per_bank + block }
pub fn bank_of(address: Address) -> BankId { address >> 6 }
fn block_of(address: Address) -> Block { address & 63 }

// What a cell holds if no record starts there, as after its bank has lost power.
const forgotten: u32 = 0

pub type Memory {
  pub readonly bank_count: BankCount,
  pub readonly banks_on: Size = 0,
  pub readonly meter: Meter = Meter.new(),
  // Each bank's blocks that are in use. A bank that the collar doesn't have looks full.
  used: [u64; max_banks],
  // The contents of the live record that starts at each address. It grows as banks first wake.
  cells: List<u32>,
}
  claim @banks_on == @used[..@bank_count].count(bits => bits != 0)
  claim @used[@bank_count..].all(bits => bits == u64.max_value())
  claim @cells.size % per_bank == 0 and @cells.size <= @bank_count * per_bank

  // A live record lies inside its bank, on blocks that are marked as used. So its bank is on.
  claim every bank in 0..@bank_count {
    every first in 0..64 { first + length_at(@cells, bank, first) <= per_bank }
  }

  claim every bank in 0..@bank_count {
    every first in 0..64 {
      every block in first..64 {
        if block < first + length_at(@cells, bank, first) { blocks.has(@used[bank], block) }
      }
    }
  }

  // Live records never overlap.
  claim every bank in 0..@bank_count {
    every first in 0..64 {
      every later in first + 1..64 {
        if later < first + length_at(@cells, bank, first) { length_at(@cells, bank, later) == 0 }
      }
    }
  }

  // No block stays marked, and so no bank stays on, without a live record.
  claim every bank in 0..@bank_count {
    every block in 0..64 {
      if blocks.has(@used[bank], block) {
        any first in 0..64 { first <= block < first + length_at(@cells, bank, first) }
      }
    }
  }

// The number of blocks in the record that starts here, or 0 if none does.
spec fn length_at(cells: [u32], bank: Int, first: Int) -> Int {
  at = bank * per_bank + first
  if 0 <= at < cells.size and Payload.in_cell(cells[at]) is some(payload) {
    payload.blocks()
  } else {
    0
  }
}

// How many addresses to reserve space for. Few histories wake more than 64 banks at once, and space
// that's never used takes no memory, while a list that grows leaves its old blocks behind.
pub fn usual_addresses(bank_count: BankCount) -> Size { min(bank_count, 64) * per_bank }

pub fn Memory.new(bank_count: BankCount) -> Memory {
  claim result.bank_count == bank_count and result.banks_on == 0
  claim result.meter == Meter.new()
  claim every address: Address { result.get(address) is none }

  var used = [u64.max_value(); max_banks]
  used[..bank_count].fill(0)
  var cells = List<u32>()
  cells.reserve(usual_addresses(bank_count))
  Memory { bank_count, used, cells }
}

// A bank has power just while some of its blocks are in use.
pub fn Memory.is_on(self, bank: BankId) -> Bool { bank < @bank_count and @used[bank] != 0 }

// Whether this many banks in a row are all off.
pub inline fn Memory.are_off(self, first: BankId, count: Size) -> Bool {
  claim if result {
    every bank in first..min(first + count, max_banks) { not @is_on(bank) }
  }

  @used[first..min(first + count, max(first, @bank_count))].all(bits => bits == 0)
}

// The contents of the record that starts at this address, if any does.
pub spec fn Memory.get(self, address: Address) -> Payload? {
  claim if result is not none { @is_on(bank_of(address)) }

  if address < @cells.size { Payload.in_cell(@cells[address]) } else { none }
}

// Whether the live record at this address reads back as this, and still has all of its blocks. If
// two records ever shared a block, releasing either would take it from the other.
pub inline fn Memory.holds(self, address: Address, payload: Payload) -> Bool {
  claim result == (@get(address) == payload)
  claim if result { @is_on(bank_of(address)) }

  address < @cells.size
    and @cells[address] == payload.bits
    and blocks.is_run_used(@used[bank_of(address)], block_of(address), payload.blocks())
}

// Whether the record at this address is the only one in its bank. One that has just been stored is
// alone just if it woke the bank.
pub inline fn Memory.holds_only(self, address: Address, payload: Payload) -> Bool {
  blocks.without_run(@used[bank_of(address)], block_of(address), payload.blocks()) == 0
}

// No other record has a byte among those that this one was written to.
pub proof fn has_its_bytes_alone(memory: Memory, address: Address, other: Address) {
  claim if memory.get(address) is some(payload) {
    (block_of(address) * blocks.block_bytes + payload.size() <= blocks.bank_bytes)
      and if address < other and memory.get(other) is not none {
        address * blocks.block_bytes + payload.size() <= other * blocks.block_bytes
      }
  }
}

// Whether no bank has room for this many blocks.
pub spec fn Memory.is_full(self, count: Count) -> Bool {
  every bank in 0..@bank_count { not @has_room(bank, count) }
}

// Whether no lower bank than this one has room for this many blocks.
pub spec fn Memory.is_full_below(self, bank: BankId, count: Count) -> Bool {
  every lower in 0..bank { not @has_room(lower, count) }
}

pub fn Memory.has_room(self, bank: BankId, count: Count) -> Bool {
  claim result == any first in 0..64 { blocks.is_free(@used[bank], first, count) }
  claim if bank < @bank_count and not @is_on(bank) { result }

  blocks.find_run(@used[bank], count) is not none
}

// Whether a record was stored at this address. If there's no address, nothing may have changed.
pub spec fn Memory.is_after_offer(
  self,
  before: Memory,
  found: Address?,
  payload: Payload,
  now: Time,
) -> Bool {
  if found is some(at) { @is_after_store(before, at, payload, now) } else { self == before }
}

// Whether all that has changed is that a record is stored where none was, waking its bank if that
// was off.
pub spec fn Memory.is_after_store(
  self,
  before: Memory,
  address: Address,
  payload: Payload,
  now: Time,
) -> Bool {
  wakes = Int(not before.is_on(bank_of(address)))
  before.get(address) is none
    and @get(address) == payload
    and @differs_only_at(before, address, now)
    and @holds_only(address, payload) == (wakes == 1)
    and @banks_on == before.banks_on + wakes
    and @meter.wakes == before.meter.wakes + wakes
}

// Whether all that has changed is that a record is gone.
pub spec fn Memory.is_after_release(self, before: Memory, address: Address, now: Time) -> Bool {
  before.get(address) is not none
    and @get(address) is none
    and @differs_only_at(before, address, now)
    and @meter.wakes == before.meter.wakes
}

// Whether all that has changed is that a record is counted as dropped.
pub spec fn Memory.is_after_drop(self, before: Memory, payload: Payload) -> Bool {
  (@bank_count, @banks_on) == (before.bank_count, before.banks_on)
    and (@used, @cells) == (before.used, before.cells)
    and (@meter.bank_seconds, @meter.wakes) == (before.meter.bank_seconds, before.meter.wakes)
    and @meter.dropped == before.meter.dropped + 1
    and @meter.blocks_dropped == before.meter.blocks_dropped + payload.blocks()
}

// The seconds of power on the meter, if the banks that are on stay on until this time.
pub spec fn Memory.bank_seconds_by(self, time: Int) -> Int {
  @meter.bank_seconds + @banks_on * time
}

// Whether every other address and bank is as it was, and so are the drops and the power up to now.
pub spec fn Memory.differs_only_at(self, before: Memory, address: Address, now: Time) -> Bool {
  @bank_count == before.bank_count
    and (every other: Address { other == address or @get(other) == before.get(other) })
    and (every bank: BankId { bank == bank_of(address) or @used[bank] == before.used[bank] })
    and @meter.dropped == before.meter.dropped
    and @meter.blocks_dropped == before.meter.blocks_dropped
    and @bank_seconds_by(now) == before.bank_seconds_by(now)
}

// A bank is on just if it holds a record, and `banks_on` counts those.
pub proof fn counts_banks(memory: Memory) {
  claim every bank: BankId {
    memory.is_on(bank)
      == any address: Address { bank_of(address) == bank and memory.get(address) is not none }
  }

  claim memory.banks_on == range_list(0, max_banks).count(bank => memory.is_on(bank))

  prove every count in 0..max_banks + 1 {
    range_list(0, count).count(bank => memory.is_on(bank))
      == memory.used[..min(count, memory.bank_count)].count(bits => bits != 0)
  }
}

// Stores a record in the lowest blocks of a bank that it fits, waking the bank if it's off. Returns
// none if there's no room.
pub inline fn Memory.store(edit self, bank: BankId, payload: Payload, now: Time) -> Address? {
  claim (result is not none) == (old self).has_room(bank, payload.blocks())
  claim if result is some(address) { bank_of(address) == bank and @is_on(bank) }
  claim every count: Count {
    if @has_room(bank, count) { (old self).has_room(bank, count) }
  }

  claim @is_after_offer(old self, result, payload, now)

  first = try blocks.find_run(@used[bank], payload.blocks())
  @fill(bank, first, payload, now)
}

// The naive allocator: stores a record in the lowest bank that has room, whether it's on or off.
pub inline fn Memory.store_first_fit(edit self, payload: Payload, now: Time) -> Address? {
  claim (result is none) == (old self).is_full(payload.blocks())
  claim if result is some(address) { (old self).is_full_below(bank_of(address), payload.blocks()) }
  claim @is_after_offer(old self, result, payload, now)

  count = blocks.ShortCount.of(payload.blocks())
    else return @store(try @lowest_with_room(payload.blocks()), payload, now)

  var bank: Group = 0
  loop {
    invariant every lower in 0..bank { not @has_room(lower, count) }

    var used = [u64(0); 4]
    for lane in 0..4 { used[lane] = @used[bank + lane] }
    if blocks.find_run_in_four(used, count) is some((lane, first)) {
      return @fill(bank + lane, first, payload, now)
    }

    if bank + 4 >= @bank_count { return none }

    bank += 4
  }
}

fn Memory.lowest_with_room(self, count: Count) -> BankId? {
  for bank in 0..@bank_count {
    if @has_room(bank, count) { return bank }
  }

  none
}

// The first of four banks that are searched together.
type Group = Int where 0 <= it <= max_banks - 4

// Stores a record in blocks that a search has just found free.
inline fn Memory.fill(
  edit self,
  bank: BankId,
  first: Block,
  payload: Payload,
  now: Time,
) -> Address {
  proved require blocks.is_free(@used[bank], first, payload.blocks())
  claim result == address_of(bank, first)
  claim @is_after_store(old self, result, payload, now)

  prove not blocks.has(@used[bank], first)
  prove bank < @bank_count
  prove length_at(@cells, bank, first) == 0

  spec before = @cells
  address = address_of(bank, first)
  used = @used[bank]
  @used[bank] = blocks.with_run(used, first, payload.blocks())
  if used == 0 {
    @banks_on += 1
    @meter.note_wake(now, @banks_on)
    if @cells.size <= address { @cells.grow_to((bank + 1) * per_bank, forgotten) }
  }

  @cells[address] = payload.bits

  // The new record starts where none did, and every other is as long as it was.
  prove length_at(@cells, bank, first) == payload.blocks()
  prove every other in 0..@bank_count {
    every start in 0..64 {
      (other == bank and start == first)
        or length_at(@cells, other, start) == length_at(before, other, start)
    }
  }

  address
}

// Counts a record that there was no room for.
pub fn Memory.drop(edit self, payload: Payload) {
  claim @is_after_drop(old self, payload)

  @meter.note_drop(payload.blocks())
}

// Reads a record back and ends its life. If it was its bank's last, the bank powers down, and this
// returns true.
pub inline fn Memory.release(edit self, address: Address, written: Payload, now: Time) -> Bool {
  claim (old self).holds(address, written) and @is_after_release(old self, address, now)
  claim result == not @is_on(bank_of(address))

  if not @holds(address, written) { panic("a live record didn't read back as it was written") }

  bank = bank_of(address)
  used = blocks.without_run(@used[bank], block_of(address), written.blocks())
  @used[bank] = used
  @cells[address] = forgotten
  if used != 0 { return false }

  // No record is left in the bank, so wiping it loses nothing.
  prove every first in 0..64 { length_at(@cells, bank, first) == 0 }
  prove every at in bank * per_bank..(bank + 1) * per_bank { @cells[at] == forgotten } by {
    prove length_at(@cells, bank, at - bank * per_bank) == 0
  }

  @banks_on -= 1
  @meter.note_power_down(now)
  @cells[bank * per_bank..(bank + 1) * per_bank].fill(forgotten)
  true
}
