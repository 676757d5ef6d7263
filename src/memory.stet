// All of a collar's banks. This module alone marks blocks and switches the power, and it refuses
// blocks that are in use, so no allocator or prediction can lose a record.
import hint
import ./blocks { Block, Count, per_bank }
import ./record { Payload }

pub const max_banks = 256

pub type BankCount = Int where 1 <= it <= max_banks
pub type BankId = Int where 0 <= it < max_banks

// The place of a block among those of all the banks.
pub type Address = Int where 0 <= it < max_banks * per_bank

pub fn address_of(bank: BankId, block: Block) -> Address { bank * per_bank + block }
pub fn bank_of(address: Address) -> BankId { address >> 6 }
fn block_of(address: Address) -> Block { address & 63 }

// What a cell holds if no record starts there, as after its bank has lost power.
const forgotten: u32 = 0

pub type Memory {
  pub readonly bank_count: BankCount,
  pub readonly banks_on: Size = 0,
  // Each bank's blocks that are in use. A bank that the collar doesn't have looks full.
  used: [u64; max_banks],
  // The contents of the live record that starts at each address. It grows as banks first wake.
  cells: List<u32> = [],
}
  tested claim @banks_on == @used[..@bank_count].count(bits => bits != 0)
  tested claim @used[@bank_count..].all(bits => bits == u64.max_value())
  tested claim @cells.size % per_bank == 0 and @cells.size <= @bank_count * per_bank

  // Live records never overlap, and a block is marked just if one of them lies on it. So a bank is
  // on exactly when it holds a live record.
  tested claim every bank in 0..@bank_count { blocks_taken(@cells, bank) == @used[bank] }

// Returns the blocks that a bank's records lie on, or none if any overlap or hang over its end.
fn blocks_taken(cells: [u32], bank: BankId) -> u64? {
  var taken: u64 = 0
  for first, cell in cells.slice(bank * per_bank, (bank + 1) * per_bank) else [] {
    if cell == forgotten { continue }

    count = blocks.needed_for(try blocks.RecordSize.of(cell >> 16))
    if not blocks.is_run_free(taken, try Block.of(first), count) { return none }

    taken = blocks.with_run(taken, first, count)
  }

  taken
}

pub fn Memory.new(bank_count: BankCount) -> Memory {
  claim result.bank_count == bank_count and result.banks_on == 0

  var used = [u64.max_value(); max_banks]
  used[..bank_count].fill(0)
  Memory { bank_count, used }
}

// A bank has power just while some of its blocks are in use.
pub fn Memory.is_on(self, bank: BankId) -> Bool { bank < @bank_count and @used[bank] != 0 }

// Whether this many banks in a row are all off.
pub inline fn Memory.are_off(self, first: BankId, count: Size) -> Bool {
  @used[first..min(first + count, max(first, @bank_count))].all(bits => bits == 0)
}

// Whether the live record at this address reads back as this.
pub fn Memory.holds(self, address: Address, payload: Payload) -> Bool {
  tested claim if result { @is_on(bank_of(address)) }

  address < @cells.size and @cells[address] == payload.bits
}

pub fn Memory.record_count(self) -> Size { @cells.count(cell => cell != forgotten) }

// Whether no bank has room for this many blocks.
pub spec fn Memory.is_full(self, count: Count) -> Bool {
  every bank in 0..@bank_count { not @has_room(bank, count) }
}

// Returns the lowest place in a bank that has room for this many blocks.
pub inline fn Memory.find_room(self, bank: BankId, count: Count) -> Address? {
  address_of(bank, try blocks.find_run(@used[bank], count))
}

pub fn Memory.has_room(self, bank: BankId, count: Count) -> Bool {
  @find_room(bank, count) is not none
}

// Stores a record in free blocks, and returns whether that woke their bank.
pub inline fn Memory.store(edit self, address: Address, payload: Payload) -> Bool {
  require blocks.is_run_free(@used[bank_of(address)], block_of(address), payload.blocks())
  tested claim result == not (old self).is_on(bank_of(address))
  tested claim @holds(address, payload)
  tested claim every other in 0..old @cells.size {
    old @cells[other] == forgotten or @cells[other] == old @cells[other]
  }

  bank = bank_of(address)
  used = @used[bank]
  @used[bank] = blocks.with_run(used, block_of(address), payload.blocks())
  if used == 0 {
    hint.cold_path()
    @banks_on += 1
    if @cells.size <= address { @cells.grow_to((bank + 1) * per_bank, forgotten) }
  }

  @cells[address] = payload.bits
  used == 0
}

// Reads a record back and ends its life. If it was its bank's last, the bank powers down, and this
// returns true.
pub inline fn Memory.release(edit self, address: Address, written: Payload) -> Bool {
  tested claim not @holds(address, written)
  tested claim result == not @is_on(bank_of(address))
  tested claim every other in 0..@cells.size {
    other == address or @cells[other] == old @cells[other]
  }

  if not @holds(address, written) { panic("a live record didn't read back as it was written") }

  bank = bank_of(address)
  used = blocks.without_run(@used[bank], block_of(address), written.blocks())
  @used[bank] = used
  @cells[address] = forgotten
  if used == 0 {
    hint.cold_path()
    @banks_on -= 1
    @cells[bank * per_bank..(bank + 1) * per_bank].fill(forgotten)
  }

  used == 0
}

// The naive allocator: the lowest place that has room, whether its bank is on or off.
pub inline fn Memory.first_fit(self, count: Count) -> Address? {
  tested claim (result is none) == @is_full(count)
  tested claim if result is some(address) {
    @find_room(bank_of(address), count) == address
      and every lower in 0..bank_of(address) { not @has_room(lower, count) }
  }

  var group = 0
  while group * 4 < @bank_count {
    var used = [u64(0); 4]
    for lane in 0..4 { used[lane] = @used[group * 4 + lane] }
    if blocks.find_run_in_four(used, count) is some((lane, first)) {
      return address_of(group * 4 + lane, first)
    }

    group += 1
  }

  none
}
