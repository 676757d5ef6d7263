// All of the collar's banks, with the counts that the battery is charged for.
import ./bank { Bank, bank_bytes }
import ./blocks { Block }

pub const max_banks = 256

pub type BankCount = Int where 1 <= it <= max_banks
pub type BankId = Int where 0 <= it < max_banks

pub data Address { bank: BankId, block: Block }

pub type Memory { pub readonly banks: List<Bank>, pub readonly banks_on: Size }
  claim @banks_on == @banks.count(bank => bank.is_on)

pub data Stored { address: Address, woke_bank: Bool }

pub fn Memory.new(bank_count: BankCount) -> Memory {
  claim result.banks.size == bank_count and result.banks_on == 0

  Memory { banks: List.filled(bank_count, Bank.new()), banks_on: 0 }
}

// Returns the live record at this address.
pub fn Memory.get(self, address: Address) -> [u8]? {
  claim if result is not none { @banks[address.bank].is_on }

  if address.bank < @banks.size { @banks[address.bank].get(address.block) } else { none }
}

// Stores a record in a bank that has room for it.
pub fn Memory.store(edit self, id: BankId, bytes: [u8]) -> Stored {
  require id < @banks.size, 1 <= bytes.size <= bank_bytes
  claim result.address.bank == id and result.woke_bank == not (old self).banks[id].is_on
  claim (old self).get(result.address) is none and @get(result.address) == bytes
  claim every other: Address {
    other == result.address or @get(other) == (old self).get(other)
  }

  woke_bank = not @banks[id].is_on
  block = @banks[id].store(bytes) else panic("the allocator chose a bank with no room")
  if woke_bank { @banks_on += 1 }
  Stored { address: Address { bank: id, block }, woke_bank }
}

pub fn Memory.release(edit self, address: Address) {
  require @get(address) is not none
  claim @get(address) is none
  claim every other: Address { other == address or @get(other) == (old self).get(other) }

  @banks[address.bank].release(address.block)
  if not @banks[address.bank].is_on { @banks_on -= 1 }
}

// The naive allocator: the lowest bank that has room, whether it's on or off.
pub fn Memory.first_fit(self, size: bank.RecordSize) -> BankId? {
  claim (result is none) == every bank in @banks { not bank.has_room(size) }
  claim if result is some(id) {
    @banks[id].has_room(size) and every lower in 0..id { not @banks[lower].has_room(size) }
  }

  try @banks.find_where(bank => bank.has_room(size))
}
