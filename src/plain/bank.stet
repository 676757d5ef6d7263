// One bank of the collar's memory. An allocator only chooses a bank. This module alone picks the
// blocks and switches the power, so no allocator or prediction can lose a record.
import ./blocks { Block }

pub const block_bytes = 32
pub const bank_bytes = blocks.per_bank * block_bytes

// What a bank's cells hold once it has lost power.
const forgotten: u8 = 0xa5

pub type RecordSize = Int where 1 <= it <= bank_bytes

pub fn blocks_for(size: RecordSize) -> blocks.Count {
  claim (result - 1) * block_bytes < size <= result * block_bytes

  size.ceil_div(block_bytes)
}

pub type Bank {
  pub readonly is_on: Bool = false,
  used: u64 = 0,
  // The size in bytes of the live record that starts at each block, or 0 if none does.
  sizes: [Extent; blocks.per_bank] = [0; blocks.per_bank],
  cells: [u8; bank_bytes] = [forgotten; bank_bytes],
}
  // A bank that holds a live record has power.
  claim every first in 0..64 {
    if @sizes[first] > 0 { @is_on }
  }

  // A live record lies inside the bank, on blocks that are marked as used.
  claim every first in 0..64 { first * block_bytes + @sizes[first] <= bank_bytes }
  claim every first in 0..64 {
    every block in 0..64 {
      if covers(@sizes, first, block) { blocks.has(@used, block) }
    }
  }

  // Live records never overlap.
  claim every first in 0..64 {
    every later in first + 1..64 {
      if covers(@sizes, first, later) { @sizes[later] == 0 }
    }
  }

  // No block stays marked, and no bank stays on, without a live record.
  claim every block in 0..64 {
    if blocks.has(@used, block) {
      any first in 0..64 { covers(@sizes, first, block) }
    }
  }

  claim @is_on == (@used != 0)

type Extent = Int where 0 <= it <= bank_bytes

// Whether a record starts at `first` and has bytes in `block`.
spec fn covers(sizes: [Extent], first: Int, block: Int) -> Bool {
  0 <= first < sizes.size and first <= block and (block - first) * block_bytes < sizes[first]
}

pub fn Bank.new() -> Bank {
  claim not result.is_on
  claim every first: Block { result.get(first) is none }

  Bank {}
}

pub fn Bank.has_room(self, size: RecordSize) -> Bool {
  claim result == any first in 0..64 { blocks.is_free(@used, first, blocks_for(size)) }

  blocks.find_run(@used, blocks_for(size)) is not none
}

// Returns the live record that starts at this block.
pub fn Bank.get(self, first: Block) -> [u8]? {
  start = first * block_bytes
  if @sizes[first] == 0 { none } else { @cells[start..start + @sizes[first]] }
}

// Stores a record in the lowest blocks that it fits, waking the bank if it's off. Returns none if
// there's no room.
pub fn Bank.store(edit self, bytes: [u8]) -> Block? {
  require 1 <= bytes.size <= bank_bytes
  claim (result is not none) == (old self).has_room(bytes.size)
  claim if result is some(first) { (old self).get(first) is none and @get(first) == bytes }
  claim every other: Block { result == other or @get(other) == (old self).get(other) }

  count = blocks_for(bytes.size)
  first = try blocks.find_run(@used, count)
  start = first * block_bytes
  @is_on = true
  @used = blocks.with_run(@used, first, count)
  @sizes[first] = bytes.size
  @cells[start..start + bytes.size].copy_from(bytes)
  first
}

// Ends a record's life. If it was the last one, the bank powers down and forgets everything.
pub fn Bank.release(edit self, first: Block) {
  require @get(first) is not none
  claim @get(first) is none
  claim every other: Block { other == first or @get(other) == (old self).get(other) }

  @used = blocks.without_run(@used, first, blocks_for(@sizes[first]))
  @sizes[first] = 0
  if @used == 0 {
    @is_on = false
    @cells.fill(forgotten)
  }
}
