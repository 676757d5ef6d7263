// A tag packs a record's addresses in both memories into 32 bits, which keeps an item in the queue
// of expiries to 8 bytes. First fit's address is the upper half, and the planner's is the lower.
import ./blocks { per_bank }
import ./memory { Address, max_banks }

const half_bits = 16

// This stands for the address of a record that first fit dropped. The planner needs no such value,
// since only the records that it stored have tags.
pub const nowhere = (1 << half_bits) - 1

// No address has any other bits, so keeping just these gives an Address with no check.
const address_mask = max_banks * per_bank - 1

pub inline fn tag_of(first_fit: Int, planned: Address) -> u32 {
  proved require 0 <= first_fit <= nowhere
  claim first_fit_address(result) == Address.of(first_fit) and planned_address(result) == planned

  u32((first_fit << half_bits) | planned)
}

pub fn first_fit_address(tag: u32) -> Address? { Address.of(tag >> half_bits) }
pub fn planned_address(tag: u32) -> Address { tag & address_mask }
