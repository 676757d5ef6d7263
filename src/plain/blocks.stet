// A bank is divided into 64 blocks, so one u64 says which of them are in use. A record takes a run
// of neighboring blocks.

pub const per_bank = 64

pub type Block = Int where 0 <= it < per_bank
pub type Count = Int where 1 <= it <= per_bank

pub spec fn has(bits: u64, block: Int) -> Bool {
  0 <= block < per_bank and ((bits >> block) & 1) == 1
}

// Whether a run lies inside the bank, and none of its blocks is in use.
pub spec fn is_free(used: u64, first: Int, count: Int) -> Bool {
  first + count <= per_bank and every block in 0..64 {
    if first <= block < first + count { not has(used, block) }
  }
}

// Returns the bits of a run.
fn mask(first: Block, count: Count) -> u64 {
  require first + count <= per_bank
  claim every block in 0..64 { has(result, block) == (first <= block < first + count) }

  (u64.max_value() >> (per_bank - count)) <<% first
}

pub fn with_run(used: u64, first: Block, count: Count) -> u64 {
  require first + count <= per_bank
  claim every block in 0..64 {
    has(result, block) == (has(used, block) or first <= block < first + count)
  }

  used | mask(first, count)
}

pub fn without_run(used: u64, first: Block, count: Count) -> u64 {
  require first + count <= per_bank
  claim every block in 0..64 {
    has(result, block) == (has(used, block) and not (first <= block < first + count))
  }

  used & ~mask(first, count)
}

// Returns where the lowest free run of this many blocks starts.
pub fn find_run(used: u64, count: Count) -> Block? {
  claim if result is some(first) { is_free(used, first, count) }
  claim every other in 0..64 {
    if is_free(used, other, count) { result is some(first) and first <= other }
  }

  // A bit of starts is set if a free run of `length` blocks starts there. Each pass can double the
  // length.
  var starts = ~used, length: Count = 1
  while length < count {
    invariant every first in 0..64 { has(starts, first) == is_free(used, first, length) }

    step = min(length, count - length)
    starts = paired(starts, step)
    length += step
  }

  lowest(starts)
}

// Keeps each bit that has another one `step` places above it.
fn paired(bits: u64, step: Block) -> u64 {
  claim every at in 0..64 { has(result, at) == (has(bits, at) and has(bits, at + step)) }

  bits & (bits >> step)
}

fn lowest(bits: u64) -> Block? {
  claim if result is some(at) { has(bits, at) }
  claim every other in 0..64 {
    if has(bits, other) { result is some(at) and at <= other }
  }

  if bits == 0 { none } else { bits.trailing_zeros() }
}
