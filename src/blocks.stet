// A bank is divided into 64 blocks, so one u64 says which of them are in use. A record takes a run
// of neighboring blocks.

pub const per_bank = 64
pub const block_bytes = 32
pub const bank_bytes = per_bank * block_bytes

pub type Block = Int where 0 <= it < per_bank
pub type Count = Int where 1 <= it <= per_bank
pub type RecordSize = Int where 1 <= it <= bank_bytes

pub spec fn has(bits: u64, block: Int) -> Bool {
  0 <= block < per_bank and ((bits >> block) & 1) == 1
}

// Whether a run lies inside the bank, and none of its blocks is in use.
pub spec fn is_free(used: u64, first: Int, count: Int) -> Bool {
  first + count <= per_bank and every block in 0..64 {
    if first <= block < first + count { not has(used, block) }
  }
}

pub inline fn is_run_used(used: u64, first: Block, count: Count) -> Bool {
  claim result == every block in first..min(first + count, per_bank) { has(used, block) }

  (~used & mask(first, count)) == 0
}

// Returns the bits of a run, as far as it lies inside the bank.
fn mask(first: Block, count: Count) -> u64 {
  claim every block in 0..64 { has(result, block) == (first <= block < first + count) }

  (u64.max_value() >> (per_bank - count)) <<% first
}

pub fn with_run(used: u64, first: Block, count: Count) -> u64 {
  claim every block in 0..64 {
    has(result, block) == (has(used, block) or first <= block < first + count)
  }

  used | mask(first, count)
}

pub fn without_run(used: u64, first: Block, count: Count) -> u64 {
  claim every block in 0..64 {
    has(result, block) == (has(used, block) and not (first <= block < first + count))
  }

  used & ~mask(first, count)
}

// A search keeps a bit for each block where a free run of some length starts. Pairing each bit with
// the one `step` places above it adds `step` to that length, so each pass can double it. Four
// passes are enough for 16 blocks, and six for a whole bank.
const short_passes = 4
const all_passes = 6
const longest_short_run = 1 << short_passes

// The steps for each count and pass, repeated for each of four banks that are searched at once.
type Pass = Int where 0 <= it < all_passes
type Step = u64 where it < per_bank
type Steps = [[[Step; 4]; all_passes]; per_bank + 1]
const steps: Steps = make_steps()

fn make_steps() -> Steps {
  var found: Steps = [[[0; 4]; all_passes]; per_bank + 1]
  for count in 1..=per_bank {
    var length = 1
    for pass in 0..all_passes {
      step = min(length, count - length)
      found[count][pass] = [u64(step); 4]
      length += step
    }
  }

  found
}

// Returns where the lowest free run of this many blocks starts.
pub inline fn find_run(used: u64, count: Count) -> Block? {
  claim if result is some(first) { is_free(used, first, count) }
  claim every other in 0..64 {
    if is_free(used, other, count) { result is some(first) and first <= other }
  }

  var starts = ~used
  for pass in 0..short_passes {
    invariant marks_runs(starts, used, min(count, 1 << pass))

    starts = paired(starts, step_for(count, pass, 0))
  }

  if count > longest_short_run {
    for pass in short_passes..all_passes {
      invariant marks_runs(starts, used, min(count, 1 << pass))

      starts = paired(starts, step_for(count, pass, 0))
    }
  }

  lowest(starts)
}

spec fn marks_runs(starts: u64, used: u64, length: Int) -> Bool {
  every first in 0..64 { has(starts, first) == is_free(used, first, length) }
}

inline fn step_for(count: Count, pass: Pass, lane: Lane) -> Block {
  claim min(count, 1 << pass) + result == min(count, 2 << pass)

  Int(steps[count][pass][lane])
}

// Keeps each bit that has another one `step` places above it.
inline fn paired(bits: u64, step: Block) -> u64 {
  claim every at in 0..64 { has(result, at) == (has(bits, at) and has(bits, at + step)) }

  bits & (bits >> step)
}

inline fn lowest(bits: u64) -> Block? {
  claim if result is some(at) { has(bits, at) }
  claim every other in 0..64 {
    if has(bits, other) { result is some(at) and at <= other }
  }

  if bits == 0 { none } else { bits.trailing_zeros() }
}

pub type ShortCount = Int where 1 <= it <= longest_short_run
pub type Lane = Int where 0 <= it < 4

// Searches four banks at once. Returns the first that has a free run, and where its lowest starts.
pub inline fn find_run_in_four(used: [u64; 4], count: ShortCount) -> (Lane, Block)? {
  claim if result is some((lane, first)) { is_free(used[lane], first, count) }
  claim every other in 0..4 {
    every at in 0..64 {
      if is_free(used[other], at, count) {
        result is some((lane, first)) and (lane < other or (lane == other and first <= at))
      }
    }
  }

  var starts = [u64(0); 4]
  for lane in 0..4 { starts[lane] = ~used[lane] }
  for pass in 0..short_passes {
    invariant every lane in 0..4 { marks_runs(starts[lane], used[lane], min(count, 1 << pass)) }

    starts = paired_in_four(starts, count, pass)
  }

  lowest_in_four(starts)
}

inline fn paired_in_four(bits: [u64; 4], count: Count, pass: Pass) -> [u64; 4] {
  claim every lane in 0..4 {
    result[lane] == paired(bits[lane], step_for(count, pass, lane))
  }

  var kept = bits
  for lane in 0..4 { kept[lane] = paired(bits[lane], step_for(count, pass, lane)) }
  kept
}

inline fn lowest_in_four(bits: [u64; 4]) -> (Lane, Block)? {
  claim if result is some((lane, first)) { has(bits[lane], first) }
  claim every other in 0..4 {
    every at in 0..64 {
      if has(bits[other], at) {
        result is some((lane, first)) and (lane < other or (lane == other and first <= at))
      }
    }
  }

  lane = try first_nonzero(bits)
  (lane, bits[lane].trailing_zeros())
}

inline fn first_nonzero(bits: [u64; 4]) -> Lane? {
  claim if result is some(lane) { bits[lane] != 0 }
  claim every other in 0..4 { bits[other] == 0 or (result is some(lane) and lane <= other) }

  var zeros: u32 = 0
  for lane in 0..4 {
    zeros |= if bits[lane] == 0 { u32(1) << lane } else { 0 }
  }

  if zeros == 0b1111 { none } else { (~zeros).trailing_zeros() }
}
