test mask {
  0, 1  => 1
  4, 3  => 0b111_0000
  63, 1 => 0x8000_0000_0000_0000
  0, 64 => 0xffff_ffff_ffff_ffff
}

expect find_run(0, 64) == 0
expect find_run(1, 64) is none
expect find_run(0b1001_1011, 2) == 5
expect find_run(0x7fff_ffff_ffff_ffff, 1) == 63

// A run can't hang over the end of the bank.
expect find_run(0x7fff_ffff_ffff_ffff, 2) is none

fn find_run_plainly(used: u64, count: Int) -> Int? {
  var length = 0
  for block in 0..64 {
    length = if ((used >> block) & 1) == 1 { 0 } else { length + 1 }
    if length == count { return block + 1 - count }
  }

  none
}

test "find_run agrees with a search of one block at a time" (taken: List<Block>, noise: u64) {
  var sparse: u64 = 0
  for block in taken { sparse |= u64(1) << block }
  for used in [sparse, noise] {
    for count in 1..=64 {
      expect find_run(used, count) == find_run_plainly(used, count)
    }
  }
}

test "a search of four banks finds the first that has room" (noise: [u64; 4], thinning: [u64; 4]) {
  var used = noise
  for lane in 0..4 { used[lane] &= thinning[lane] }
  for count in 1..=longest_short_run {
    lane = used.find_where(bits => find_run_plainly(bits, count) is not none)
    found = find_run_in_four(used, count)
    expect found.map(pair => pair.0) == lane
    if lane is some(at) {
      expect found.map(pair => pair.1) == find_run_plainly(used[at], count)
    }
  }
}
