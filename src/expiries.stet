// A binary heap of expiry times, each with a tag that says whose it is.
//
// Careful: the order in which equal times come out is the order in which the predictor learns, so
// it shows in the report. It's that of std's Heap, which the plain simulator uses: a pop sinks the
// hole to the bottom, going left on a tie, and an item rises only past later ones.
import ./record { Time }

// A slot has its time above its tag.
const tag_bits: u64 = 0xffff_ffff
const vacant = u64.max_value()

// The top six levels are always there, so that most pops need no loop.
const least_slots = 64

pub type Expiries {
  // Slot 0 is earlier than any item, and slot 1 is the root. The items are followed by as many
  // vacant slots, which are later than any. So a walk needn't ask where the items end.
  slots: Slots,
  pub readonly size: Int = 0,
} where 0 <= 2 * size < slots.size
  claim is_padded(@slots, @size) and is_ordered(@slots)

type Slots = List<u64> where it.size >= least_slots

fn is_later(a: u64, b: u64) -> Bool {
  claim result == (time_in(a) > time_in(b))

  a > (b | tag_bits)
}

spec fn time_in(slot: u64) -> Int { slot >> 32 }
spec fn slot_of(time: Time, tag: u32) -> u64 { (u64(time) << 32) | tag }

spec fn is_padded(slots: [u64], size: Int) -> Bool {
  0 <= size < slots.size
    and slots[0] == 0
    and every at in size + 1..slots.size { slots[at] == vacant }
}

spec fn is_ordered(slots: [u64]) -> Bool {
  every at in 1..slots.size { time_in(slots[at / 2]) <= time_in(slots[at]) }
}

// How many of the items have this time and this tag.
pub spec fn Expiries.count(self, time: Time, tag: u32) -> Int {
  opaque

  claim result >= 0

  @slots[1..@size + 1].count_of(slot_of(time, tag))
}

pub fn Expiries.new() -> Expiries {
  claim result.size == 0

  var slots = List.filled(least_slots, vacant)
  slots[0] = 0
  Expiries { slots }
}

// Returns the earliest time, or the last that there can be if the heap is empty.
pub fn Expiries.first_time(self) -> Time {
  claim if @size == 0 { result == u32.max_value() } else { @count(result, @first_tag()) > 0 }
  claim every time: Time {
    every tag: u32 {
      if @count(time, tag) > 0 { @size > 0 and result <= time }
    }
  }

  proof root_is_first(@slots)
  u32(@slots[1] >> 32)
}

pub fn Expiries.first_tag(self) -> u32 { u32(@slots[1] & tag_bits) }

pub fn Expiries.items(self) -> List<(Time, u32)> {
  @slots[1..@size + 1].map(slot => (u32(slot >> 32), u32(slot & tag_bits)))
}

pub inline fn Expiries.push(edit self, time: Time, tag: u32) {
  claim every some_time: Time {
    every some_tag: u32 {
      @count(some_time, some_tag)
        == (old self).count(some_time, some_tag) + Int(some_time == time and some_tag == tag)
    }
  }

  var hole = @size + 1
  if 2 * hole >= @slots.size { @slots.grow_by(@slots.size, vacant) }

  spec before = @slots
  proof count_padding(before, @size)
  @size = hole
  item = (u64(time) << 32) | tag
  while hole >= 16 {
    invariant is_padded(@slots, @size) and is_ordered(@slots) and fits_above(@slots, hole, item)
    invariant differs_by(@slots, before, @slots[hole], vacant)

    parent = @slots[hole >> 1]
    if not is_later(parent, item) {
      @slots[hole] = item
      proof count_padding(@slots, @size)
      return
    }

    @slots[hole] = parent
    hole >>= 1
  }

  // Most items stop in the top levels, but there's no guessing which. So those take no branches,
  // and a slot above the item's is just written back as it was.
  var carried = item
  for level in 0..3 {
    invariant 0 <= hole < 16 >> level and hole <= @size and @size == old @size + 1
    invariant is_padded(@slots, @size) and is_ordered(@slots) and @slots.size == before.size
    invariant (carried == item and hole > 0 and fits_above(@slots, hole, item))
      or (carried == @slots[hole] and not is_later(carried, item))
    invariant every slot: u64 {
      @slots.count_of(slot) + Int(slot == carried) + Int(slot == vacant)
        == before.count_of(slot) + Int(slot == @slots[hole]) + Int(slot == item)
    }

    parent = @slots[hole >> 1]
    @slots[hole] = if is_later(parent, item) { parent } else { carried }
    carried = if is_later(parent, item) { item } else { parent }
    hole >>= 1
  }

  @slots[hole] = carried
  proof count_padding(@slots, @size)
}

// Removes the first item.
pub inline fn Expiries.pop(edit self) {
  require @size > 0
  claim every time: Time {
    every tag: u32 {
      @count(time, tag)
        == (old self).count(time, tag)
          - Int(time == (old self).first_time() and tag == (old self).first_tag())
    }
  }

  proof count_padding(@slots, @size)
  end = @size
  last = @slots[end]
  @slots[end] = vacant
  @size = end - 1
  if end == 1 { return }

  spec before = @slots

  // The hole may have sunk into the padding.
  var hole = sink_root(edit @slots, end)
  hole >>= Int(hole >= end)
  while is_later(@slots[hole >> 1], last) {
    invariant 1 <= hole < end and @size == end - 1 and @slots.size == before.size

    // The hole keeps a copy of a neighbor, so the slots are in order throughout.
    invariant is_padded(@slots, @size) and is_ordered(@slots) and fits_above(@slots, hole, last)
    invariant differs_by(@slots, before, @slots[hole], before[1])

    @slots[hole] = @slots[hole >> 1]
    hole >>= 1
  }

  @slots[hole] = last
  proof count_padding(@slots, @size)
}

// Sinks a hole from the root to the last level that has a slot before `end`.
inline fn sink_root(edit slots: Slots, end: Int) -> Size {
  require 2 * end < slots.size
  proved require end > 1 and is_padded(slots, end - 1) and is_ordered(slots)
  claim has_sunk(slots, old slots, result, end) and end <= 2 * result

  second = sink(edit slots, 1)
  if end <= 4 { return second }

  third = sink(edit slots, second)
  if end <= 8 { return third }

  fourth = sink(edit slots, third)
  if end <= 16 { return fourth }

  fifth = sink(edit slots, fourth)
  if end <= 32 { return fifth }

  var hole = sink(edit slots, fifth), level_start = 64
  while level_start < end {
    invariant level_start <= 2 * hole and hole < level_start and level_start < 2 * end
    invariant has_sunk(slots, old slots, hole, end)

    hole = sink(edit slots, hole)
    level_start *= 2
  }

  hole
}

// Fills a hole with its earlier child, and returns where that was.
inline fn sink(edit slots: Slots, hole: Size) -> Size {
  proved require hole > 0 and is_ordered(slots)
  claim 2 * hole <= result <= 2 * hole + 1
  claim is_ordered(slots) and slots == (old slots).with_item_at(hole, (old slots)[result])
  claim result == 2 * hole or slots[result] != vacant

  child = 2 * hole + Int(is_later(slots[2 * hole], slots[2 * hole + 1]))
  slots[hole] = slots[child]
  child
}

// Whether an item is no later than this slot's children.
spec fn fits_above(slots: [u64], hole: Int, item: u64) -> Bool {
  every child in 1..slots.size {
    if child / 2 == hole { time_in(item) <= time_in(slots[child]) }
  }
}

// Whether the slots have what they had before, but with one value gained and one lost.
spec fn differs_by(slots: [u64], before: [u64], gained: u64, lost: u64) -> Bool {
  every slot: u64 {
    slots.count_of(slot) + Int(slot == lost) == before.count_of(slot) + Int(slot == gained)
  }
}

// Whether the root has been written over, and the hole's item has been copied to its parent.
spec fn has_sunk(slots: [u64], before: [u64], hole: Int, end: Int) -> Bool {
  slots.size == before.size
    and 2 <= hole < slots.size
    and hole / 2 < end
    and (hole < end or hole % 2 == 0)
    and slots[hole / 2] == slots[hole]
    and is_padded(slots, end - 1)
    and is_ordered(slots)
    and differs_by(slots, before, slots[hole], before[1])
}

proof fn count_padding(slots: [u64], size: Int) {
  require is_padded(slots, size)
  claim every slot: u64 {
    slots.count_of(slot)
      == Int(slot == 0)
        + slots[1..size + 1].count_of(slot)
        + if slot == vacant { slots.size - size - 1 } else { 0 }
  }
}

proof fn root_is_first(slots: [u64]) {
  require is_ordered(slots)
  claim every at in 1..slots.size { time_in(slots[1]) <= time_in(slots[at]) }
}
