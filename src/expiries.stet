// A binary heap of expiry times, each with a tag that says whose it is.
//
// Careful: the order in which equal times come out is the order in which the predictor learns, so
// it shows in the report. It's that of std's Heap, which the plain simulator uses: a pop sinks the
// hole to the bottom, going left on a tie, and an item rises only past later ones.
import ./record { Time }

// A slot has its time above its tag.
const tag_bits: u64 = 0xffff_ffff
const vacant = u64.max_value()

// The top six levels are always there, so that most pops need no loop.
const least_slots = 64

pub type Expiries {
  // Slot 0 is earlier than any item, and slot 1 is the root. The items are followed by as many
  // vacant slots, which are later than any. So a walk needn't ask where the items end.
  slots: Slots,
  pub readonly size: Int = 0,
} where 0 <= 2 * size < slots.size
  tested claim @slots[0] == 0
  tested claim @slots[@size + 1..].all(slot => slot == vacant)
  tested claim every at in 1..=@size { not is_later(@slots[at / 2], @slots[at]) }

type Slots = List<u64> where it.size >= least_slots

fn is_later(a: u64, b: u64) -> Bool { a > (b | tag_bits) }

pub fn Expiries.new() -> Expiries {
  var slots = List.filled(least_slots, vacant)
  slots[0] = 0
  Expiries { slots }
}

// Returns the earliest time, or the last that there can be if the heap is empty.
pub fn Expiries.first_time(self) -> Time { u32(@slots[1] >> 32) }

pub fn Expiries.first_tag(self) -> u32 { u32(@slots[1] & tag_bits) }

pub fn Expiries.items(self) -> List<(Time, u32)> {
  @slots[1..@size + 1].map(slot => (u32(slot >> 32), u32(slot & tag_bits)))
}

pub inline fn Expiries.push(edit self, time: Time, tag: u32) {
  var hole = @size + 1
  if 2 * hole >= @slots.size { @slots.grow_by(@slots.size, vacant) }

  @size = hole
  item = (u64(time) << 32) | tag
  while hole >= 16 {
    parent = @slots[hole >> 1]
    if not is_later(parent, item) {
      @slots[hole] = item
      return
    }

    @slots[hole] = parent
    hole >>= 1
  }

  // Most items stop in the top levels, but there's no guessing which. So those take no branches,
  // and a slot above the item's is just written back as it was.
  var carried = item
  for _ in 0..3 {
    parent = @slots[hole >> 1]
    @slots[hole] = if is_later(parent, item) { parent } else { carried }
    carried = if is_later(parent, item) { item } else { parent }
    hole >>= 1
  }

  @slots[hole] = carried
}

// Removes the first item.
pub inline fn Expiries.pop(edit self) {
  require @size > 0

  end = @size
  last = @slots[end]
  @slots[end] = vacant
  @size = end - 1
  if end == 1 { return }

  // The hole may have sunk into the padding.
  var hole = sink_root(edit @slots, end)
  hole >>= Int(hole >= end)
  while is_later(@slots[hole >> 1], last) {
    @slots[hole] = @slots[hole >> 1]
    hole >>= 1
  }

  @slots[hole] = last
}

// Sinks a hole from the root to the last level that has a slot before `end`.
inline fn sink_root(edit slots: Slots, end: Int) -> Size {
  require 2 * end < slots.size

  second = sink(edit slots, 1)
  if end <= 4 { return second }

  third = sink(edit slots, second)
  if end <= 8 { return third }

  fourth = sink(edit slots, third)
  if end <= 16 { return fourth }

  fifth = sink(edit slots, fourth)
  if end <= 32 { return fifth }

  var hole = sink(edit slots, fifth), level_start = 64
  while level_start < end {
    invariant hole < level_start

    hole = sink(edit slots, hole)
    level_start *= 2
  }

  hole
}

// Fills a hole with its earlier child, and returns where that was.
inline fn sink(edit slots: Slots, hole: Size) -> Size {
  claim 2 * hole <= result <= 2 * hole + 1

  child = 2 * hole + Int(is_later(slots[2 * hole], slots[2 * hole + 1]))
  slots[hole] = slots[child]
  child
}
