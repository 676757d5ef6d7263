// The allocator that fills banks with records that are likely to expire together.
import ./battery { Price, Prices }
import ./blocks { Count, per_bank }
import ./hardware { Hardware }
import ./memory { Address, BankId, Memory, bank_of, max_banks }
import ./record { Payload, Record, Time }

// A record in a bank that outlasts it costs no power, but takes room that a longer-lived one may
// need. So this many seconds of such slack count as one second of power. Lower values keep too many
// half-empty banks on, and higher ones mix the records as first fit does.
const slack_discount = 16

// Banks are compared a row at a time, one in each lane of a vector.
const row_size = 8
type Row = Int where 0 <= it < max_banks / row_size

// A bank's bid has its rank above its id, so the least bid is the cheapest bank's, or the lowest's
// of several. A rank of `unranked` is too large to fit, and says only that the bank is a poor
// match. One bit is left spare, so that no bank's bid can be taken for `no_bid`.
const id_bits = 8
const rank_bits = 23
const unranked: u32 = (1 << rank_bits) - 1
const no_bid: u32 = u32.max_value()
type RankedLifetime = u32 where it < (1 << rank_bits) / slack_discount

inline fn bid_of(rank: u32, bank: BankId) -> u32 { (min(rank, unranked) << id_bits) | u32(bank) }
inline fn rank_of(bid: u32) -> u32 { bid >> id_bits }
inline fn bidder_of(bid: u32) -> BankId { bid & ((1 << id_bits) - 1) }

type Rate = Int where 0 <= it <= slack_discount
type Boundary = Int where 0 <= it <= max_banks

pub type Planner {
  pub readonly hardware: Hardware,
  // How many records it has stored outside their own part.
  pub readonly stored_outside: Size = 0,
  rest: Part,
  aside: Part,
}

pub fn Planner.new(hardware: Hardware) -> Planner {
  boundary = hardware.bank_count - hardware.summary_banks
  Planner {
    hardware,
    rest: Part.new(0, boundary, hardware.prices),
    aside: Part.new(boundary, hardware.bank_count, hardware.prices),
  }
}

// Whether all that the planner remembers about the banks is true of this memory.
pub fn Planner.is_current(self, memory: Memory) -> Bool {
  boundary = memory.bank_count - @hardware.summary_banks
  memory.bank_count == @hardware.bank_count
    and (@rest.start, @rest.first_row, @rest.end) == (0, 0, boundary)
    and (@aside.start, @aside.end) == (boundary, memory.bank_count)
    and @rest.is_current(memory)
    and @aside.is_current(memory)
}

// Whether a bank is meant for a record, or else none that is has room for it.
pub spec fn Planner.allows(self, memory: Memory, record: Record, bank: BankId) -> Bool {
  @hardware.is_meant_for(record, bank) or every own in 0..memory.bank_count {
    if @hardware.is_meant_for(record, own) { not memory.has_room(own, record.payload.blocks()) }
  }
}

// Where the planner stored a record, and whether that's outside the record's own part.
pub data Placement { address: Address, is_outside: Bool }

// Stores a record in its own part, or if that has no room, in the other rather than dropping it.
// The lifetime is a prediction, and may be wrong by any amount.
pub inline fn Planner.store(
  edit self,
  edit memory: Memory,
  record: Record,
  lifetime: Time,
) -> Placement? {
  proved require @is_current(memory)
  claim @is_current(memory)

  // It drops a record only when no bank has room, and does nothing else to memory but store it.
  claim (result is none) == (old memory).is_full(record.payload.blocks())
  claim memory.is_after_offer(old memory, result?.address, record.payload, record.written_at)

  // A record leaves its own part only when that has no room for it, and the result says so.
  claim if result is some(placed) {
    (old self).allows(old memory, record, bank_of(placed.address))
      and placed.is_outside != @hardware.is_meant_for(record, bank_of(placed.address))
  }

  // It counts each record that does, and no other.
  claim @stored_outside == old @stored_outside + Int(result?.is_outside else false)

  // A search may visit all of a part's banks, so there are no more searches than parts.
  claim Part.store.calls.size <= 1 + Int(old @hardware.summary_banks > 0)

  in_own_part = if @belongs_aside(record) {
    @aside.store_out_of_line(edit memory, record, lifetime)
  } else {
    @rest.store(edit memory, 0, record, lifetime)
  }

  if in_own_part is some(address) { return Placement { address, is_outside: false } }
  if @hardware.summary_banks == 0 { return none }

  address = try @store_in_other_part(edit memory, record, lifetime)
  @stored_outside += 1
  Placement { address, is_outside: true }
}

// Whether a record's own part is the one that's set aside.
inline fn Planner.belongs_aside(self, record: Record) -> Bool {
  @hardware.summary_banks > 0 and record.kind() == :summary
}

// Stores a record that its own part has no room for. It isn't inlined, since choosing a part in the
// hot loop slows every record.
fn Planner.store_in_other_part(
  edit self,
  edit memory: Memory,
  record: Record,
  lifetime: Time,
) -> Address? {
  proved require @is_current(memory)

  edit other = if @belongs_aside(record) { @rest } else { @aside }
  other.store_out_of_line(edit memory, record, lifetime)
}

// Releases a record that has just expired.
pub inline fn Planner.release(
  edit self,
  edit memory: Memory,
  address: Address,
  written: Payload,
  now: Time,
) {
  proved require @is_current(memory)
  claim @is_current(memory)

  // It releases the record that it's told to, and does nothing else to memory.
  claim memory.is_after_release(old memory, address, now)

  if bank_of(address) < @rest.end {
    @rest.release(edit memory, address, written, now)
  } else {
    @aside.release(edit memory, address, written, now)
  }
}

// The banks from `start` up to `end`, among which the planner chooses the cheapest.
type Part {
  start: Boundary,
  end: Boundary,
  prices: Prices,
  // A rank below a lifetime's at this rate, plus a wake's, is surely cheaper than waking a bank.
  rank_per_second: Rate,
  wake_rank: Price,
  // For each bank that's on, the latest predicted expiry among the records put there since it woke.
  due: [Time; max_banks] = [0; max_banks],
  // No free run in a bank that's on is longer than this. It's lowered only when a search fails.
  // It's 0 for a bank that's off or outside the part, so that those never bid.
  room: [i32; max_banks] = [0; max_banks],
  // The part's lowest bank that's off, or its end.
  first_off: Boundary,
  // None of its banks is on outside these rows.
  first_row: Row,
  last_row: Row,
}

fn Part.new(start: Boundary, end: Boundary, prices: Prices) -> Part {
  Prices { bank_microwatts, wake_microjoules } = prices
  first_row = if start < end { start / row_size } else { 0 }
  Part {
    start,
    end,
    prices,
    rank_per_second: min(bank_microwatts, slack_discount),
    wake_rank: wake_microjoules * slack_discount / max(bank_microwatts, slack_discount),
    first_off: start,
    first_row,
    last_row: first_row,
  }
}

fn Part.has(self, bank: BankId) -> Bool { @start <= bank < @end }

// Whether none of the part's banks has room for this many blocks.
spec fn Part.is_full(self, memory: Memory, count: Count) -> Bool {
  every bank in @start..@end { not memory.has_room(bank, count) }
}

// Whether all that's remembered about the part's banks is true of this memory.
fn Part.is_current(self, memory: Memory) -> Bool {
  @start <= @first_off <= @end <= memory.bank_count and every bank in 0..max_banks {
    if not @has(bank) {
      @room[bank] == 0
    } else if memory.is_on(bank) {
      bank != @first_off
        and @first_row <= bank / row_size <= @last_row
        and bounds_room(@room[bank], memory, bank)
    } else {
      bank >= @first_off and @first_row <= bank / row_size and @room[bank] == 0
    }
  }
}

// Whether no free run in a bank is longer than this.
fn bounds_room(room: i32, memory: Memory, bank: BankId) -> Bool {
  room >= 0 and (room >= per_bank or not memory.has_room(bank, Int(room) + 1))
}

// Stores a record in the part's cheapest bank that has room, or the lowest of several. The caller
// passes the part's first row, so that a search from row 0 is compiled with that as a constant.
inline fn Part.store(
  edit self,
  edit memory: Memory,
  first_row: Row,
  record: Record,
  lifetime: Time,
) -> Address? {
  proved require @is_current(memory) and first_row == @first_row
  claim @is_current(memory)

  claim (result is none) == @is_full(old memory, record.payload.blocks())
  claim if result is some(address) { @has(bank_of(address)) }
  claim memory.is_after_offer(old memory, result, record.payload, record.written_at)

  tested claim if result is some(address) {
    (old self).cheapest(old memory, record, lifetime) == bank_of(address)
  }

  count = record.payload.blocks()
  loop {
    // A bank that turns out to have no room only teaches the planner so.
    invariant memory == old memory and @is_current(memory)

    bid = if RankedLifetime.of(lifetime) is some(ranked) {
      @least_bid(first_row, record.written_at, ranked, count)
    } else {
      bid_of(unranked, 0)
    }

    var bank = bidder_of(bid)
    if rank_of(bid) >= min(Int(lifetime) * @rank_per_second + @wake_rank, unranked) {
      bank = try @weigh_waking(memory, record, lifetime, bid)
      if bank == @first_off { @wake(memory) }
    }

    if memory.store(bank, record.payload, record.written_at) is some(address) {
      @due[bank] = max(@due[bank], record.written_at + lifetime)
      return address
    }

    @room[bank] = i32(count - 1)
  }
}

// This isn't inlined, so that the hot loop has only one copy of a part's search.
simd fn Part.store_out_of_line(
  edit self,
  edit memory: Memory,
  record: Record,
  lifetime: Time,
) -> Address? {
  proved require @is_current(memory)

  @store(edit memory, @first_row, record, lifetime)
}

// Chooses between the least bid's bank and the lowest that's off, if either exists.
inline fn Part.weigh_waking(
  self,
  memory: Memory,
  record: Record,
  lifetime: Time,
  bid: u32,
) -> BankId? {
  proved require @is_current(memory) and @is_bid(bid, record.payload.blocks())
  claim if result is some(bank) {
    @has(bank) and (memory.is_on(bank) or bank == @first_off)
  } else {
    @is_full(memory, record.payload.blocks())
  }

  off = if @first_off < @end { @first_off } else { none }
  if bid == no_bid { return off }
  if rank_of(bid) == unranked { return @cheapest(memory, record, lifetime) }

  bidder = bidder_of(bid)
  cost = Int(rank_of(bid)) * max(@prices.bank_microwatts, slack_discount) / slack_discount
  wake_cost = @wake_cost(lifetime)
  if off is some(bank) and (wake_cost < cost or (wake_cost == cost and bank < bidder)) {
    bank
  } else {
    bidder
  }
}

// Expects the lowest bank that's off to be woken.
inline fn Part.wake(edit self, memory: Memory) {
  claim @first_off > old @first_off and (@first_off >= @end or not memory.is_on(@first_off))
  claim every bank in old @first_off + 1..@first_off { memory.is_on(bank) }

  @due[@first_off] = 0
  @room[@first_off] = per_bank
  @last_row = max(@last_row, @first_off / row_size)
  @first_off += 1
  while @first_off < @end and memory.is_on(@first_off) { @first_off += 1 }
}

inline fn Part.release(
  edit self,
  edit memory: Memory,
  address: Address,
  written: Payload,
  now: Time,
) {
  proved require @is_current(memory)
  claim if @has(bank_of(address)) { @is_current(memory) }
  claim memory.is_after_release(old memory, address, now)

  bank = bank_of(address)
  @room[bank] = per_bank
  if memory.release(address, written, now) {
    @room[bank] = 0
    @first_off = min(@first_off, bank)
    while @last_row > @first_row and memory.are_off(@last_row * row_size, row_size) {
      @last_row -= 1
    }
  }
}

// Whether a bid is unranked, or is that of a bank that may have room, or there's no such bank.
spec fn Part.is_bid(self, bid: u32, count: Count) -> Bool {
  if bid == no_bid {
    every bank in @first_row * row_size..(@last_row + 1) * row_size { @room[bank] < count }
  } else {
    rank_of(bid) == unranked or @room[bidder_of(bid)] >= count
  }
}

// Returns the least bid among the banks that are on and may have room.
inline fn Part.least_bid(
  self,
  first_row: Row,
  now: Time,
  lifetime: RankedLifetime,
  count: Count,
) -> u32 {
  proved require first_row == @first_row
  claim @is_bid(result, count)

  var least = @bids(first_row, now, lifetime, count), row = @last_row
  while row > first_row {
    invariant every lane in 0..row_size {
      if least[lane] == no_bid {
        @room[@first_row * row_size + lane] < count
          and every done in row + 1..@last_row + 1 { @room[done * row_size + lane] < count }
      } else {
        @room[bidder_of(least[lane])] >= count
      }
    }

    bids = @bids(row, now, lifetime, count)
    for lane in 0..row_size { least[lane] = min(least[lane], bids[lane]) }
    row -= 1
  }

  var bid = no_bid
  for lane in 0..row_size { bid = min(bid, least[lane]) }
  bid
}

// Ranks a row's banks in the order of their `sharing_cost`, in 32 bits. A rank is that cost at a
// price of at most 16 µW, since from there on every second of mismatch costs something.
inline fn Part.bids(
  self,
  row: Row,
  now: Time,
  lifetime: RankedLifetime,
  count: Count,
) -> [u32; row_size] {
  claim every lane in 0..row_size {
    if result[lane] == no_bid {
      @room[row * row_size + lane] < count
    } else {
      @room[bidder_of(result[lane])] >= count
    }
  }

  var ranks = [u32(0); row_size], bids = [u32(0); row_size]
  for lane in 0..row_size {
    due = @due[row * row_size + lane]
    remaining = max(due, now) - min(due, now)
    shorter = min(remaining, lifetime)
    ranks[lane] = max(remaining - shorter, (lifetime - shorter) * slack_discount)
  }

  if @rank_per_second < slack_discount {
    for lane in 0..row_size {
      ranks[lane] = u32(Int(ranks[lane]) * @rank_per_second / slack_discount)
    }
  }

  for lane in 0..row_size {
    bank = row * row_size + lane
    bid = bid_of(ranks[lane], bank)
    bids[lane] = if @room[bank] < i32(count) { no_bid } else { bid }
  }

  bids
}

// Prices each of the part's banks in full, as is needed only when days of mismatch are the best on
// offer.
fn Part.cheapest(self, memory: Memory, record: Record, lifetime: Time) -> BankId? {
  proved require @end <= memory.bank_count
  claim (result is none) == @is_full(memory, record.payload.blocks())

  // Banks that are off all cost the same, so it wakes only the lowest.
  claim if result is some(bank) {
    @has(bank) and (memory.is_on(bank) or every lower in @start..bank { memory.is_on(lower) })
  }

  var best: BankId? = none, best_cost = 0
  for bank in @start..@end {
    invariant every lower in @start..bank {
      memory.is_on(lower) or (best is not none and best_cost <= @wake_cost(lifetime))
    }

    cost = if memory.is_on(bank) {
      @sharing_cost(Int(@due[bank]) - record.written_at, lifetime)
    } else {
      @wake_cost(lifetime)
    }

    if (best is none or cost < best_cost) and memory.has_room(bank, record.payload.blocks()) {
      best = bank
      best_cost = cost
    }
  }

  best
}

// Returns the microjoules that a record is expected to add by going in a bank that's off.
inline fn Part.wake_cost(self, lifetime: Time) -> Int {
  @prices.wake_microjoules + Int(lifetime) * @prices.bank_microwatts
}

// Returns the microjoules that a record is expected to add by going in a bank that's on.
fn Part.sharing_cost(self, due_in: Int, lifetime: Int) -> Int {
  // An overdue bank holds a record that was mispredicted. Expect it to linger for as long again.
  remaining = due_in.abs()
  if lifetime >= remaining {
    (lifetime - remaining) * @prices.bank_microwatts
  } else {
    (remaining - lifetime) * @prices.bank_microwatts / slack_discount
  }
}
