// The allocator that fills banks with records that are likely to expire together.
import ./bank { Bank }
import ./battery { Prices }
import ./memory { BankId, Memory, max_banks }
import ./predictor { Predictor }
import ./record { Record, Seconds }

// A record in a bank that outlasts it costs no power, but takes room that a longer-lived one may
// need. So this many seconds of such slack count as one second of power. Lower values keep too many
// half-empty banks on, and higher ones mix the records as first fit does.
const slack_discount = 16

pub type Planner {
  prices: Prices,
  summary_banks: Size,
  predictor: Predictor,
  // For each bank that's on, the latest predicted expiry among the records put there since it woke.
  due: [Seconds; max_banks] = [0; max_banks],
}

pub fn Planner.new(prices: Prices, summary_banks: Size) -> Planner {
  Planner { prices, summary_banks, predictor: Predictor.new() }
}

// Returns the cheapest bank that has room, or the lowest of several, and expects the record to be
// stored there. Any bank of the record's own part comes before any of the other.
pub fn Planner.place(edit self, memory: Memory, record: Record) -> BankId? {
  claim if result is some(id) { memory.banks[id].has_room(record.payload.size) }
  claim (result is none) == every bank in memory.banks { not bank.has_room(record.payload.size) }

  now = record.written_at
  lifetime = @predictor.lifetime(record)
  var best: BankId? = none, best_rank = (false, 0)
  for id, bank in memory.banks {
    cost = expected_cost(@prices, bank, @due[id] - now, lifetime)
    rank = (@is_in_other_part(memory, record, id), cost)
    if (best is none or rank < best_rank) and bank.has_room(record.payload.size) {
      best = id
      best_rank = rank
    }
  }

  id = try best
  @due[id] = if memory.banks[id].is_on { max(@due[id], now + lifetime) } else { now + lifetime }
  id
}

// An undivided memory has no other part.
pub fn Planner.is_in_other_part(self, memory: Memory, record: Record, id: BankId) -> Bool {
  is_set_aside = id >= memory.banks.size - @summary_banks
  @summary_banks > 0 and is_set_aside != (record.kind == :summary)
}

pub fn Planner.learn(edit self, expired: Record, lifetime: Seconds) {
  @predictor.learn(expired, lifetime)
}

// Returns the microjoules that a record is expected to add by going in this bank.
fn expected_cost(prices: Prices, bank: Bank, due_in: Int, lifetime: Seconds) -> Int {
  if not bank.is_on {
    return prices.wake_microjoules + lifetime * prices.bank_microwatts
  }

  // An overdue bank holds a record that was mispredicted. Expect it to linger for as long again.
  remaining = due_in.abs()
  if lifetime >= remaining {
    (lifetime - remaining) * prices.bank_microwatts
  } else {
    (remaining - lifetime) * prices.bank_microwatts / slack_discount
  }
}
