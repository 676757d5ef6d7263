// The allocator that fills banks with records that are likely to expire together.
import ./battery { Prices }
import ./memory { Address, BankId, Memory, bank_of, max_banks }
import ./predictor { Predictor }
import ./record { Record, Seconds }

// A record in a bank that outlasts it costs no power, but takes room that a longer-lived one may
// need. So this many seconds of such slack count as one second of power. Lower values keep too many
// half-empty banks on, and higher ones mix the records as first fit does.
const slack_discount = 16

pub type Planner {
  prices: Prices,
  predictor: Predictor,
  // For each bank that's on, the latest predicted expiry among the records put there since it woke.
  due: [Seconds; max_banks] = [0; max_banks],
}

pub fn Planner.new(prices: Prices) -> Planner { Planner { prices, predictor: Predictor.new() } }

// Returns a place in the cheapest bank that has room, or the lowest of several, and expects the
// record to be stored there.
pub fn Planner.place(edit self, memory: Memory, record: Record) -> Address? {
  tested claim if result is some(address) {
    memory.find_room(bank_of(address), record.payload.blocks()) == address
  }

  tested claim (result is none) == memory.is_full(record.payload.blocks())

  now = record.written_at
  lifetime = @predictor.lifetime(record)
  var best: BankId? = none, best_cost = 0
  for id in 0..memory.bank_count {
    cost = expected_cost(@prices, memory.is_on(id), @due[id] - now, lifetime)
    if (best is none or cost < best_cost) and memory.has_room(id, record.payload.blocks()) {
      best = id
      best_cost = cost
    }
  }

  id = try best
  @due[id] = if memory.is_on(id) { max(@due[id], now + lifetime) } else { now + lifetime }
  memory.find_room(id, record.payload.blocks())
}

pub fn Planner.learn(edit self, expired: Record, lifetime: Seconds) {
  @predictor.learn(expired, lifetime)
}

// Returns the microjoules that a record is expected to add by going in this bank.
fn expected_cost(prices: Prices, is_on: Bool, due_in: Int, lifetime: Seconds) -> Int {
  if not is_on {
    return prices.wake_microjoules + lifetime * prices.bank_microwatts
  }

  // An overdue bank holds a record that was mispredicted. Expect it to linger for as long again.
  remaining = due_in.abs()
  if lifetime >= remaining {
    (lifetime - remaining) * prices.bank_microwatts
  } else {
    (remaining - lifetime) * prices.bank_microwatts / slack_discount
  }
}
