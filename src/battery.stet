// The energy rules. They know nothing of allocators, so they can't favor one. Energy is in whole
// microjoules and time in whole seconds, so nothing is lost to rounding.
import ./blocks
import ./memory { max_banks }
import ./record { Seconds }

const base_microwatts = 350       // GPS, radio and processor, averaged over time
const block_microjoules = 1       // to write one block, and read it back
const prediction_microjoules = 5  // to predict a lifetime, place by it and learn from it

const microjoules_per_mah = 12_960_000  // at 3.6 V

// These limits are far beyond any real collar, and keep every total inside an Int.
pub type MilliampHours = Int where 1 <= it <= 100_000
pub type Price = Int where 0 <= it <= 1_000_000_000

pub data Prices { bank_microwatts: Price, wake_microjoules: Price }

// Everything that a battery has paid for.
pub data Usage {
  seconds: Seconds = 0,
  bank_seconds: Size = 0,
  wakes: Size = 0,
  blocks_written: Size = 0,
  predictions: Size = 0,
}

pub data Write { blocks: blocks.Count, woke_bank: Bool, was_predicted: Bool }

pub type Battery {
  pub readonly prices: Prices,
  pub readonly capacity: Size,
  pub readonly left: Size,
  pub readonly usage: Usage,
}
  // Whatever has left the battery is on the bill, at the listed prices.
  claim @capacity - @left == bill(@prices, @usage)
  claim every method { @prices == old @prices and @capacity == old @capacity }

spec fn bill(prices: Prices, usage: Usage) -> Int {
  usage.seconds * base_microwatts
    + usage.bank_seconds * prices.bank_microwatts
    + usage.wakes * prices.wake_microjoules
    + usage.blocks_written * block_microjoules
    + usage.predictions * prediction_microjoules
}

pub fn Battery.new(size: MilliampHours, prices: Prices) -> Battery {
  capacity = size * microjoules_per_mah
  Battery { prices, capacity, left: capacity, usage: Usage {} }
}

pub spec fn Battery.is_like(self, other: Battery) -> Bool {
  @prices == other.prices and @capacity == other.capacity
}

// How long it would last with no bank on and nothing written.
pub fn Battery.longest_life(self) -> Seconds { @capacity / base_microwatts }

// Where the energy went, in microjoules.
pub data Spending { base: Size, banks: Size, waking: Size, writing: Size, predicting: Size }

pub fn Battery.spending(self) -> Spending {
  claim result.base + result.banks + result.waking + result.writing + result.predicting
    == @capacity - @left

  Spending {
    base: @usage.seconds * base_microwatts,
    banks: @usage.bank_seconds * @prices.bank_microwatts,
    waking: @usage.wakes * @prices.wake_microjoules,
    writing: @usage.blocks_written * block_microjoules,
    predicting: @usage.predictions * prediction_microjoules,
  }
}

// Keeps the collar running up to a time. Returns false if the battery runs out first, and then
// usage.seconds is how long it lasted.
pub fn Battery.run_until(edit self, time: Seconds, banks_on: Size) -> Bool {
  require time >= @usage.seconds, banks_on <= max_banks
  claim result == (@usage.seconds == time)
  claim old @usage.seconds <= @usage.seconds <= time
  claim @usage == Usage {
    ..old @usage,
    seconds: @usage.seconds,
    bank_seconds: old @usage.bank_seconds + banks_on * (@usage.seconds - old @usage.seconds),
  }

  // It gives up only when it can't pay for one more second.
  claim result or @left < base_microwatts + banks_on * @prices.bank_microwatts

  microwatts = base_microwatts + banks_on * @prices.bank_microwatts
  seconds = min(time - @usage.seconds, @left / microwatts)
  @left -= seconds * microwatts
  @usage.seconds += seconds
  @usage.bank_seconds += seconds * banks_on
  @usage.seconds == time
}

// Returns false, and charges nothing, if the battery has too little left.
pub fn Battery.pay_for(edit self, write: Write) -> Bool {
  claim result
    == (old @left
      >= write.blocks * block_microjoules
        + (if write.woke_bank { @prices.wake_microjoules } else { 0 })
        + (if write.was_predicted { prediction_microjoules } else { 0 }))

  claim if result {
    @usage == Usage {
      ..old @usage,
      wakes: old @usage.wakes + Int(write.woke_bank),
      blocks_written: old @usage.blocks_written + write.blocks,
      predictions: old @usage.predictions + Int(write.was_predicted),
    }
  } else {
    self == old self
  }

  cost = write.blocks * block_microjoules
    + Int(write.woke_bank) * @prices.wake_microjoules
    + Int(write.was_predicted) * prediction_microjoules
  if cost > @left { return false }

  @left -= cost
  @usage.wakes += Int(write.woke_bank)
  @usage.blocks_written += write.blocks
  @usage.predictions += Int(write.was_predicted)
  true
}

// Returns the price of some usage, which may be far more than any battery holds.
pub fn Prices.of(self, usage: Usage) -> i128 {
  claim result == bill(self, usage)

  i128(usage.seconds) * base_microwatts
    + i128(usage.bank_seconds) * @bank_microwatts
    + i128(usage.wakes) * @wake_microjoules
    + i128(usage.blocks_written) * block_microjoules
    + i128(usage.predictions) * prediction_microjoules
}

// Pays for many seconds and writes at once. Returns false, and charges nothing, if the battery has
// too little left for all of them.
pub fn Battery.pay_for_all(edit self, more: Usage) -> Bool {
  claim result == (old @left >= bill(@prices, more))
  claim if result {
    @usage == Usage {
      seconds: old @usage.seconds + more.seconds,
      bank_seconds: old @usage.bank_seconds + more.bank_seconds,
      wakes: old @usage.wakes + more.wakes,
      blocks_written: old @usage.blocks_written + more.blocks_written,
      predictions: old @usage.predictions + more.predictions,
    }
  } else {
    self == old self
  }

  cost = @prices.of(more)
  if cost > @left { return false }

  @left -= Int(cost)
  @usage.seconds += more.seconds
  @usage.bank_seconds += more.bank_seconds
  @usage.wakes += more.wakes
  @usage.blocks_written += more.blocks_written
  @usage.predictions += more.predictions
  true
}
