// Runs one history through two collars that differ only in their allocators.
import ./battery { Battery, MilliampHours, Prices }
import ./collar { Collars }
import ./history { Animal, Entry, History }
import ./memory { BankCount }
import ./pair { Pair }
import ./predictor { Predictor }

pub data Setup {
  animal: Animal,
  seed: Int,
  bank_count: BankCount,
  battery_size: MilliampHours,
  prices: Prices,
}

// Carries on until both batteries are empty, so neither lifetime is an extrapolation.
pub fn run(setup: Setup) -> Collars {
  tested claim result.first_fit.battery.prices == setup.prices
  tested claim result.planned.battery.prices == setup.prices
  tested claim result.first_fit.battery.capacity == result.planned.battery.capacity

  var collars = Collars.new(Battery.new(setup.battery_size, setup.prices))
  var pair = Pair.new(setup.bank_count, setup.prices, Predictor.new())
  var history = History.new(setup.animal, setup.seed)
  var entries = List<Entry>()
  while collars.is_running() {
    history.write_half_hour(edit entries)
    for entry in entries { collars.log(edit pair, entry) }
  }

  collars
}
