// Runs one history through two collars that differ only in their allocators.
import ./battery { Battery, MilliampHours, Prices }
import ./collar { Collar }
import ./history { Animal, History }
import ./memory { BankCount }
import ./planner { Planner }
import ./predictor { Predictor }

pub data Setup {
  animal: Animal,
  seed: Int,
  bank_count: BankCount,
  battery_size: MilliampHours,
  prices: Prices,
}

pub data Outcome { first_fit: Collar, planned: Collar }

// Carries on until both batteries are empty, so neither lifetime is an extrapolation.
pub fn run(setup: Setup) -> Outcome {
  claim result.first_fit.battery.prices == setup.prices
  claim result.planned.battery.prices == setup.prices
  claim result.first_fit.battery.capacity == result.planned.battery.capacity

  battery = Battery.new(setup.battery_size, setup.prices)
  var first_fit = Collar.new(:first_fit, setup.bank_count, battery)
  var planned =
    Collar.new(:planned(Planner.new(setup.prices, Predictor.new())), setup.bank_count, battery)
  var history = History.new(setup.animal, setup.seed)
  while first_fit.is_running or planned.is_running {
    entry = history.next()
    first_fit.log(entry)
    planned.log(entry)
  }

  Outcome { first_fit, planned }
}
