// Runs one history through two collars that differ only in their allocators.
import ./battery { Battery, MilliampHours, Prices }
import ./collar { Collars }
import ./history { Animal, History }
import ./leg { Checkpoint, Course }
import ./memory { BankCount }
import ./predictor { Predictor }
import ./record { day }

const leg_span = 4 * day

pub data Setup {
  animal: Animal,
  seed: Int,
  bank_count: BankCount,
  battery_size: MilliampHours,
  prices: Prices,
}

// Carries on until both batteries are empty, so neither lifetime is an extrapolation.
pub fn run(setup: Setup) -> Collars {
  tested claim result.first_fit.battery.prices == setup.prices
  tested claim result.planned.battery.prices == setup.prices
  tested claim result.first_fit.battery.capacity == result.planned.battery.capacity

  var collars = Collars.new(Battery.new(setup.battery_size, setup.prices))
  course = Course { bank_count: setup.bank_count, prices: setup.prices, span: leg_span }
  history = History.new(setup.animal, setup.seed)
  var at = Checkpoint { history, predictor: Predictor.new() }
  while collars.is_running() {
    leg = course.run(at)
    is_paid = collars.pay_for_leg(leg.end.history.time(), leg.first_fit, leg.planned)
    at = if is_paid { leg.end } else { course.run_paying(at, edit collars) }
  }

  collars
}
