// Runs one history through two collars that differ only in their allocators.
import parallel
import ./battery { Battery, MilliampHours, Prices }
import ./collar { Collars }
import ./history { Animal, History }
import ./leg { Checkpoint, Course }
import ./memory { BankCount }
import ./planner { SummaryBanks }
import ./predictor { Predictor }
import ./record { day }
import ./relay { CoreCount, Relay }

const leg_span = 4 * day

pub data Hardware {
  bank_count: BankCount,
  summary_banks: SummaryBanks = 0,
  battery_size: MilliampHours,
  prices: Prices,
} where summary_banks < bank_count

pub data Setup { animal: Animal, seed: Int, hardware: Hardware }

// Carries on until both batteries are empty, so neither lifetime is an extrapolation. The number
// of cores changes only how long it takes.
pub fn run(setup: Setup, cores: CoreCount = 1) -> Collars {
  // Collars claims that the two batteries are alike, but no proof can follow them through the jobs.
  tested claim result.first_fit.battery.prices == setup.hardware.prices

  Hardware { bank_count, summary_banks, battery_size, prices } = setup.hardware
  course = Course { bank_count, summary_banks, prices, span: leg_span }
  history = History.new(setup.animal, setup.seed)
  start = Checkpoint { history, predictor: Predictor.new() }
  collars = Collars.new(Battery.new(battery_size, prices))
  ended = parallel.work_through(
    Relay.new(course, start, collars, cores),
    at_once: cores,
    next: (edit relay) => relay.next_job(),
    run: job => job.perform(course),
    finish: (edit relay, finished) => relay.finish(finished),
  )

  ended.collars
}
