// Runs one history through two collars that differ only in their allocators.
import parallel
import ./collar { Collars }
import ./hardware { Hardware }
import ./history { Animal, History }
import ./leg { Checkpoint, Course }
import ./predictor { Predictor }
import ./record { day }
import ./relay { CoreCount, Relay }

const leg_span = 4 * day

pub data Setup { animal: Animal, seed: Int, hardware: Hardware }

// Carries on until both batteries are empty, so neither lifetime is an extrapolation. The number
// of cores changes only how long it takes.
pub fn run(setup: Setup, cores: CoreCount = 1) -> Collars {
  // Collars claims that the two batteries are alike, but no proof can follow them through the jobs.
  tested claim result.first_fit.battery.prices == setup.hardware.prices

  course = Course { hardware: setup.hardware, span: leg_span }
  history = History.new(setup.animal, setup.seed)
  start = Checkpoint { history, predictor: Predictor.new() }
  collars = Collars.new(setup.hardware.full_battery())
  ended = parallel.work_through(
    Relay.new(course, start, collars, cores),
    at_once: cores,
    next: (edit relay) => relay.next_job(),
    run: job => job.perform(course),
    finish: (edit relay, finished) => relay.finish(finished),
  )

  ended.collars
}
