// Runs whole battery lives on both simulators, and holds the fast one to the plain one's answers,
// to the microjoule. Unlike a test, a script has real threads, so the cores also race each other.
import /src/battery { Prices }
import /src/collar { Collar }
import /src/history { Animal }
import /src/plain/battery as plain_battery
import /src/plain/collar as plain_collar
import /src/plain/history as plain_history
import /src/plain/simulation as plain
import /src/simulation { Hardware, Setup }

// The animal, the seed, the banks, those set aside, the battery, a bank's power and a wake's cost.
const lives: List<(Animal, Int, Int, Int, Int, Int, Int)> = [
  (:wolf, 2, 64, 0, 2600, 25, 20_000),
  (:wolf, -7, 9, 0, 1500, 15, 0),
  (:wolf, 1_000_003, 33, 0, 1000, 0, 1_000_000),
  (:wolf, 11, 256, 0, 5000, 400, 1),
  (:bear, 3, 8, 0, 2000, 16, 500),
  (:bear, 42, 65, 0, 2600, 7, 77),
  (:bear, 5, 1, 0, 1000, 1, 500),
  (:caribou, 4, 3, 0, 2600, 17, 20_000),
  (:caribou, 99, 16, 0, 1500, 0, 0),
  (:caribou, 6, 64, 0, 20_000, 5000, 1_000_000),
  (:wolf, 8, 64, 2, 1000, 25, 500),
  (:bear, 9, 12, 5, 1000, 7, 20_000),
  (:caribou, 10, 67, 66, 1000, 25, 500),
]

fn run_plainly(setup: Setup) -> plain.Outcome {
  Prices { bank_microwatts, wake_microjoules } = setup.hardware.prices
  plain.run(plain.Setup {
    animal: plain_history.Animal.all[Int(setup.animal)],
    seed: setup.seed,
    bank_count: setup.hardware.bank_count,
    summary_banks: setup.hardware.summary_banks,
    battery_size: setup.hardware.battery_size,
    prices: plain_battery.Prices { bank_microwatts, wake_microjoules },
  })
}

fn is_same(fast: Collar, slow: plain_collar.Collar) -> Bool {
  "{fast.battery.usage}" == "{slow.battery.usage}"
    and fast.battery.left == slow.battery.left
    and (fast.stored, fast.dropped) == (slow.stored, slow.dropped)
    and fast.stored_outside == slow.stored_outside
    and fast.most_banks_on == slow.most_banks_on
}

fn main() -> u8 {
  var exit_code: u8 = 0
  for life in lives {
    (animal, seed, bank_count, summary_banks, battery_size, bank_microwatts, wake_microjoules) =
      life
    prices = Prices { bank_microwatts, wake_microjoules }
    hardware = Hardware { bank_count, summary_banks, battery_size, prices }
    setup = Setup { animal, seed, hardware }
    slow = run_plainly(setup)
    for cores in [1, 2, 4, 16] {
      fast = simulation.run(setup, cores)
      if not is_same(fast.first_fit, slow.first_fit) or not is_same(fast.planned, slow.planned) {
        Console.print("On {cores} cores, this differs from the plain simulator: {setup}")
        exit_code = 1
      }
    }
  }

  exit_code
}
