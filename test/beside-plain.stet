// Runs whole battery lives on both simulators, and holds the fast one to the plain one's answers,
// to the microjoule. Unlike a test, a script has real threads, so the cores also race each other.
import /src/battery { Prices }
import /src/hardware { Hardware }
import /src/history { Animal }
import /src/simulation { Setup }
import ./plain_answers { differences, run_plainly }

// The animal, the seed, the banks, those set aside, the battery, a bank's power and a wake's cost.
const lives: List<(Animal, Int, Int, Int, Int, Int, Int)> = [
  (:wolf, 2, 64, 0, 2600, 25, 20_000),
  (:wolf, -7, 9, 0, 1500, 15, 0),
  (:wolf, 1_000_003, 33, 0, 1000, 0, 1_000_000),
  (:wolf, 11, 256, 0, 5000, 400, 1),
  (:bear, 3, 8, 0, 2000, 16, 500),
  (:bear, 42, 65, 0, 2600, 7, 77),
  (:bear, 5, 1, 0, 1000, 1, 500),
  (:caribou, 4, 3, 0, 2600, 17, 20_000),
  (:caribou, 99, 16, 0, 1500, 0, 0),
  (:caribou, 6, 64, 0, 20_000, 5000, 1_000_000),
  (:wolf, 8, 64, 2, 1000, 25, 500),
  (:bear, 9, 12, 5, 1000, 7, 20_000),
  (:caribou, 10, 67, 66, 1000, 25, 500),
]

fn main() -> u8 {
  var exit_code: u8 = 0
  for life in lives {
    (animal, seed, bank_count, summary_banks, battery_size, bank_microwatts, wake_microjoules) =
      life
    prices = Prices { bank_microwatts, wake_microjoules }
    hardware = Hardware { bank_count, summary_banks, battery_size, prices }
    setup = Setup { animal, seed, hardware }
    slow = run_plainly(setup)
    for cores in [1, 2, 4, 16] {
      for difference in differences(simulation.run(setup, cores), slow) {
        Console.print("On {cores} cores, with {setup}: {difference}")
        exit_code = 1
      }
    }
  }

  exit_code
}
