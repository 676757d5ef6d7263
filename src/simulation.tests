import sim
import /test/plain_answers { differences, run_plainly }
import ./battery { Prices }
import ./helpers { usual_hardware }
import ./memory { BankCount }
import ./plain/history as plain_history

const small = Hardware { ..usual_hardware, battery_size: 10 }

const wolf = Setup { animal: :wolf, seed: 1, hardware: small }

test "the planner keeps a wolf's collar running longer" {
  Collars { first_fit, planned } = run(wolf)
  expect planned.battery.usage.seconds > first_fit.battery.usage.seconds
  expect first_fit.dropped == 0 and planned.dropped == 0
}

test "if banks cost nothing, the planner loses by what it spent on predicting" {
  free = Prices { bank_microwatts: 0, wake_microjoules: 0 }
  Collars { first_fit, planned } =
    run(Setup { ..wolf, hardware: Hardware { ..small, prices: free } })
  expect planned.battery.usage.seconds < first_fit.battery.usage.seconds
  expect planned.battery.usage.predictions == planned.stored
  expect first_fit.battery.usage.predictions == 0
}

test "each collar is offered the history's records, up to the second that it stops" (
  animal: Animal,
  seed: Int,
  bank_count: BankCount,
  prices: Prices,
) {
  outcome = run(Setup { animal, seed, hardware: Hardware { bank_count, battery_size: 1, prices } })
  for collar in [outcome.first_fit, outcome.planned] {
    var history = plain_history.History.new(plain_history.Animal.all[Int(animal)], seed)
    for _ in 0..collar.stored + collar.dropped {
      expect history.next().record.written_at <= collar.battery.usage.seconds
    }

    expect history.next().record.written_at >= collar.battery.usage.seconds
    expect collar.battery.prices == prices and collar.battery.capacity == 12_960_000
  }
}

fn expect_plain_answers(setup: Setup) { expect differences(run(setup), run_plainly(setup)) == [] }

test "the comparison with the plain simulator tells two different lives apart" {
  expect differences(run(wolf), run_plainly(Setup { ..wolf, seed: 2 })) != []
}

test "each animal gets the plain simulator's answers, with memory to spare or without" {
  hardware = Hardware { ..small, bank_count: each(5, 16, 64) }
  expect_plain_answers(Setup { ..wolf, animal: each(Animal.all), hardware })
}

test "a battery that lasts several legs gets the plain simulator's answers" {
  hardware = Hardware { ..small, bank_count: 16, battery_size: 40 }
  expect_plain_answers(Setup { ..wolf, animal: each(Animal.all), hardware })
}

test "a divided memory gets the plain simulator's answers, and first fit's don't change" {
  (bank_count, summary_banks) = each((2, 1), (16, 1), (16, 8), (64, 61), (256, 255))
  undivided = Setup { ..wolf, hardware: Hardware { ..small, bank_count } }
  divided = Setup { ..wolf, hardware: Hardware { ..small, bank_count, summary_banks } }
  expect_plain_answers(divided)
  expect run(divided).first_fit == run(undivided).first_fit
}

test "likely setups get the plain simulator's answers" (animal: Animal, seed: Int) {
  bank_count = sim.one_of([1, 2, 3, 7, 8, 9, 17, 65])
  hardware = Hardware {
    bank_count,
    summary_banks: sim.one_of([0, Sim.below(bank_count)]),
    battery_size: 1 + Sim.below(3),
    prices: Prices {
      bank_microwatts: sim.one_of([0, 1, 7, 15, 16, 17, 25, 400]),
      wake_microjoules: sim.one_of([0, 1, 500, 20_000, 1_000_000]),
    },
  }

  expect_plain_answers(Setup { animal, seed, hardware })
}

test "any setup with a small battery gets the plain simulator's answers" (setup: Setup) {
  expect_plain_answers(Setup { ..setup, hardware: Hardware { ..setup.hardware, battery_size: 1 } })
}
