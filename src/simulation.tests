const wolf = Setup {
  animal: :wolf,
  seed: 1,
  bank_count: 64,
  battery_size: 10,
  prices: Prices { bank_microwatts: 25, wake_microjoules: 500 },
}

test "the planner keeps a wolf's collar running longer" {
  Outcome { first_fit, planned } = run(wolf)
  expect planned.battery.usage.seconds > first_fit.battery.usage.seconds
  expect first_fit.dropped == 0 and planned.dropped == 0
}

test "if banks cost nothing, the planner loses by what it spent on predicting" {
  free = Prices { bank_microwatts: 0, wake_microjoules: 0 }
  Outcome { first_fit, planned } = run(Setup { ..wolf, prices: free })
  expect planned.battery.usage.seconds < first_fit.battery.usage.seconds
  expect planned.battery.usage.predictions == planned.stored
  expect first_fit.battery.usage.predictions == 0
}

test "each collar is offered the history's records, up to the second that it stops" (
  animal: Animal,
  seed: Int,
  bank_count: BankCount,
  prices: Prices,
) {
  outcome = run(Setup { animal, seed, bank_count, battery_size: 1, prices })
  for collar in [outcome.first_fit, outcome.planned] {
    var history = History.new(animal, seed)
    for _ in 0..collar.stored + collar.dropped {
      expect history.next().record.written_at <= collar.battery.usage.seconds
    }

    expect history.next().record.written_at >= collar.battery.usage.seconds
    expect collar.battery.prices == prices and collar.battery.capacity == 12_960_000
  }
}
