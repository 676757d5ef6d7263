// Asks the plain simulator for its answers, and compares the fast one's with them. Both the tests
// and test/beside-plain.stet use this, and a script can't import a .tests file.
import /src/battery { Prices }
import /src/collar { Collar, Collars }
import /src/hardware { Hardware }
import /src/plain/battery as plain_battery
import /src/plain/collar as plain_collar
import /src/plain/history as plain_history
import /src/plain/simulation as plain
import /src/simulation { Setup }

pub fn run_plainly(setup: Setup) -> plain.Outcome {
  plain.run(plain.Setup {
    animal: plain_history.Animal.all[Int(setup.animal)],
    seed: setup.seed,
    bank_count: setup.hardware.bank_count,
    summary_banks: setup.hardware.summary_banks,
    battery_size: setup.hardware.battery_size,
    prices: plain_prices(setup.hardware.prices),
  })
}

pub fn replay_plainly(entries: [plain_history.Entry], hardware: Hardware) -> plain.Outcome {
  battery = plain_battery.Battery.new(hardware.battery_size, plain_prices(hardware.prices))
  plain.replay(entries, hardware.bank_count, hardware.summary_banks, battery)
}

fn plain_prices(prices: Prices) -> plain_battery.Prices {
  Prices { bank_microwatts, wake_microjoules } = prices
  plain_battery.Prices { bank_microwatts, wake_microjoules }
}

// Returns a sentence for each figure on which the two simulators disagree.
pub fn differences(fast: Collars, slow: plain.Outcome) -> List<Text> {
  collar_differences("First fit", fast.first_fit, slow.first_fit)
    + collar_differences("The planner", fast.planned, slow.planned)
}

fn collar_differences(owner: Str, fast: Collar, slow: plain_collar.Collar) -> List<Text> {
  // The two share no types, so figures are compared as they print.
  figures: List<(Text, Text, Text)> = [
    ("usage", "{fast.battery.usage}", "{slow.battery.usage}"),
    ("charge left", "{fast.battery.left}", "{slow.battery.left}"),
    ("count stored", "{fast.stored}", "{slow.stored}"),
    ("count stored outside", "{fast.stored_outside}", "{slow.stored_outside}"),
    ("count dropped", "{fast.dropped}", "{slow.dropped}"),
    ("peak of banks on", "{fast.most_banks_on}", "{slow.most_banks_on}"),
  ]

  figures.filter_map(((name, found, expected)) => {
    if found == expected { none } else { "{owner}'s {name} is {found}, and should be {expected}." }
  })
}
