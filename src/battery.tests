fn smallest_battery() -> Battery {
  Battery.new(1, Prices { bank_microwatts: 25, wake_microjoules: 1000 })
}

test "each bank that's on adds to the drain" {
  var battery = smallest_battery()
  expect battery.run_until(10, 0) and battery.left == 12_960_000 - 10 * 350
  expect battery.run_until(30, 2) and battery.left == 12_960_000 - 10 * 350 - 20 * 400
  expect battery.usage == Usage { seconds: 30, bank_seconds: 40 }
  expect battery.spending().base == 10_500 and battery.spending().banks == 1000
}

test "a write pays for its blocks, its wake and its prediction" {
  var battery = smallest_battery()
  expect battery.pay_for(Write { blocks: 3, woke_bank: false, was_predicted: false })
  expect battery.left == 12_960_000 - 3
  expect battery.pay_for(Write { blocks: 2, woke_bank: true, was_predicted: true })
  expect battery.left == 12_960_000 - 3 - 1007
  expect battery.spending()
    == Spending { base: 0, banks: 0, waking: 1000, writing: 5, predicting: 5 }
}

test "a battery runs out partway through a quiet spell" {
  var battery = smallest_battery()
  expect not battery.run_until(1_000_000, 2)
  expect battery.usage.seconds == 32_400 and battery.left == 0
}

test "a battery can pay with the last of its charge, and no more" {
  var battery = smallest_battery()
  expect battery.run_until(37_028, 0) and battery.left == 200
  expect not battery.pay_for(Write { blocks: 1, woke_bank: true, was_predicted: false })
  for _ in 0..4 {
    expect battery.pay_for(Write { blocks: 50, woke_bank: false, was_predicted: false })
  }

  expect battery.left == 0
}

test "paying at once costs the same as paying by steps, and is all or nothing" {
  var at_once = smallest_battery(), by_steps = smallest_battery()
  expect by_steps.run_until(30, 2)
  expect by_steps.pay_for(Write { blocks: 2, woke_bank: true, was_predicted: true })
  expect at_once.pay_for_all(by_steps.usage) and at_once == by_steps

  expect not at_once.pay_for_all(Usage { blocks_written: at_once.left + 1 })
  expect not at_once.pay_for_all(Usage { wakes: 1 << 55 }) and at_once == by_steps
  expect at_once.pay_for_all(Usage { blocks_written: at_once.left }) and at_once.left == 0
}
