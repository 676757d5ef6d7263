import sim
import ./battery { Battery }
import ./history { Animal }
import ./record { hour }

const prices = Prices { bank_microwatts: 25, wake_microjoules: 500 }

fn first_checkpoint(animal: Animal, seed: Int) -> Checkpoint {
  Checkpoint { history: History.new(animal, seed), predictor: Predictor.new() }
}

test "a leg's tally is what paying by steps comes to" (animal: Animal, seed: Int) {
  course = Course { bank_count: sim.one_of([1, 4, 16, 64]), prices, span: 12 * hour }
  var at = first_checkpoint(animal, seed)
  var by_steps = Collars.new(Battery.new(100_000, prices)), at_once = copy by_steps
  for _ in 0..2 {
    leg = course.run(at)
    end = course.run_paying(at, edit by_steps)
    expect end.predictor == leg.end.predictor and end.history.time() == leg.end.history.time()
    expect at_once.pay_for_leg(leg.end.history.time(), leg.first_fit, leg.planned)
    expect at_once == by_steps and course.span_of(leg.end) > course.span_of(at)
    at = leg.end
  }
}

test "neither collar pays for a leg that just one can afford" {
  course = Course { bank_count: 64, prices, span: 72 * hour }
  leg = course.run(first_checkpoint(:wolf, 1))
  end = leg.end.history.time()
  size = Int(prices.of(leg.planned.usage(end, true))).ceil_div(12_960_000)
  var collars = Collars.new(Battery.new(size, prices))
  expect prices.of(leg.first_fit.usage(end, false)) > collars.first_fit.battery.left
  expect not collars.pay_for_leg(end, leg.first_fit, leg.planned)
  expect not collars.pay_for_leg(end, leg.planned, leg.first_fit)
  expect collars == Collars.new(Battery.new(size, prices))
}
