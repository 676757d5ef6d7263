import sim
import ./battery { Battery }
import ./helpers { first_checkpoint, usual_hardware, usual_prices }
import ./history { Animal }
import ./record { class_count, class_of, has_class, hour }

test "a leg's tally is what paying by steps comes to" (animal: Animal, seed: Int) {
  bank_count = sim.one_of([1, 4, 16, 64])
  summary_banks = sim.one_of([0, Sim.below(bank_count)])
  hardware = Hardware { ..usual_hardware, bank_count, summary_banks, battery_size: 100_000 }
  course = Course { hardware, span: 12 * hour }
  var at = first_checkpoint(animal, seed)
  var by_steps = Collars.new(hardware.full_battery()), at_once = copy by_steps
  for _ in 0..2 {
    leg = course.run(at)
    end = course.run_paying(at, edit by_steps)
    expect end.predictor == leg.end.predictor and end.history.time() == leg.end.history.time()
    expect at_once.pay_for_leg(leg.end.history.time(), leg.first_fit, leg.planned)
    expect at_once == by_steps and course.span_of(leg.end) > course.span_of(at)
    at = leg.end
  }
}

test "neither collar pays for a leg that just one can afford" {
  course = Course { hardware: usual_hardware, span: 72 * hour }
  leg = course.run(first_checkpoint(:wolf, 1))
  end = leg.end.history.time()
  size = Int(usual_prices.of(leg.planned.usage(end, true))).ceil_div(12_960_000)
  var collars = Collars.new(Battery.new(size, usual_prices))
  expect usual_prices.of(leg.first_fit.usage(end, false)) > collars.first_fit.battery.left
  expect not collars.pay_for_leg(end, leg.first_fit, leg.planned)
  expect not collars.pay_for_leg(end, leg.planned, leg.first_fit)
  expect collars == Collars.new(Battery.new(size, usual_prices))
}

test "a jump lands where running would" (animal: Animal, seed: Int) {
  course = Course { hardware: Hardware { ..usual_hardware, bank_count: 16 }, span: 6 * hour }
  start = first_checkpoint(animal, seed)
  span = 1 + Sim.below(8)
  var at = start
  while course.span_of(at) < span { at = course.run(at).end }

  landed = course.jump(start, span)
  expect landed.history.is_same(at.history)
  expect course.run(landed).first_fit == course.run(at).first_fit
}

test "a leg stands for another just if their predictors agree on the classes that it met" {
  course = Course { hardware: usual_hardware, span: 6 * hour }
  start = first_checkpoint(:caribou, 1)
  leg = course.run(start)
  class = u8(each(0..class_count))
  var other = copy start
  other.predictor.learn(class, 1)

  expect has_class(leg.classes, class_of(:fix, :resting))
  expect not has_class(leg.classes, class_of(:summary, :running))
  expect (leg.end_from(other) is none) == has_class(leg.classes, class)
  if leg.end_from(other) is some(end) {
    rerun = course.run(other)
    expect end.predictor == rerun.end.predictor and leg.planned == rerun.planned
  }
}

test "a leg never stands for another point in the history, or another history" {
  course = Course { hardware: usual_hardware, span: 6 * hour }
  start = first_checkpoint(:caribou, 1)
  leg = course.run(start)
  expect leg.end_from(start) is some(end) and end.history.is_same(leg.end.history)
  expect leg.end_from(Checkpoint { ..start, history: leg.end.history }) is none
  expect leg.end_from(first_checkpoint(:caribou, 2)) is none
}
