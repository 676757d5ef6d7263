import sim
import ./hardware { Hardware }
import ./helpers { first_checkpoint, usual_hardware }
import ./history { Animal }
import ./record { hour }

// Legs are as short as they can be, so that a battery of a few weeks has dozens.
fn short_course(bank_count: Int, battery_size: Int, summary_banks: Int = 0) -> Course {
  hardware = Hardware { ..usual_hardware, bank_count, summary_banks, battery_size }
  Course { hardware, span: 6 * hour }
}

data Race { collars: Collars, jumps: Size }

// Has several jobs under way at once, and finishes the one that `pick` chooses among them.
fn race(course: Course, start: Checkpoint, cores: CoreCount, pick: fn(Size) -> Int) -> Race {
  var relay = Relay.new(course, start, Collars.new(course.hardware.full_battery()), cores)
  var under_way = List<Job>(), jumps = 0
  loop {
    while under_way.size < cores and relay.next_job() is some(job) {
      if job.work is :jump(_) { jumps += 1 }
      under_way.push(job)
    }

    if under_way.is_empty() { return Race { collars: relay.collars, jumps } }

    relay.finish(under_way.remove(pick(under_way.size)).perform(course))
  }
}

// Pays for every second and every write in order, with no jumps.
fn alone(course: Course, start: Checkpoint) -> Collars {
  var collars = Collars.new(course.hardware.full_battery()), at = start
  while collars.is_running() { at = course.run_paying(at, edit collars) }
  collars
}

test "four cores that take turns share the work, and get one's answer" {
  set_time_limit(120s)
  course = short_course(16, battery_size: 120)
  start = first_checkpoint(each(Animal.all), 1)
  shared = race(course, start, 4, _ => 0)
  expect shared.jumps >= 3 and shared.collars == alone(course, start)
}

test "cores that share the work count a record outside its part just once" {
  set_time_limit(120s)
  course = short_course(16, battery_size: 120, summary_banks: each(1, 15))
  start = first_checkpoint(:wolf, 1)
  shared = race(course, start, 4, _ => 0)
  expect shared.jumps >= 3 and shared.collars.planned.stored_outside > 0
  expect shared.collars == alone(course, start)
}

test "the answer is the same in whatever order jobs finish" (animal: Animal, seed: Int) {
  set_time_limit(120s)
  bank_count = sim.one_of([2, 16, 64])
  course = short_course(bank_count, 60, summary_banks: sim.one_of([0, 1, bank_count - 1]))
  start = first_checkpoint(animal, seed)

  // Always finishing the newest job leaves the leader far behind.
  is_unfair = Sim.below(3) == 0
  shared = race(course, start, sim.one_of([2, 3, 4, 16]), count => {
    if is_unfair { count - 1 } else { Sim.below(count) }
  })

  expect shared.collars == alone(course, start)
}
