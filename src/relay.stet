// Shares one simulation among several cores, with the same answer as one would give.
//
// The first runner, the leader, goes through the legs in order and pays for them. Others jump far
// ahead with a guess at the predictor, and leave the legs that they run. A runner that comes to
// such a leg keeps it if the guess made no difference, and otherwise runs it again. So a bad guess,
// or a bad forecast of the batteries' lives, only costs time.
import ./collar { Collars }
import ./leg { Checkpoint, Course, Leg }

// A jump isn't worth it until this many legs have been run, or into a gap of fewer spans than this.
const fewest_legs = 8

// A jump covers about this many spans in the time that it takes to run one.
const jump_speed = 12

pub type CoreCount = Int where it >= 1

pub type Relay {
  course: Course,
  cores: CoreCount,
  pub readonly collars: Collars,
  // In order of time. Each begins at or after the span of the one before it.
  runners: List<Runner>,
  // The latest run of the leg that starts in each span, until the leader has paid for it.
  legs: List<Box<Leg>?> = [],
  sample: Sample = Sample {},
}

// `origin` is the span that it began in, and tells it from the others.
data Runner { origin: Size, span: Size, at: Checkpoint, state: State }
type State = idle | running | jumping

// The legs that have been run so far, and what they cost each collar in microjoules.
data Sample { legs: Size = 0, seconds: F64 = 0.0, first_fit: F64 = 0.0, planned: F64 = 0.0 }

pub type Job { origin: Size, start: Checkpoint, work: Work }
type Work = run | run_paying(Collars) | jump(Size)

pub type Finished { origin: Size, outcome: Outcome }
type Outcome = ran(Leg) | paid(Checkpoint, Collars) | landed(Checkpoint)

pub fn Relay.new(course: Course, start: Checkpoint, collars: Collars, cores: CoreCount) -> Relay {
  Relay {
    course,
    cores,
    collars,
    runners: [Runner { origin: 0, span: 0, at: start, state: :idle }],
  }
}

// Returns a job for a core that has none. While a collar is running, there's always one to be had,
// or one under way.
pub fn Relay.next_job(edit self) -> Job? {
  if not @collars.is_running() { return none }

  horizon = @horizon()
  var index = 0
  while index < @runners.size {
    if @runners[index].state == :idle and @advance(index, horizon) is some(work) {
      edit runner = @runners[index]
      runner.state = :running
      return Job { origin: runner.origin, start: runner.at, work }
    }

    index += 1
  }

  @add_runner(horizon)
}

pub fn Job.perform(self, course: Course) -> Finished {
  outcome: Outcome = match @work {
    :run => :ran(course.run(@start))
    :jump(span) => :landed(course.jump(@start, span))
    :run_paying(before) => {
      var collars = before
      end = course.run_paying(@start, edit collars)
      :paid(end, collars)
    }
  }

  Finished { origin: @origin, outcome }
}

pub fn Relay.finish(edit self, finished: Finished) {
  index = @runners.find_where(runner => runner.origin == finished.origin)
    else panic("a runner stays while it has a job")
  @runners[index].state = :idle
  match finished.outcome {
    :ran(leg) => @keep(@runners[index].at, leg)
    :landed(end) => @move(index, end)
    :paid(end, collars) => {
      @collars = collars
      @move(index, end)
    }
  }
}

fn Relay.move(edit self, index: Size, to: Checkpoint) {
  @runners[index].at = to
  @runners[index].span = @course.span_of(to)
}

fn Relay.keep(edit self, start: Checkpoint, leg: Leg) {
  span = @course.span_of(start)
  if span >= @legs.size { @legs.grow_to(span + 1, none) }
  if @legs[span] is none {
    seconds = leg.end.history.time() - start.history.time()
    @sample.legs += 1
    @sample.seconds += F64(seconds)
    @sample.first_fit += F64(@course.hardware.prices.of(leg.first_fit.usage(seconds, false)))
    @sample.planned += F64(@course.hardware.prices.of(leg.planned.usage(seconds, true)))
  }

  @legs[span] = Box.of(leg)
}

// Forecasts the span in which the second battery will run out.
fn Relay.horizon(self) -> Size {
  battery = @collars.planned.battery
  seconds = if @sample.legs == 0 {
    F64(battery.longest_life())
  } else {
    F64(battery.capacity) * @sample.seconds / min(@sample.first_fit, @sample.planned)
  }

  (seconds.to_int() else panic("every second costs something")) / @course.span
}

// Moves an idle runner past the legs that stand, and returns what it has to do next, if anything.
fn Relay.advance(edit self, index: Size, horizon: Size) -> Work? {
  is_leader = index == 0
  loop {
    Runner { span, at, .. } = @runners[index]

    // Having come from further back, it has a better guess than a runner that it catches.
    while @runners.get(index + 1) is some(ahead) and ahead.span <= span {
      if ahead.state != :idle { return none }

      _ = @runners.remove(index + 1)
    }

    if span < @legs.size and @legs[span] is some(leg) and leg.end_from(at) is some(end) {
      if is_leader and not leg.charge(edit @collars) { return :run_paying(@collars) }

      if is_leader { @legs[span] = none }

      @move(index, end)
    } else if span < horizon {
      return :run
    } else {
      return if is_leader { :run_paying(@collars) } else { none }
    }
  }
}

// The number of spans that a runner has yet to run, before it reaches another's legs or the
// horizon.
fn Relay.gap(self, index: Size, horizon: Size) -> Int {
  min(@runners.get(index + 1)?.origin else horizon, horizon) - @runners[index].span
}

// Starts a runner in the longest gap, leaving out those whose runners have yet to land.
fn Relay.add_runner(edit self, horizon: Size) -> Job? {
  gaps = List.filled_by(@runners.size, index => max(@gap(index, horizon), 0))
  open_gaps = List.filled_by(gaps.size, index => {
    if @runners[index].state == :jumping { 0 } else { gaps[index] }
  })

  behind = try open_gaps.find_max_by(gap => gap)
  gap = open_gaps[behind]
  if @sample.legs < fewest_legs or gap < fewest_legs { return none }

  // The runner behind keeps a fair share, and what it will run while the new one is jumping.
  var kept = min(gaps.sum() / @cores, gap / 2)
  kept += kept / jump_speed + 1

  // If a longer gap is about to open, it keeps only enough to be free for that one.
  for index, runner in @runners {
    if gaps[index] > gap {
      wait = (runner.origin - @course.span_of(runner.at)) / jump_speed
      if not fewest_legs <= wait <= gap / 2 { return none }

      kept = min(kept, wait)
    }
  }

  Runner { span, at, .. } = @runners[behind]
  origin = span + kept
  @runners.insert(behind + 1, Runner { origin, span: origin, at, state: :jumping })
  Job { origin, start: at, work: :jump(origin) }
}
