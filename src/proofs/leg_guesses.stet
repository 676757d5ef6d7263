// Follows two runs of a leg that begin with different predictors, half an hour at a time.
part of leg

proof fn twins_pass(course: Course, a: Checkpoint, b: Checkpoint, guesses: Guesses, n: Int) {
  require identical(a.history, b.history), a.predictor.agrees_with(b.predictor, guesses.classes)
  require guesses.ours == a.predictor, guesses.theirs == b.predictor
  require n >= 0, Course.run.given(course, a).reaches(n), Course.run.given(course, b).reaches(n)
  claim identical(
    Course.run.given(course, a).after(n).history,
    Course.run.given(course, b).after(n).history,
  )
  claim Course.run.given(course, a).after(n).entries == Course.run.given(course, b).after(n).entries
  claim Course.run.given(course, a).after(n).classes == Course.run.given(course, b).after(n).classes
  claim Course.run.given(course, a).after(n).is_over == Course.run.given(course, b).after(n).is_over
  claim Course.run.given(course, a).after(n).pair.now
    <= Course.run.given(course, a).after(n).history.time()
  claim if (Course.run.given(course, a).after(n).classes & ~guesses.classes) == 0 {
    Course.run.given(course, a).after(n).offered == Course.run.given(course, b).after(n).offered
      and are_twins(
        Course.run.given(course, a).after(n).pair,
        Course.run.given(course, b).after(n).pair,
        guesses,
      )
  }

  decreases n

  if n > 0 {
    twins_pass(course, a, b, guesses, n - 1)
    if (Course.run.given(course, a).after(n).classes & ~guesses.classes) == 0 {
      twins_write_all(
        Course.run.given(course, a).after(n - 1).pair,
        Course.run.given(course, b).after(n - 1).pair,
        guesses,
        Course.run.given(course, a).after(n).entries,
      )
    }
  }
}

// Whether a leg was read from this pair, once that had been moved on to the leg's end.
spec fn is_read_from(leg: Leg, pair: Pair, offered: Offered) -> Bool {
  leg.first_fit == pair.first_fit.meter.tally(offered, stored_outside: 0)
    and leg.planned == pair.planned.meter.tally(offered, pair.planner.stored_outside)
    and leg.end.predictor == pair.predictor
}

proof fn ends_after_passes(course: Course, start: Checkpoint, leg: Leg, n: Int) {
  require course.run(start) returns _, identical(course.run(start), leg)
  require n == Course.run.given(course, start).passes()
  require Course.run.given(course, start).after(n).pair.now
    <= Course.run.given(course, start).after(n).history.time()
  claim leg.classes == Course.run.given(course, start).after(n).classes
  claim identical(leg.end.history, Course.run.given(course, start).after(n).history)
  claim leg.end.history.time() <= u32.max_value()
  claim after_advance(
    Course.run.given(course, start).after(n).pair,
    u32(leg.end.history.time()),
  ) returns _
  claim is_read_from(
    leg,
    after_advance(Course.run.given(course, start).after(n).pair, u32(leg.end.history.time())),
    Course.run.given(course, start).after(n).offered,
  )
}

proof fn twins_end(leg: Leg, rerun: Leg, a: Pair, b: Pair, offered: Offered, guesses: Guesses) {
  require is_read_from(leg, a, offered), is_read_from(rerun, b, offered), are_twins(a, b, guesses)
  claim rerun.first_fit == leg.first_fit and rerun.planned == leg.planned
  claim rerun.end.predictor == guesses.theirs.taking(guesses.classes, leg.end.predictor)
}

proof fn twins_run(course: Course, a: Checkpoint, b: Checkpoint) {
  require identical(a.history, b.history)
  claim if course.run(a) returns leg
      and leg.end_from(b) is some(end)
      and course.run(b) returns rerun {
    rerun.first_fit == leg.first_fit and rerun.planned == leg.planned and identical(rerun.end, end)
  }

  if course.run(a) returns leg and leg.end_from(b) is not none and course.run(b) returns rerun {
    guesses = Guesses { ours: a.predictor, theirs: b.predictor, classes: leg.classes }
    n = min(Course.run.given(course, a).passes(), Course.run.given(course, b).passes())
    twins_pass(course, a, b, guesses, n)
    prove Course.run.given(course, a).passes() == Course.run.given(course, b).passes()
    prove Course.run.given(course, a).after(n).classes == leg.classes
    prove (leg.classes & ~leg.classes) == 0
    ours = Course.run.given(course, a).after(n).pair
    theirs = Course.run.given(course, b).after(n).pair
    prove are_twins(ours, theirs, guesses)
    ends_after_passes(course, a, leg, n)
    ends_after_passes(course, b, rerun, n)
    time = u32(leg.end.history.time())
    twins_advance(ours, theirs, guesses, time)
    offered = Course.run.given(course, a).after(n).offered
    twins_end(leg, rerun, after_advance(ours, time), after_advance(theirs, time), offered, guesses)
  }
}
