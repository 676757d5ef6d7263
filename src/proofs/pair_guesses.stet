// Proves that the estimates for classes that a pair never meets make no difference to it.
part of pair

// The predictors that two pairs began with, and a set that has the class of every record so far.
pub spec data Guesses { ours: Predictor, theirs: Predictor, classes: Classes }

// Whether two pairs differ in nothing but their estimates for the other classes, and each still has
// those that it began with.
pub spec fn are_twins(a: Pair, b: Pair, guesses: Guesses) -> Bool {
  (every entry in a.written { has_class(guesses.classes, entry.record.class) })
    and (every class: Class {
      if has_class(guesses.classes, class) {
        a.predictor.lifetime(class) == b.predictor.lifetime(class)
      } else {
        a.predictor.lifetime(class) == guesses.ours.lifetime(class)
          and b.predictor.lifetime(class) == guesses.theirs.lifetime(class)
      }
    })
    and a.now == b.now
    and identical(a.first_fit, b.first_fit)
    and identical(a.planned, b.planned)
    and identical(a.planner, b.planner)
    and identical(a.expiries, b.expiries)
    and identical(a.written, b.written)
    and identical(a.strays, b.strays)
    and identical(a.first_fit_ledger, b.first_fit_ledger)
    and identical(a.planned_ledger, b.planned_ledger)
}

proof fn twins_write(a: Pair, b: Pair, guesses: Guesses, entry: Entry) {
  require are_twins(a, b, guesses), has_class(guesses.classes, entry.record.class)
  require a.now <= entry.record.written_at, a.outlasts(entry.record.written_at)
  claim if after_write(a, entry) returns x and after_write(b, entry) returns y {
    are_twins(x, y, guesses)
  }
}

proof fn twins_expire_planned(a: Pair, b: Pair, guesses: Guesses) {
  require are_twins(a, b, guesses)
  claim if after_expire_planned(a) returns x and after_expire_planned(b) returns y {
    are_twins(x, y, guesses)
  }
}

proof fn twins_expire(a: Pair, b: Pair, guesses: Guesses) {
  require are_twins(a, b, guesses)
  claim if after_expire(a) returns x and after_expire(b) returns y { are_twins(x, y, guesses) }

  twins_expire_planned(a, b, guesses)
}

proof fn twins_pass_strays(a: Pair, b: Pair, guesses: Guesses, time: Time, n: Int) {
  require are_twins(a, b, guesses), a.now <= time, n >= 0
  require Pair.advance_with_strays.given(a, time).reaches(n)
  require Pair.advance_with_strays.given(b, time).reaches(n)
  claim are_twins(
    Pair.advance_with_strays.given(a, time).after(n).self,
    Pair.advance_with_strays.given(b, time).after(n).self,
    guesses,
  )
  decreases n

  if n > 0 {
    twins_pass_strays(a, b, guesses, time, n - 1)
    twins_expire(
      Pair.advance_with_strays.given(a, time).after(n - 1).self,
      Pair.advance_with_strays.given(b, time).after(n - 1).self,
      guesses,
    )
  }
}

proof fn twins_advance_with_strays(a: Pair, b: Pair, guesses: Guesses, time: Time) {
  require are_twins(a, b, guesses), a.now <= time
  claim if after_strays(a, time) returns x and after_strays(b, time) returns y {
    are_twins(x, y, guesses)
  }

  if after_strays(a, time) returns _ and after_strays(b, time) returns _ {
    ours = Pair.advance_with_strays.given(a, time).passes()
    theirs = Pair.advance_with_strays.given(b, time).passes()
    twins_pass_strays(a, b, guesses, time, min(ours, theirs))
  }
}

proof fn twins_pass_planned(a: Pair, b: Pair, guesses: Guesses, time: Time, n: Int) {
  require are_twins(a, b, guesses), a.now <= time, a.strays.is_empty(), n >= 0
  require Pair.advance_to.given(a, time).reaches(n), Pair.advance_to.given(b, time).reaches(n)
  claim are_twins(
    Pair.advance_to.given(a, time).after(n).self,
    Pair.advance_to.given(b, time).after(n).self,
    guesses,
  )
  decreases n

  if n > 0 {
    twins_pass_planned(a, b, guesses, time, n - 1)
    twins_expire_planned(
      Pair.advance_to.given(a, time).after(n - 1).self,
      Pair.advance_to.given(b, time).after(n - 1).self,
      guesses,
    )
  }
}

pub proof fn twins_advance(a: Pair, b: Pair, guesses: Guesses, time: Time) {
  require are_twins(a, b, guesses), a.now <= time
  claim if after_advance(a, time) returns x and after_advance(b, time) returns y {
    are_twins(x, y, guesses)
  }

  if not a.strays.is_empty() {
    twins_advance_with_strays(a, b, guesses, time)
  } else if after_advance(a, time) returns _ and after_advance(b, time) returns _ {
    ours = Pair.advance_to.given(a, time).passes()
    theirs = Pair.advance_to.given(b, time).passes()
    twins_pass_planned(a, b, guesses, time, min(ours, theirs))
  }
}

proof fn twins_advance_and_write(a: Pair, b: Pair, guesses: Guesses, entry: Entry) {
  require are_twins(a, b, guesses), has_class(guesses.classes, entry.record.class)
  claim if after_advance_and_write(a, entry) returns x
      and after_advance_and_write(b, entry) returns y {
    are_twins(x, y, guesses)
  }

  time = entry.record.written_at
  if a.now <= time and after_advance(a, time) returns x and after_advance(b, time) returns y {
    twins_advance(a, b, guesses, time)
    twins_write(x, y, guesses, entry)
  }
}

proof fn twins_pass_entries(a: Pair, b: Pair, guesses: Guesses, entries: [Entry], n: Int) {
  require are_twins(a, b, guesses)
  require every entry in entries { has_class(guesses.classes, entry.record.class) }
  require 0 <= n <= entries.size
  require Pair.write_all.given(a, entries).reaches(n), Pair.write_all.given(b, entries).reaches(n)
  claim are_twins(
    Pair.write_all.given(a, entries).after(n).self,
    Pair.write_all.given(b, entries).after(n).self,
    guesses,
  )
  decreases n

  if n > 0 {
    twins_pass_entries(a, b, guesses, entries, n - 1)
    twins_advance_and_write(
      Pair.write_all.given(a, entries).after(n - 1).self,
      Pair.write_all.given(b, entries).after(n - 1).self,
      guesses,
      entries[n - 1],
    )
  }
}

pub proof fn twins_write_all(a: Pair, b: Pair, guesses: Guesses, entries: [Entry]) {
  require are_twins(a, b, guesses)
  require every entry in entries { has_class(guesses.classes, entry.record.class) }
  claim if after_write_all(a, entries) returns x and after_write_all(b, entries) returns y {
    are_twins(x, y, guesses)
  }

  if after_write_all(a, entries) returns _ and after_write_all(b, entries) returns _ {
    twins_pass_entries(a, b, guesses, entries, entries.size)
  }
}
