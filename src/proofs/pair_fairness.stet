// Proves that neither allocator goes by anything that it isn't meant to know.
part of pair

// Where a record goes depends on no expiry, whether its own or a live record's.
pub proof fn expiries_are_hidden(a: Pair, b: Pair, ours: Entry, theirs: Entry) {
  require places_like(a, b), ours.record == theirs.record
  require a.now <= ours.record.written_at, a.outlasts(ours.record.written_at)
  require b.now <= ours.record.written_at, b.outlasts(ours.record.written_at)
  claim if after_write(a, ours) returns x and after_write(b, theirs) returns y { places_like(x, y) }
}

spec fn places_like(a: Pair, b: Pair) -> Bool {
  identical(a.first_fit, b.first_fit)
    and identical(a.planned, b.planned)
    and identical(a.planner, b.planner)
    and identical(a.predictor, b.predictor)
}

// What a write does to first fit's memory depends on nothing of the planner's, such as the banks
// that it sets aside.
pub proof fn first_fit_ignores_planner(a: Pair, b: Pair, entry: Entry) {
  require identical(a.first_fit, b.first_fit)
  require a.now <= entry.record.written_at, a.outlasts(entry.record.written_at)
  require b.now <= entry.record.written_at, b.outlasts(entry.record.written_at)
  claim if after_write(a, entry) returns x and after_write(b, entry) returns y {
    identical(x.first_fit, y.first_fit)
  }
}
