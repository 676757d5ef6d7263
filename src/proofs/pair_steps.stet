// A claim can't call a method that edits, so each of these calls one of a pair's on a copy. Only
// proofs use them.
part of pair

fn after_write(pair: Pair, entry: Entry) -> Pair {
  proved require pair.now <= entry.record.written_at and pair.outlasts(entry.record.written_at)

  var after = pair
  _ = after.write(entry)
  after
}

fn after_expire_planned(pair: Pair) -> Pair {
  var after = pair
  after.expire_planned()
  after
}

fn after_expire(pair: Pair) -> Pair {
  var after = pair
  after.expire()
  after
}

fn after_strays(pair: Pair, time: Time) -> Pair {
  proved require pair.now <= time

  var after = pair
  after.advance_with_strays(time)
  after
}

pub fn after_advance(pair: Pair, time: Time) -> Pair {
  proved require pair.now <= time

  var after = pair
  after.advance_to(time)
  after
}

fn after_advance_and_write(pair: Pair, entry: Entry) -> Pair {
  var after = pair
  after.advance_and_write(entry)
  after
}

pub fn after_write_all(pair: Pair, entries: [Entry]) -> Pair {
  var after = pair
  _ = after.write_all(entries)
  after
}
