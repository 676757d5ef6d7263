// Proves that a pair's predictor learns just what src/lessons.stet says that it should.
part of pair

// Whether each item in the queue has the address and the expiry of the record that's in its place.
spec fn stand_for(items: [Item], waiting: [Entry], written: [Entry]) -> Bool {
  opaque

  items.size == waiting.size and every at in 0..items.size {
    written.get(planned_address(items[at].tag)) == waiting[at]
      and items[at].time == waiting[at].expires_at
  }
}

proof fn stand_after_pop(before: Expiries, after: Expiries, waiting: [Entry], written: [Entry]) {
  require stand_for(before.items(), waiting, written), before.items().size > 0
  require after.items() == before.items()[..before.items().size - 1]
  claim waiting.size > 0 and waiting.last() == written.get(planned_address(before.first_tag()))
  claim stand_for(after.items(), waiting[..waiting.size - 1], written)
}

proof fn stand_after_write(
  queue: Expiries,
  waiting: [Entry],
  before: [Entry],
  after: [Entry],
  address: Address,
) {
  require stand_for(queue.items(), waiting, before), before.size <= after.size
  require every at in 0..before.size { at == address or after[at] == before[at] }
  require every time: Time {
    every tag: u32 {
      if queue.count(time, tag) > 0 { planned_address(tag) != address }
    }
  }

  claim stand_for(queue.items(), waiting, after)

  prove every at in 0..queue.items().size {
    queue.count(queue.items()[at].time, queue.items()[at].tag) > 0
  }
}

proof fn stand_after_push(
  before: [Item],
  after: [Item],
  waiting: [Entry],
  written: [Entry],
  entry: Entry,
  tag: u32,
  place: Int,
) {
  require stand_for(before, waiting, written), written.get(planned_address(tag)) == entry
  require 0 <= place <= before.size
  require after == before[..place] + [Item { time: entry.expires_at, tag }] + before[place..]
  require every at in 0..before.size { (before[at].time > entry.expires_at) == (at < place) }
  claim waiting.size == before.size
  claim every at in 0..waiting.size { (waiting[at].expires_at > entry.expires_at) == (at < place) }
  claim stand_for(after, waiting[..place] + [entry] + waiting[place..], written)
}

// Once a pair has moved on to a time, as it has to before any write, its predictor has learned from
// every stored record that's expired by then, and from no other.
pub proof fn has_learned_by(pair: Pair, time: Time) {
  require pair.now <= time, pair.outlasts(time)
  claim pair.predictor
    == lessons.taught(pair.first_predictor, lessons.due_by(pair.planned_ledger.offers, time))

  items = pair.expiries.items()
  prove every at in 0..items.size { pair.expiries.count(items[at].time, items[at].tag) > 0 }
  lessons.is_up_to_date(
    pair.predictor, pair.first_predictor, pair.planned_ledger.offers, pair.waiting, pair.now, time,
  )
}
