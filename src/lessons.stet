// What the predictor should learn from the planner's records, and in what order. Only proofs use
// this. It knows nothing of where a record lay, or of how the live ones are kept track of.
import ./history { Entry }
import ./ledger { Offer }
import ./predictor { Predictor }

// The stored records in the order that they teach: by expiry, and then as they were written.
spec fn in_order(offers: [Offer]) -> [Entry] {
  last = offers.last() else return []
  earlier = in_order(offers[..offers.size - 1])
  if last.address is none { earlier } else { with_newest(earlier, last.entry) }
}

// The newest record goes after all that expire no later than it does.
spec fn with_newest(lessons: [Entry], newest: Entry) -> [Entry] {
  last = lessons.last() else return [newest]
  if last.expires_at <= newest.expires_at { return lessons + [newest] }

  with_newest(lessons[..lessons.size - 1], newest) + [last]
}

// The lessons that are due by this time, in order.
pub spec fn due_by(offers: [Offer], time: Int) -> [Entry] {
  opaque

  in_order(offers).filter(entry => entry.expires_at <= time)
}

// A predictor that has learned from each of these records in turn.
pub spec fn taught(first: Predictor, lessons: [Entry]) -> Predictor {
  last = lessons.last() else return first
  before = taught(first, lessons[..lessons.size - 1])
  before.after_lesson(last.record.class, last.expires_at - last.record.written_at)
}

proof fn goes_between(lessons: [Entry], newest: Entry, place: Int) {
  require 0 <= place <= lessons.size
  require every at in 0..place { lessons[at].expires_at <= newest.expires_at }
  require every at in place..lessons.size { lessons[at].expires_at > newest.expires_at }
  claim with_newest(lessons, newest) == lessons[..place] + [newest] + lessons[place..]
  decreases lessons.size

  if place < lessons.size { goes_between(lessons[..lessons.size - 1], newest, place) }
}

// Whether a predictor has learned from the first of these records, which are all over by now, and
// has yet to learn from just those that are waiting. The last of those is the next to teach it.
pub spec fn has_learned(
  predictor: Predictor,
  first: Predictor,
  offers: [Offer],
  waiting: [Entry],
  now: Int,
) -> Bool {
  opaque

  all = in_order(offers)
  done = all.size - waiting.size
  done >= 0
    and (every at in 0..done { all[at].expires_at <= now })
    and (every at in 0..waiting.size { waiting[at] == all[all.size - 1 - at] })
    and predictor == taught(first, all[..done])
}

pub proof fn follows_offer(
  predictor: Predictor,
  first: Predictor,
  offers: [Offer],
  waiting: [Entry],
  now: Int,
  offer: Offer,
  place: Int,
) {
  require has_learned(predictor, first, offers, waiting, now), now <= offer.entry.record.written_at
  require offer.address is not none, 0 <= place <= waiting.size
  require every at in 0..place { waiting[at].expires_at > offer.entry.expires_at }
  require every at in place..waiting.size { waiting[at].expires_at <= offer.entry.expires_at }
  claim has_learned(
    predictor,
    first,
    offers + [offer],
    waiting[..place] + [offer.entry] + waiting[place..],
    offer.entry.record.written_at,
  )

  all = in_order(offers)
  goes_between(all, offer.entry, all.size - place)
}

pub proof fn follows_expiry(
  predictor: Predictor,
  first: Predictor,
  offers: [Offer],
  waiting: [Entry],
  now: Int,
  entry: Entry,
) {
  require has_learned(predictor, first, offers, waiting, now)
  require waiting.last() == entry, now <= entry.expires_at
  claim has_learned(
    predictor.after_lesson(entry.record.class, entry.expires_at - entry.record.written_at),
    first,
    offers,
    waiting[..waiting.size - 1],
    entry.expires_at,
  )
}

pub proof fn is_up_to_date(
  predictor: Predictor,
  first: Predictor,
  offers: [Offer],
  waiting: [Entry],
  now: Int,
  time: Int,
) {
  require has_learned(predictor, first, offers, waiting, now), now <= time
  require every at in 0..waiting.size { waiting[at].expires_at > time }
  claim predictor == taught(first, due_by(offers, time))

  all = in_order(offers)
  done = all.size - waiting.size
  keeps_the_first(all, time, done)
}

proof fn keeps_the_first(lessons: [Entry], time: Int, count: Int) {
  require 0 <= count <= lessons.size
  require every at in 0..lessons.size { (lessons[at].expires_at <= time) == (at < count) }
  claim lessons.filter(entry => entry.expires_at <= time) == lessons[..count]
  decreases lessons.size

  if lessons.size > 0 {
    keeps_the_first(lessons[..lessons.size - 1], time, min(count, lessons.size - 1))
  }
}
