import sim
import ./battery { Write }
import ./blocks { RecordSize, bank_bytes, block_bytes }
import ./hardware { SummaryBanks }
import ./helpers { usual_hardware }
import ./history { Animal, History }
import ./memory { BankCount, record_count }
import ./record { Kind, Payload, Record, class_of }

// A live record, and where each collar has it.
pub data Live { entry: Entry, first_fit: Address?, planned: Address? }

pub fn live_records(pair: Pair) -> List<Live> {
  shared = expiries.unordered(pair.expiries).map(item => {
    planned = planned_address(item.tag)
    Live { entry: pair.written[planned], first_fit: first_fit_address(item.tag), planned }
  })

  shared + pair.strays.unordered().map(stray => {
    Live { entry: stray.entry, first_fit: stray.address, planned: none }
  })
}

fn new_pair(bank_count: BankCount, summary_banks: SummaryBanks = 0) -> Pair {
  Pair.new(Hardware { ..usual_hardware, bank_count, summary_banks }, Predictor.new())
}

fn entry(kind: Kind, size: RecordSize, expires_at: Time) -> Entry {
  payload = Payload(u16.wrap(expires_at), size)
  Entry { record: Record { written_at: 0, payload, class: class_of(kind, :resting) }, expires_at }
}

test "records expire in order of time, and the last one powers the bank down" {
  var pair = new_pair(1)
  (later, sooner) = (entry(:fix, 24, 30), entry(:fix, 24, 10))
  expect pair.write(later).planned is not none and pair.planned.banks_on == 1
  expect pair.write(sooner).planned is not none and pair.planned.banks_on == 1

  expect pair.next_expiry() == 10
  pair.expire()
  expect live_records(pair) == [Live { entry: later, first_fit: 0, planned: 0 }]
  expect pair.first_fit.banks_on == 1 and pair.planned.banks_on == 1

  expect pair.next_expiry() == 30
  pair.expire()
  expect pair.first_fit.banks_on == 0 and pair.planned.banks_on == 0
  expect live_records(pair).is_empty()
}

test "a record that just one collar had room for still expires on time" {
  // The planner keeps these two apart, so it has no empty bank, and first fit has no half of one.
  var pair = new_pair(2)
  _ = pair.write(entry(:summary, 1024, 50))
  _ = pair.write(entry(:burst, 1024, 40))
  whole = pair.write(entry(:burst, 2048, 30))
  expect whole.first_fit is not none and whole.planned is none
  half = pair.write(entry(:burst, 1024, 20))
  expect half.first_fit is none and half.planned is not none

  for (time, first_fit_records, planned_records) in [
    (20, 3, 2),
    (30, 2, 2),
    (40, 1, 1),
    (50, 0, 0),
  ] {
    expect pair.next_expiry() == time
    pair.expire()
    expect record_count(pair.first_fit) == first_fit_records
    expect record_count(pair.planned) == planned_records
  }
}

test "a receipt says what a write took, and whether its record left its part" {
  var pair = new_pair(2, summary_banks: 1)
  _ = pair.write(entry(:summary, 2016, 50))
  Stored { first_fit, planned } = pair.write(entry(:summary, 64, 50))
  write = Write { blocks: 2, woke_bank: true, was_predicted: true }
  expect planned == Receipt { write, is_outside: true }
  expect first_fit == Receipt { write: Write { ..write, was_predicted: false }, is_outside: false }

  shared = Write { blocks: 1, woke_bank: false, was_predicted: true }
  expect pair.write(entry(:summary, 32, 50)).planned == Receipt { write: shared, is_outside: false }
}

// The bytes that a memory's words stand for. Each record's are filled with its serial number.
type Chip { bytes: List<Int>, live: List<(Int, Entry, Address)> = [] }

const wiped = -1

fn Chip.new(bank_count: BankCount) -> Chip {
  Chip { bytes: List.filled(bank_count * bank_bytes, wiped) }
}

fn Chip.write(edit self, serial: Int, entry: Entry, address: Address) {
  start = address * block_bytes
  @bytes[start..start + entry.record.payload.size()].fill(serial)
  @live.push((serial, entry, address))
}

// Reads back every byte of the records that expire by this time.
fn Chip.expire(edit self, time: Time) {
  for (serial, entry, address) in @live {
    if entry.expires_at <= time {
      start = address * block_bytes
      expect @bytes[start..start + entry.record.payload.size()].all(byte => byte == serial)
    }
  }

  @live.retain(((_, entry, _)) => entry.expires_at > time)
}

fn Chip.follow_power(edit self, memory: Memory) {
  for bank in 0..memory.bank_count {
    if not memory.is_on(bank) {
      @bytes[bank * bank_bytes..(bank + 1) * bank_bytes].fill(wiped)
    }
  }
}

test "every byte of a record lasts until it expires, in both collars" (animal: Animal, seed: Int) {
  bank_count = sim.one_of([1, 2, 5])
  var pair = new_pair(bank_count, Sim.below(bank_count))
  var first_fit = Chip(bank_count), planned = Chip(bank_count)
  var history = History.new(animal, seed), entries = List<Entry>(), serial = 0
  while serial < 400 {
    _ = history.write_half_hour(edit entries)
    for entry in entries {
      first_fit.expire(entry.record.written_at)
      planned.expire(entry.record.written_at)
      pair.advance_to(entry.record.written_at)
      first_fit.follow_power(pair.first_fit)
      planned.follow_power(pair.planned)

      _ = pair.write(entry)
      serial += 1
      if live_records(pair).first_where(live => live.entry == entry) is some(live) {
        if live.first_fit is some(address) { first_fit.write(serial, entry, address) }
        if live.planned is some(address) { planned.write(serial, entry, address) }
      }

      expect record_count(pair.first_fit) == first_fit.live.size
      expect record_count(pair.planned) == planned.live.size
    }
  }

  first_fit.expire(u32.max_value())
  planned.expire(u32.max_value())
}

// Lifetimes are in tens of seconds and writes are close together, so that many expiries tie.
data Step { wait: Wait, tens: Tens, other_tens: Tens, kind: Kind, size: RecordSize }
type Wait = Int where 0 <= it <= 5
type Tens = Int where 1 <= it <= 8
type Steps = List<Step> where it.size <= 40

// expiries_are_hidden is about one write. This covers the releases and lessons between writes too.
test "nothing so far depends on when the live records will expire" (steps: Steps) {
  end = steps.sum(step => step.wait)
  var ours = new_pair(sim.one_of([1, 3, 9])), theirs = copy ours, now = 0
  for step in steps {
    now += step.wait
    payload = Payload(0, step.size)
    record = Record { written_at: u32(now), payload, class: class_of(step.kind, :resting) }
    expiry = (now / 10 + step.tens) * 10
    other_expiry = if expiry > end { end + step.other_tens * 10 } else { expiry }
    _ = ours.write_all([Entry { record, expires_at: u32(expiry) }])
    _ = theirs.write_all([Entry { record, expires_at: u32(other_expiry) }])

    expect ours.predictor == theirs.predictor and ours.planner == theirs.planner
    expect ours.first_fit == theirs.first_fit and ours.planned == theirs.planned
  }
}

fn fix_at(written_at: Time, expires_at: Time, size: RecordSize = 24) -> Entry {
  record = Record { written_at, payload: Payload(0, size), class: class_of(:fix, :resting) }
  Entry { record, expires_at }
}

test "records that expire together teach oldest first, and before a write of that second" {
  // The estimate follows them from 1,800 to 1,850, and then to 1,750. Newest first ends at 1,850.
  var pair = new_pair(4)
  _ = pair.write_all([fix_at(0, 1850), fix_at(100, 1850), fix_at(1850, 6000)])
  expect pair.predictor.lifetime(class_of(:fix, :resting)) == 1750
}

test "fixes that wait half a day on average for one upload are predicted to last half an hour" {
  var pair = new_pair(64)
  for midnight in 86_400..=30 * 86_400 by 86_400 {
    _ = pair.write_all(
      List.filled_by(288, at => fix_at(u32(midnight - 86_400 + at * 300), u32(midnight)))
    )
    pair.advance_to(u32(midnight))
    expect pair.predictor.lifetime(class_of(:fix, :resting)) / 60 == 30
  }
}

test "a record that the planner dropped teaches it nothing" {
  var pair = new_pair(1)
  _ = pair.write_all([fix_at(0, 1800, 2048), fix_at(1, 2)])
  pair.advance_to(1800)
  expect pair.planned.meter.dropped == 1 and pair.predictor == Predictor.new()
}

test "the predictor has learned from just the stored records, wherever they lay" (steps: Steps) {
  var pair = new_pair(sim.one_of([1, 3, 9])), stored = List<Entry>(), now = 0
  for step in steps {
    now += step.wait
    pair.advance_to(u32(now))

    // The sort is stable, so records that tie stay in the order that they were written.
    var taught = Predictor.new()
    for lesson in stored.sorted_by(entry => entry.expires_at) {
      if lesson.expires_at <= now {
        taught.learn(lesson.record.class, lesson.expires_at - lesson.record.written_at)
      }
    }

    expect pair.predictor == taught

    payload = Payload(0, step.size)
    record = Record { written_at: u32(now), payload, class: class_of(step.kind, :resting) }
    entry = Entry { record, expires_at: u32((now / 10 + step.tens) * 10) }
    if pair.write(entry).planned is not none { stored.push(entry) }
  }
}
