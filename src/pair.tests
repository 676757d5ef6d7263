import ./blocks { RecordSize }
import ./record { Kind, Payload, Record, class_of }

fn new_pair(bank_count: BankCount) -> Pair {
  Pair.new(bank_count, Prices { bank_microwatts: 25, wake_microjoules: 500 }, Predictor.new())
}

fn entry(kind: Kind, size: RecordSize, expires_at: Time) -> Entry {
  payload = Payload(u16.wrap(expires_at), size)
  Entry { record: Record { written_at: 0, payload, class: class_of(kind, :resting) }, expires_at }
}

test "records expire in order of time, and the last one powers the bank down" {
  var pair = new_pair(1)
  (later, sooner) = (entry(:fix, 24, 30), entry(:fix, 24, 10))
  expect pair.write(later).planned and pair.planned.banks_on == 1
  expect pair.write(sooner).planned and pair.planned.banks_on == 1

  expect pair.next_expiry() == 10
  pair.expire()
  expect pair.live_records() == [Live { entry: later, first_fit: 0, planned: 0 }]
  expect pair.first_fit.banks_on == 1 and pair.planned.banks_on == 1

  expect pair.next_expiry() == 30
  pair.expire()
  expect pair.first_fit.banks_on == 0 and pair.planned.banks_on == 0
  expect pair.live_records().is_empty()
}

test "a record that just one collar had room for still expires on time" {
  // The planner keeps these two apart, so it has no empty bank, and first fit has no half of one.
  var pair = new_pair(2)
  _ = pair.write(entry(:summary, 1024, 50))
  _ = pair.write(entry(:burst, 1024, 40))
  whole = pair.write(entry(:burst, 2048, 30))
  expect whole.first_fit and not whole.planned
  half = pair.write(entry(:burst, 1024, 20))
  expect not half.first_fit and half.planned

  for (time, first_fit_records, planned_records) in [
    (20, 3, 2),
    (30, 2, 2),
    (40, 1, 1),
    (50, 0, 0),
  ] {
    expect pair.next_expiry() == time
    pair.expire()
    expect pair.first_fit.record_count() == first_fit_records
    expect pair.planned.record_count() == planned_records
  }
}
