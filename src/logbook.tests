import ./record { Payload }

fn fix(start: u16, expires_at: Seconds) -> Entry {
  payload = Payload(start, 24)
  Entry {
    record: Record { written_at: 0, payload, class: record.class_of(:fix, :resting) },
    expires_at,
  }
}

test "records expire in order of time, and the last one powers the bank down" {
  var logbook = Logbook.new(1)
  expect logbook.add(fix(1, 30), 0)
  expect not logbook.add(fix(2, 10), 1)

  expect logbook.next_expiry() == 10 and logbook.expire(10).record == fix(2, 10).record
  expect logbook.memory.banks_on == 1
  expect logbook.next_expiry() == 30 and logbook.expire(30).record == fix(1, 30).record
  expect logbook.memory.banks_on == 0 and logbook.next_expiry() is none
}
