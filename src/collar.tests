import ./bank { RecordSize }
import ./battery { Prices, Usage }
import ./record { Payload }

fn small_collar(bank_count: BankCount) -> Collar {
  Collar.new(bank_count, Battery.new(1, Prices { bank_microwatts: 25, wake_microjoules: 1000 }))
}

fn burst(written_at: Seconds, expires_at: Seconds, size: RecordSize) -> Entry {
  payload = Payload { start: u16.wrap(written_at + size), size }
  Entry { record: Record { written_at, kind: :burst, activity: :roaming, payload }, expires_at }
}

test "one lingering record keeps a whole bank powered" {
  var collar = small_collar(4)
  collar.log(burst(0, 10, 2048))  // This fills bank 0 for 10 seconds.
  collar.log(burst(5, 1005, 1))   // This keeps bank 1 on for 1,000.
  collar.log(burst(2000, 2001, 33))
  expect collar.battery.usage
    == Usage { seconds: 2000, bank_seconds: 1010, wakes: 3, blocks_written: 67 }
  expect collar.stored == 3 and collar.most_banks_on == 2
}

test "a full memory drops the new record, and has room again the second that one expires" {
  var collar = small_collar(1)
  collar.log(burst(0, 10, 2048))
  collar.log(burst(9, 20, 1))
  expect collar.stored == 1 and collar.dropped == 1
  collar.log(burst(10, 20, 1))
  expect collar.stored == 2 and collar.dropped == 1
}

test "a collar stops when its battery is empty" {
  var collar = small_collar(1)
  collar.log(burst(0, 100_000, 32))
  collar.log(burst(200_000, 200_001, 32))
  collar.log(burst(300_000, 300_001, 32))
  expect not collar.is_running and collar.stored == 1
  expect collar.battery.usage.seconds == (12_960_000 - 1001) / 375
}
