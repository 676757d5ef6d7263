import ./blocks { RecordSize }
import ./battery { Price }
import ./memory { BankCount }
import ./record { Kind, Payload, hour }

// Nothing here expires, so the predictor keeps its first guesses: a minute for a burst, half an
// hour for a fix and six hours for a summary.
type Bench { planner: Planner, memory: Memory }

fn Bench.new(bank_count: BankCount, wake_microjoules: Price) -> Bench {
  planner = Planner.new(Prices { bank_microwatts: 25, wake_microjoules })
  Bench { planner, memory: Memory.new(bank_count) }
}

fn Bench.put(edit self, written_at: Seconds, kind: Kind, size: RecordSize = 32) -> BankId? {
  payload = Payload(0, size)
  address = try @planner.place(@memory, Record { written_at, kind, activity: :roaming, payload })
  _ = @memory.store(address, payload)
  bank_of(address)
}

test "records that should expire together share a bank" {
  var bench = Bench(4, 500)
  expect bench.put(0, :summary) == 0 and bench.put(0, :burst) == 1
  expect bench.put(10, :summary) == 0 and bench.put(10, :burst) == 1
}

test "a bank isn't woken when that costs more than mixing would" {
  var bench = Bench(4, 1_000_000)
  expect bench.put(0, :summary) == 0 and bench.put(0, :burst) == 0
}

test "a bank that's long overdue is used for records that linger" {
  var bench = Bench(4, 500)
  expect bench.put(0, :burst) == 0
  expect bench.put(5 * hour, :burst) == 1
  expect bench.put(5 * hour, :summary) == 0
}

test "a poor match is better than dropping a record" {
  var bench = Bench(2, 500)
  expect bench.put(0, :summary) == 0 and bench.put(0, :burst, 2048) == 1
  expect bench.put(0, :burst, 2016) == 0
  expect bench.put(0, :burst, 1) is none
}
