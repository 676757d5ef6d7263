import ./plain/history as plain

fn first_entries(animal: Animal, seed: Int, count: Size) -> List<Entry> {
  var history = History.new(animal, seed), entries = List<Entry>(), half_hour = List<Entry>()
  while entries.size < count {
    _ = history.write_half_hour(edit half_hour)
    entries.extend(half_hour)
  }

  entries.truncate(count)
  entries
}

test "the records are those that the plain history makes one by one" (animal: Animal, seed: Int) {
  var slow = plain.History.new(plain.Animal.all[Int(animal)], seed)
  for entry in first_entries(animal, seed, 5000) {
    plain.Entry { record, expires_at } = slow.next()
    class = class_of(Kind.all[Int(record.kind)], Activity.all[Int(record.activity)])
    payload = Payload(record.payload.start, record.payload.size)
    expect entry.record == Record { written_at: u32(record.written_at), payload, class }
    expect entry.expires_at == expires_at
  }
}

test "a draw makes an odd burst just if its float is below the chance" {
  float_of_last = F64((odd_burst_draws - 1) >> 11) / F64(1 << 53)
  float_of_next = F64(odd_burst_draws >> 11) / F64(1 << 53)
  expect float_of_last < odd_burst_chance <= float_of_next
}

test "records come in order of time, and expire after they're written" (animal: Animal, seed: Int) {
  entries = first_entries(animal, seed, 2000)
  expect entries.map(entry => entry.record.written_at).is_sorted()
  expect entries.all(entry => entry.expires_at > entry.record.written_at)
}

test "the seed decides the history" {
  expect first_entries(:wolf, 1, 500) == first_entries(:wolf, 1, 500)
  expect first_entries(:wolf, 1, 500) != first_entries(:wolf, 2, 500)
}

test "summaries wait for a satellite pass, and a bear's can wait for days" {
  summaries = first_entries(:bear, 1, 100_000).filter(entry => entry.record.kind() == :summary)
  expect summaries.all(entry => entry.expires_at % (6 * hour) == 0)
  expect summaries.any(entry => entry.expires_at - entry.record.written_at > 48 * hour)
}

test "most bursts are gone in minutes, but a few linger for hours" {
  bursts = first_entries(:wolf, 1, 20_000).filter(entry => entry.record.kind() == :burst)
  lingering = bursts.count(entry => entry.expires_at - entry.record.written_at > 17 * minute)
  expect 0 < lingering < bursts.size / 100
}

test "a half hour ends quietly just if no record so far outlives it" (animal: Animal, seed: Int) {
  var history = History.new(animal, seed), entries = List<Entry>(), last_expiry = 0
  for half_hour in 0..100 {
    expect history.time() == half_hour * 30 * minute
    _ = history.write_half_hour(edit entries)
    for entry in entries { last_expiry = max(last_expiry, entry.expires_at) }

    // The first has no summary, so it can leave nothing behind without an upload.
    expect history.is_quiet(entries) == (half_hour > 0 and last_expiry <= history.time())
  }
}

test "skipping leads to the same records as writing does" (animal: Animal, seed: Int, count: u8) {
  var written = History.new(animal, seed), skipped = copy written, entries = List<Entry>()
  var summaries = List<Entry>(), noted = List<Entry>()
  for _ in 0..count {
    _ = written.write_half_hour(edit entries)
    summaries.append(entries.filter(entry => entry.record.kind() == :summary))
  }

  skipped.skip_to(written.time(), summary => noted.push(summary))
  expect noted == summaries

  var after_skipping = List<Entry>()
  expect written.write_half_hour(edit entries) == skipped.write_half_hour(edit after_skipping)
  expect after_skipping == entries
}

// Only in a huge range is a draw rejected often enough for a test to see it.
test "draw_between draws what the library would" (seed: Int) {
  (low, high) = each((24, 24), (10, 90), (96, 384), (7, (1 << 56) - (1 << 47)))
  var ours = random.new(seed), theirs = random.new(seed)
  for _ in 0..2000 {
    expect draw_between(edit ours, low, high) == theirs.between(low, high)
  }
}
