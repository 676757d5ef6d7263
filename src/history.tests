fn first_entries(animal: Animal, seed: Int, count: Size) -> List<Entry> {
  var history = History.new(animal, seed)
  List.filled_by(count, _ => history.next())
}

test "records come in order of time, and expire after they're written" (animal: Animal, seed: Int) {
  entries = first_entries(animal, seed, 2000)
  expect entries.map(entry => entry.record.written_at).is_sorted()
  expect entries.all(entry => entry.expires_at > entry.record.written_at)
}

test "the seed decides the history" {
  expect first_entries(:wolf, 1, 500) == first_entries(:wolf, 1, 500)
  expect first_entries(:wolf, 1, 500) != first_entries(:wolf, 2, 500)
}

test "summaries wait for a satellite pass, and a bear's can wait for days" {
  summaries = first_entries(:bear, 1, 100_000).filter(entry => entry.record.kind() == :summary)
  expect summaries.all(entry => entry.expires_at % (6 * hour) == 0)
  expect summaries.any(entry => entry.expires_at - entry.record.written_at > 48 * hour)
}

test "most bursts are gone in minutes, but a few linger for hours" {
  bursts = first_entries(:wolf, 1, 20_000).filter(entry => entry.record.kind() == :burst)
  lingering = bursts.count(entry => entry.expires_at - entry.record.written_at > 17 * minute)
  expect 0 < lingering < bursts.size / 100
}
