// The backlog is tested through its queue, in src/expiries.tests.

pub fn unordered(backlog: Backlog) -> List<Item> {
  backlog.heap.unordered().map(ranked => ranked.item)
}
