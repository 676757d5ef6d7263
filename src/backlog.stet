// The far end of a long queue of expiries. It's a heap, so a step is quick whatever order the times
// come in, and each item has a rank to settle ties.
import ./expiries { Item }

data Ranked { item: Item, rank: Int }

fn goes_first(a: Ranked, b: Ranked) -> Bool {
  a.item.time < b.item.time or (a.item.time == b.item.time and a.rank < b.rank)
}

pub type Backlog {
  heap: Heap<Ranked> = Heap(),
  arrivals: Size = 0,
  // What the heap holds. The last is the first to come out.
  sorted: ProofOnly<List<Ranked>> = proof_only([]),
}
  claim is_heap(@heap.items(), goes_first) and is_permutation(@heap.items(), @sorted)
  claim every at in 0..@sorted.size {
    every later in 0..at { goes_first(@sorted[at], @sorted[later]) }
  }

  claim every ranked in @sorted { -@arrivals <= ranked.rank <= @arrivals }

pub spec fn Backlog.items(self) -> [Item] { @sorted.map(ranked => ranked.item) }

pub fn Backlog.new() -> Backlog {
  claim result.items().is_empty()

  Backlog {}
}

pub fn Backlog.first(self) -> Item? {
  claim result == @items().last()

  @heap.peek()?.item
}

// Puts an item behind every one that's no later.
pub fn Backlog.push(edit self, item: Item) {
  claim @items() == expiries.with_item((old self).items(), item)

  spec place = expiries.place_for(@items(), item.time)
  @arrivals += 1
  ranked = Ranked { item, rank: @arrivals }
  @heap.push(ranked, goes_first)
  @sorted = proof_only(@sorted[..place] + [ranked] + @sorted[place..])
}

// Puts an item ahead of all the others.
pub fn Backlog.push_first(edit self, item: Item) {
  proved require every other in @items() { item.time <= other.time }
  claim @items() == (old self).items() + [item]

  @arrivals += 1
  ranked = Ranked { item, rank: -@arrivals }
  @heap.push(ranked, goes_first)
  @sorted = proof_only(@sorted + [ranked])
}

pub fn Backlog.pop(edit self) -> Item? {
  claim result == (old self).items().last()
  claim (old self).items() == @items() + if result is some(item) { [item] } else { [] }

  first = try @heap.pop(goes_first)
  @sorted = proof_only(@sorted[..@sorted.size - 1])
  first.item
}
