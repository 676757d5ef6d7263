// A queue of expiry times, each with a tag that says whose it is. The earliest comes out first, and
// equal times come out in the order that they went in, which is the order that the predictor needs.
//
// The soonest are in a sorted list. An animal has few live records and most are soon gone, so a new
// item seldom has far to move. A log may have thousands, and those that don't fit go in a backlog.
import ./backlog { Backlog }
import ./record { Time }

const longest_list = 512

pub data Item { time: Time, tag: u32 }

pub type Expiries { backlog: Backlog = Backlog.new(), soonest: List<Item> = [] }
  claim is_ordered(@items())
  claim @soonest.is_empty() == @items().is_empty()

// The last item is the first to come out.
pub spec fn Expiries.items(self) -> [Item] { @backlog.items() + @soonest }

pub spec fn is_ordered(items: [Item]) -> Bool {
  every at in 0..items.size {
    every later in 0..at { items[later].time >= items[at].time }
  }
}

// A new item's place is just after those that are later.
pub spec fn place_for(items: [Item], time: Time) -> Int {
  claim 0 <= result <= items.size
  claim if is_ordered(items) {
    every at in 0..items.size { (items[at].time > time) == (at < result) }
  }

  last = items.last() else return 0
  if last.time > time { items.size } else { place_for(items[..items.size - 1], time) }
}

pub spec fn with_item(items: [Item], item: Item) -> [Item] {
  place = place_for(items, item.time)
  items[..place] + [item] + items[place..]
}

// How many of the items have this time and this tag.
pub spec fn Expiries.count(self, time: Time, tag: u32) -> Int {
  opaque

  claim result >= 0

  @items().count_of(Item { time, tag })
}

pub fn Expiries.new() -> Expiries {
  claim result.items().is_empty()

  Expiries {}
}

pub fn Expiries.is_empty(self) -> Bool {
  claim result == @items().is_empty()

  @soonest.is_empty()
}

// Returns the earliest time, or the last that there can be if the queue is empty.
pub fn Expiries.first_time(self) -> Time {
  claim if @items().is_empty() {
    result == u32.max_value()
  } else {
    @count(result, @first_tag()) > 0
  }

  claim every time: Time {
    every tag: u32 {
      if @count(time, tag) > 0 { @items().size > 0 and result <= time }
    }
  }

  @soonest.last()?.time else u32.max_value()
}

pub fn Expiries.first_tag(self) -> u32 { @soonest[@soonest.size - 1].tag }

// Puts an item behind every one that's no later.
pub inline fn Expiries.push(edit self, time: Time, tag: u32) {
  claim @items() == with_item((old self).items(), Item { time, tag })
  claim every some_time: Time {
    every some_tag: u32 {
      @count(some_time, some_tag)
        == (old self).count(some_time, some_tag) + Int(some_time == time and some_tag == tag)
    }
  }

  item = Item { time, tag }
  if @backlog.first() is some(first) and first.time <= time {
    @backlog.push(item)
    return
  }

  insert_in_order(edit @soonest, item)
  if @soonest.size > longest_list { @backlog.push_first(@soonest.remove(0)) }
}

inline fn insert_in_order(edit items: List<Item>, item: Item) {
  proved require is_ordered(items)
  claim items == with_item(old items, item)

  var hole = items.size
  items.push(item)
  while hole > 0 and items[hole - 1].time <= item.time {
    items[hole] = items[hole - 1]
    hole -= 1
  }

  items[hole] = item
}

// Removes the first item.
pub inline fn Expiries.pop(edit self) {
  require not @is_empty()
  claim @items() == (old self).items()[..(old self).items().size - 1]
  claim every time: Time {
    every tag: u32 {
      @count(time, tag)
        == (old self).count(time, tag)
          - Int(time == (old self).first_time() and tag == (old self).first_tag())
    }
  }

  @soonest.truncate(@soonest.size - 1)
  if @soonest.is_empty() and @backlog.pop() is some(item) { @soonest.push(item) }
}
