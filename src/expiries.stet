// A queue of expiry times, each with a tag that says whose it is. The earliest comes out first, and
// equal times come out in the order that they went in, which is the order that the predictor needs.
//
// It's just a sorted list. Most records are soon gone, so a new item seldom has far to move.
import ./record { Time }

pub data Item { time: Time, tag: u32 }

// The last item is the first to come out.
pub type Expiries { pub readonly items: List<Item> = [] }
  claim is_ordered(@items)

spec fn is_ordered(items: [Item]) -> Bool {
  every at in 0..items.size {
    every later in 0..at { items[later].time >= items[at].time }
  }
}

// How many of the items have this time and this tag.
pub spec fn Expiries.count(self, time: Time, tag: u32) -> Int {
  opaque

  claim result >= 0

  @items.count_of(Item { time, tag })
}

pub fn Expiries.new() -> Expiries {
  claim result.items.is_empty()

  Expiries {}
}

// Returns the earliest time, or the last that there can be if the queue is empty.
pub fn Expiries.first_time(self) -> Time {
  claim if @items.is_empty() { result == u32.max_value() } else { @count(result, @first_tag()) > 0 }
  claim every time: Time {
    every tag: u32 {
      if @count(time, tag) > 0 { @items.size > 0 and result <= time }
    }
  }

  @items.last()?.time else u32.max_value()
}

pub fn Expiries.first_tag(self) -> u32 { @items[@items.size - 1].tag }

// Returns the new item's place, which is behind every item that's no later.
pub inline fn Expiries.push(edit self, time: Time, tag: u32) -> ignorable Size {
  claim result <= old @items.size
  claim @items == (old @items)[..result] + [Item { time, tag }] + (old @items)[result..]
  claim every at in 0..old @items.size { ((old @items)[at].time > time) == (at < result) }
  claim every some_time: Time {
    every some_tag: u32 {
      @count(some_time, some_tag)
        == (old self).count(some_time, some_tag) + Int(some_time == time and some_tag == tag)
    }
  }

  item = Item { time, tag }
  var hole = @items.size
  @items.push(item)
  while hole > 0 and @items[hole - 1].time <= time {
    @items[hole] = @items[hole - 1]
    hole -= 1
  }

  @items[hole] = item
  hole
}

// Removes the first item.
pub inline fn Expiries.pop(edit self) {
  require @items.size > 0
  claim every time: Time {
    every tag: u32 {
      @count(time, tag)
        == (old self).count(time, tag)
          - Int(time == (old self).first_time() and tag == (old self).first_tag())
    }
  }

  @items.truncate(@items.size - 1)
}
