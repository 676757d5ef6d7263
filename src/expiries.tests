import random

pub fn unordered(queue: Expiries) -> List<Item> { backlog.unordered(queue.backlog) + queue.soonest }

test "items come out earliest first, and in order of arrival if they tie" (seed: Int, spread: u8) {
  var rng = random.new(seed), queue = Expiries.new(), arrivals = List<Item>()

  // The queue hovers near empty, grows to about 300 items, and drains.
  for push_chance in [0.5, 0.9, 0.0] {
    for _ in 0..400 {
      if rng.chance(push_chance) {
        (time, tag) = (u32(rng.below(Int(spread) + 1)), u32.wrap(rng.next()))
        queue.push(time, tag)
        arrivals.push(Item { time, tag })
      } else if arrivals.map(item => item.time).min() is some(time) {
        oldest = arrivals.find_where(item => item.time == time) else panic("one has that time")
        expect Item { time: queue.first_time(), tag: queue.first_tag() } == arrivals.remove(oldest)
        queue.pop()
      }

      expect unordered(queue).size == arrivals.size
    }
  }
}

test "the earliest and latest times are kept like any other" {
  var expiries = Expiries.new()
  last = u32.max_value()
  for time in [last, 0, last, 0] { expiries.push(time, last) }
  for time in [0, 0, last, last] {
    expect expiries.first_time() == time
    expiries.pop()
  }

  expect expiries.is_empty()
}

test "a queue that outgrows its list keeps the same order" (seed: Int, spread: u8, drift: i8) {
  var rng = random.new(seed), queue = Expiries.new(), waiting = List<Item>(), serial = 0

  // It outgrows the list, is popped into the backlog, outgrows the list again and drains.
  for (pushes, pops) in [
    (longest_list + 200, longest_list + 100),
    (longest_list + 50, longest_list + 150),
  ] {
    for _ in 0..pushes {
      time = u32(1000 + serial * drift / 200 + rng.below(Int(spread) + 1))
      queue.push(time, u32(serial))
      waiting.push(Item { time, tag: u32(serial) })
      serial += 1
    }

    waiting.sort_by(item => item.time)  // The sort is stable.
    for item in waiting[..pops] {
      expect Item { time: queue.first_time(), tag: queue.first_tag() } == item
      queue.pop()
    }

    waiting.remove_range(0, pops)
  }

  expect queue.is_empty()
}
