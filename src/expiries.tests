import random

fn is_earlier(a: (Time, u32), b: (Time, u32)) -> Bool { a.0 < b.0 }

test "items come out just as they do from std's Heap, even when many tie" (seed: Int, spread: u8) {
  var rng = random.new(seed), fast = Expiries.new(), plain = Heap<(Time, u32)>()

  // The heap hovers near empty, grows to about 300 items, and drains.
  for push_chance in [0.5, 0.9, 0.0] {
    for _ in 0..400 {
      if rng.chance(push_chance) {
        (time, tag) = (u32(rng.below(Int(spread) + 1)), u32.wrap(rng.next()))
        fast.push(time, tag)
        plain.push((time, tag), is_earlier)
      } else if plain.pop(is_earlier) is some(first) {
        expect (fast.first_time(), fast.first_tag()) == first
        fast.pop()
      }

      expect fast.size == plain.size
    }
  }
}

test "the earliest and latest times aren't taken for padding" {
  var expiries = Expiries.new()
  last = u32.max_value()
  for time in [last, 0, last, 0] { expiries.push(time, last) }
  for time in [0, 0, last, last] {
    expect expiries.first_time() == time
    expiries.pop()
  }

  expect expiries.size == 0
}
