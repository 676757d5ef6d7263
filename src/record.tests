test "a payload keeps its size, and differs from any other" (a: u16, b: u16, size: RecordSize) {
  expect Payload(a, size).size() == size
  expect (Payload(a, size) == Payload(b, size)) == (a == b)
}

expect [1, 32, 33, 2048].map(size => Payload(0xffff, size).blocks()) == [1, 1, 2, 64]
