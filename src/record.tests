expect Payload { start: 0xffff, size: 2048 }.bytes().size == 2048
expect Payload { start: 0, size: 24 }.bytes() != Payload { start: 1, size: 24 }.bytes()
