test "a bank stays on until its last record is released, and then forgets" {
  var bank = Bank.new()
  expect not bank.is_on
  expect bank.store("fix") == 0 and bank.store("summary") == 1

  bank.release(0)
  expect bank.is_on and bank.get(0) is none and bank.get(1) == "summary".bytes

  bank.release(1)
  expect not bank.is_on and bank.cells.all(cell => cell == forgotten)
}

test "a record takes whole blocks, and reuses the lowest gap that it fits" {
  var bank = Bank.new()
  expect bank.store([u8(1); 32]) == 0
  expect bank.store([u8(2); 33]) == 1
  expect bank.store([u8(3); 1]) == 3

  bank.release(1)
  expect bank.store([u8(4); 65]) == 4
  expect bank.store([u8(5); 64]) == 1
}

test "a full bank refuses a record, and keeps what it has" {
  var bank = Bank.new()
  expect bank.store([u8(7); 2048]) == 0
  expect not bank.has_room(1) and bank.store("x") is none
  expect bank.get(0) == [u8(7); 2048][..]
}
