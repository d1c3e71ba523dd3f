test "a value can be taken only once" {
  var memory = Memory.new(1, [7])
  expect memory.consume(0, 1) == :took(7)
  expect memory.consume(0, 2) == :waits
}

test "consumers are served in arrival order, and a newcomer goes to the back" {
  var memory = Memory.new(1, [])
  for slot in [9, 127, 0] { expect memory.consume(0, slot) == :waits }
  expect memory.produce(0, 1, 50) == :served(9)
  expect memory.consume(0, 9) == :waits
  for slot in [127, 0, 9] { expect memory.produce(0, 1, 60) == :served(slot) }
  expect memory.produce(0, 1, 70) == :stored
}

test "waiting producers refill the word in arrival order" {
  var memory = Memory.new(1, [10])
  expect memory.produce(0, 5, 20) == :waits
  expect memory.produce(0, 3, 30) == :waits
  expect memory.consume(0, 0) == :took_and_served(10, 5)
  expect memory.consume(0, 0) == :took_and_served(20, 3)
  expect memory.consume(0, 0) == :took(30)
}

test "each word keeps its own queue, with every slot waiting" {
  var memory = Memory.new(3, [])
  for slot in reverse 0..slot_count { expect memory.consume(slot % 3, slot) == :waits }
  for address in 0..3 {
    for slot in reverse 0..slot_count {
      if slot % 3 == address { expect memory.produce(address, 0, 1) == :served(slot) }
    }
  }
}

test "a plain store serves nobody" {
  var memory = Memory.new(1, [])
  expect memory.consume(0, 4) == :waits
  memory.store(0, 8)
  expect memory.word(0) == Word { value: 8, is_full: false }
  expect memory.produce(0, 1, 9) == :served(4)
}
