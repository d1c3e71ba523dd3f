import barrel { BadAddress, Config, Output, Waiter, Word }
import ./helpers { finished, small, unfinished }

test "consume empties a word, and produce fills one" {
  report = finished("consume r1, [0]\nproduce r1, [1]\nhalt", [6])
  expect report.memory[..2] == [Word { value: 6, is_full: false }, Word { value: 6, is_full: true }]
}

test "a consumer waits without issuing, and resumes one memory latency after it's served" {
  source = """
    spawn producer
    consume r3, [0]  ; cycle 3
    emit r3
    halt
    producer: load r0, [1]  ; cycle 2
    move r1, 42
    produce r1, [0]  ; cycle 14
    halt
    """

  report = finished(source)
  expect report.outputs == [Output { cycle: 24, slot: 0, value: 42 }]
  expect (report.slots[0].issued, report.slots[0].waited) == (4, 11)
  expect not report.memory[0].is_full
}

test "a consume into r0 that had to wait takes the value, and r0 stays 0" {
  source = "spawn b\nmove r1, 7\nproduce r1, [0]\nhalt\nb: consume r0, [0]\nemit r0\nhalt"
  report = finished(source, config: Config { max_cycles: 1000 })
  expect report.results() == [0] and report.cycles == 114
  expect report.slots[1].waited == 5
  expect report.memory[0] == Word { value: 7, is_full: false }
}

test "a producer waits until the earlier value is taken" {
  source = """
    move r1, 2
    spawn producer
    load r0, [1]
    consume r2, [0]
    consume r3, [0]
    emit r2
    emit r3
    halt
    producer: produce r1, [0]  ; cycle 4, and served in cycle 15
    halt
    """

  report = finished(source, [1])
  expect report.results() == [1, 2]
  expect report.slots[1].waited == 11
}

test "a store replaces a produced value that nobody has taken" {
  source = "move r1, 1\nmove r2, 2\nproduce r1, [0]\nstore r2, [0]\nconsume r3, [0]\nemit r3\nhalt"
  expect finished(source).results() == [2]
}

test "a store never wakes a waiting thread" {
  source = """
    move r1, 7
    spawn other
    consume r2, [1]  ; cycle 5
    halt
    other: spawn storer
    produce r0, [0]  ; cycle 6
    halt
    storer: load r0, [0]
    store r1, [0]  ; cycle 17
    store r1, [1]
    halt
    """

  stop = unfinished(source, [1])
  expect stop.cause == :deadlock([
    Waiter { slot: 0, pc: 2, since: 5, need: :full_word(1) },
    Waiter { slot: 1, pc: 5, since: 6, need: :empty_word(0) },
  ])

  expect stop.report.memory[..2]
    == [Word { value: 7, is_full: true }, Word { value: 7, is_full: false }]
}

test "a deadlock says who waits for what" {
  stop = unfinished("spawn other\nconsume r1, [5]\nhalt\nother: produce r1, [0]\nhalt", [1])
  expect stop.cause == :deadlock([
    Waiter { slot: 0, pc: 1, since: 3, need: :full_word(5) },
    Waiter { slot: 1, pc: 3, since: 2, need: :empty_word(0) },
  ])
}

test "consume and produce check their addresses" {
  stop = unfinished("{each("consume", "produce")} r1, [0xffffffff]\nhalt")
  expect stop.cause == :bad_address(BadAddress { slot: 0, pc: 0, address: 0xffff_ffff })
}

test "a deadlock in the last cycle allowed is reported as a deadlock" {
  stop = unfinished("consume r1, [0]\nhalt", config: Config { ..small, max_cycles: 1 })
  expect stop.cause is :deadlock(_)
}
