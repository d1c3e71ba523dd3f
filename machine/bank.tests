fn Bank.starts(edit self, arrivals: [Int]) -> List<Cycle> {
  var starts = List<Cycle>()
  for arrival in arrivals { starts.push(@admit(arrival)) }
  starts
}

test "accesses start in order, each as early as it can" {
  var bank = Bank.new(10)
  expect bank.starts([4, 5, 5, 34, 45]) == [4, 14, 24, 34, 45]
  expect bank.usage(100) == BankUsage { accesses: 5, busy: 50, stalled: 9 + 19 }
}

test "a bank with no busy time starts every access at once" {
  var bank = Bank.new(0)
  expect bank.starts([0, 0, 1]) == [0, 0, 1]
  expect bank.usage(2) == BankUsage { accesses: 3, busy: 0, stalled: 0 }
}

test "only the cycles within the run are counted" {
  var bank = Bank.new(10)
  expect bank.starts([4, 5, 6]) == [4, 14, 24]
  cycles = each(7..40)
  expect bank.usage(cycles) == BankUsage {
    accesses: 3,
    busy: min(cycles, 34) - 4,
    stalled: (min(cycles, 14) - 5) + (min(cycles, 24) - 6),
  }
}

test "work can be booked past the longest run" {
  var bank = Bank.new(1024)
  last = Int.max_value() - 2
  expect bank.starts([last, last]) == [last, Cycle(last) + 1024]
  expect bank.usage(last + 1) == BankUsage { accesses: 2, busy: 1, stalled: 1 }
}
