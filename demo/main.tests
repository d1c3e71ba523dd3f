test "each packet is counted once, at its own port" {
  destinations = List.filled_by(each(0, 1, 64, 1000), n => n * 37 % destination_count)
  expected = List.filled_by(port_count, port => u32(destinations.count(to => port_for(to) == port)))
  expect forward(destinations, each(1, 7, 128)).results() == expected
}

test "a hundred threads hide the latency that one can't" {
  destinations = List.filled_by(12_800, n => n % destination_count)
  expect forward(destinations[..100], 1).utilization() < 0.05
  expect forward(destinations, 100).utilization() > 0.9
}

test "where the tables are doesn't change where the packets go" {
  destinations = List.filled_by(1000, n => n * 37 % destination_count)
  regions = each(all_in_dram(1000), tables_in_sram(1000))
  expect forward(destinations, each(8, 100), regions).results()
    == forward(destinations, 1).results()
}

test "a hundred threads can't hide a busy bank, but SRAM relieves it" {
  destinations = List.filled_by(12_800, n => n * 37 % destination_count)
  slow = forward(destinations, 100, all_in_dram(destinations.size))
  fast = forward(destinations, 100, tables_in_sram(destinations.size))
  expect busiest_bank(slow) > 0.9 and slow.utilization() < 0.5
  expect busiest_bank(fast) < 0.5 and fast.utilization() > 0.9

  // Each packet is read once, and nothing else is in DRAM.
  expect fast.regions[1].banks.sum(bank => bank.accesses) == destinations.size
}
