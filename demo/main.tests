test "each packet is counted once, at its own port" {
  destinations = List.filled_by(each(0, 1, 64, 1000), n => n * 37 % destination_count)
  expected = List.filled_by(port_count, port => u32(destinations.count(to => port_for(to) == port)))
  expect forward(destinations, each(1, 7, 128)).results() == expected
}

test "a hundred threads hide the latency that one can't" {
  destinations = List.filled_by(12_800, n => n % destination_count)
  expect forward(destinations[..100], 1).utilization() < 0.05
  expect forward(destinations, 100).utilization() > 0.9
}
