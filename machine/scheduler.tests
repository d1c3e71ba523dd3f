import ./timing { Latency }

// Runs for some cycles, and relaunches each thread that issues.
fn Scheduler.issues(edit self, cycles: Int, latency: Latency) -> List<Slot?> {
  var issues = List<Slot?>()
  for _ in 0..cycles {
    picked = @pick()
    if picked is some(slot) { @launch(slot, latency) }
    issues.push(picked)
    @tick()
  }

  issues
}

test "a lone thread issues once in each latency" {
  var scheduler = Scheduler.new(each(3, 4, 100))
  expect scheduler.issues(7, 3) == [0, none, none, 0, none, none, 0]
}

test "ready threads take turns, even when a lower slot is ready again" {
  var scheduler = Scheduler.new(2)
  for slot in [127, 5, 64] { scheduler.launch(slot, 2) }
  expect scheduler.issues(9, 2) == [0, none, 5, 64, 127, 0, 5, 64, 127]
}

test "there's work until the last thread issues and isn't relaunched" {
  var scheduler = Scheduler.new(2)
  expect scheduler.has_work()
  expect scheduler.pick() == 0
  expect not scheduler.has_work()
  scheduler.launch(9, 2)
  expect scheduler.has_work()
}

test "skipping stops at its limit, and short of a completion" {
  var scheduler = Scheduler.new(10)
  expect scheduler.issues(1, 10) == [0]
  expect scheduler.skip_quiet_cycles(3) == 3
  expect scheduler.skip_quiet_cycles(100) == 5
  expect scheduler.issues(2, 10) == [none, 0]
}
