// One bank of memory, which starts accesses in the order in which they come.
//
// Nothing can overtake an access, so its start is known as soon as it arrives. A bank therefore
// needs no queue, and costs nothing between accesses.

pub const max_busy_time = 1024

// The number of cycles from the start of one access to the earliest start of the next.
pub type BusyTime = Int where 0 <= it <= max_busy_time

// A bank's work may be booked past the last cycle that an Int can count.
pub type Cycle = i128

// Only the cycles within the run are counted. Many threads add to accesses and stalled at once, so
// those can outgrow the run's cycles, and an Int.
pub data BankUsage {
  // How many accesses reached the bank, whether or not they started.
  accesses: i128 = 0,
  // How many cycles it spent working on them.
  busy: Int = 0,
  // How many cycles they spent waiting to start, added up.
  stalled: i128 = 0,
}

pub type Bank {
  busy_time: BusyTime,
  // The first cycle in which it could start another access.
  free_at: Cycle = 0,
  accesses: i128 = 0,
  // This counts each stall in full as it begins.
  stalled: i128 = 0,
}

pub fn Bank.new(busy_time: BusyTime) -> Bank { Bank { busy_time } }

// Takes an access that arrives in this cycle, and returns the cycle in which it starts.
internal fn Bank.admit(edit self, arrival: Int) -> Cycle {
  start = max(@free_at, arrival)
  @free_at = start + @busy_time
  @accesses += 1
  @stalled += start - arrival
  start
}

// What the bank did in a run of this many cycles. Any work that's booked past the end is back to
// back, since every access had arrived by then.
internal fn Bank.usage(self, cycles: Int) -> BankUsage {
  busy = @accesses * @busy_time - max(@free_at - cycles, 0)
  var stalled = @stalled, start = @free_at - @busy_time
  while start > cycles {
    stalled -= start - cycles
    start -= @busy_time
  }

  BankUsage { accesses: @accesses, busy: Int(busy), stalled }
}
