// One bank of memory, which starts accesses in the order in which they come.
//
// Nothing can overtake an access, so its start is known as soon as it arrives. A bank therefore
// needs no queue, and costs nothing between accesses.

must not panic

import ./timing { BusyTime, max_stall }
import ./usage { BankUsage }

// A bank's work may be booked past the last cycle that an Int can count.
pub type Cycle = i128

// An instruction makes at most one access of its own, and one for a waiter that it serves.
pub const max_accesses_per_cycle = 2

// No run makes this many, since an Int counts its cycles. The proofs need such a bound to show that
// the banks' counts can't overflow an i128.
pub const max_accesses: i128 = max_accesses_per_cycle * (1 << 63)

// When an access reached its bank, and when it started.
pub spec data Visit { arrival: Int, start: Int }

pub type Bank {
  pub readonly busy_time: BusyTime,
  // The first cycle in which it could start another access.
  pub readonly free_at: Cycle = 0,
  accesses: i128 = 0,
  // This counts each stall in full as it begins.
  stalled: i128 = 0,
  // Every access, in the order in which they were admitted.
  pub readonly visits: ProofOnly<List<Visit>> = proof_only([]),
}
  claim @free_at == free_after(@visits, @busy_time)
  claim starts_early(@visits, @busy_time)
  claim takes_turns(@visits, @busy_time)
  claim is_never_idle(@visits, @busy_time)
  claim @counts_fit()

pub fn Bank.new(busy_time: BusyTime) -> Bank { Bank { busy_time } }

// Takes an access that arrives in this cycle, and returns the cycle in which it starts.
internal fn Bank.admit(edit self, arrival: Int) -> Cycle {
  proved require @last_arrival() <= arrival, @free_at - arrival <= max_stall
  proved require @visits.size < max_accesses
  claim never panics
  claim result == max(old @free_at, arrival)
  claim @visits == old @visits + [Visit { arrival, start: result }]
  claim @free_at == result + @busy_time and @busy_time == old @busy_time

  start = max(@free_at, arrival)
  @free_at = start + @busy_time
  @accesses += 1
  @stalled += start - arrival
  @visits = proof_only(@visits + [Visit { arrival, start }])
  start
}

// What the bank did in a run of this many cycles. Any work that's booked past the end is back to
// back, since every access had arrived by then.
internal fn Bank.usage(self, cycles: Int) -> BankUsage {
  proved require @last_arrival() <= cycles
  claim never panics
  claim terminates
  claim result.accesses == @visits.size and 0 <= result.busy <= cycles

  busy = @accesses * @busy_time - max(@free_at - cycles, 0)
  var stalled = @stalled, start = @free_at - @busy_time
  while start > cycles {
    invariant (start - @free_at) * max_stall <= stalled <= @stalled
    decreases start - cycles

    stalled -= start - cycles
    start -= @busy_time
  }

  BankUsage { accesses: @accesses, busy: Int(busy), stalled }
}

pub spec fn Bank.last_arrival(self) -> Int { last_arrival(@visits) }

spec fn last_arrival(visits: [Visit]) -> Int { visits.last()?.arrival else 0 }

spec fn free_after(visits: [Visit], busy_time: Int) -> Int {
  if visits.last() is some(visit) { visit.start + busy_time } else { 0 }
}

// Each access started as early as it could.
spec fn starts_early(visits: [Visit], busy_time: Int) -> Bool {
  opaque
  every n, visit in visits {
    visit.start == max(visit.arrival, if n == 0 { 0 } else { visits[n - 1].start + busy_time })
  }
}

// The bank had finished each access before it started any that arrived later. So it never worked on
// two in one cycle, and none overtook another.
spec fn takes_turns(visits: [Visit], busy_time: Int) -> Bool {
  opaque
  every n, visit in visits {
    every earlier in 0..n {
      visits[earlier].arrival <= visit.arrival and visits[earlier].start + busy_time <= visit.start
    }
  }
}

// In each cycle from an access's arrival to its end, the bank was working on some access.
spec fn is_never_idle(visits: [Visit], busy_time: Int) -> Bool {
  opaque
  every visit in visits {
    every cycle in visit.arrival..visit.start + busy_time { is_working(visits, busy_time, cycle) }
  }
}

spec fn is_working(visits: [Visit], busy_time: Int, cycle: Int) -> Bool {
  any visit in visits { visit.start <= cycle < visit.start + busy_time }
}

// These keep a bank's arithmetic from overflowing.
spec fn Bank.counts_fit(self) -> Bool {
  idle = @free_at - @accesses * @busy_time
  @accesses == @visits.size
    and @accesses <= max_accesses
    and 0 <= @stalled <= @accesses * max_stall
    and 0 <= idle <= @last_arrival()
    and @free_at - @busy_time - @last_arrival() <= max_stall
}
