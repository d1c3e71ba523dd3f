// How long an instruction can be in flight: its latency, and any stall at a bank before that.

import ./slots { slot_count }

// This keeps the scheduler's wheel within 1 MB, or about 3 MB with the longest stall.
const max_latency = 65_535

// The number of cycles from an instruction's issue to the earliest issue of the thread's next one,
// unless it stalls. It's at least 2, so that no thread issues twice in a row.
pub type Latency = Int where 2 <= it <= max_latency

const max_busy_time = 1024

// The number of cycles from the start of one access to the earliest start of its bank's next.
pub type BusyTime = Int where 0 <= it <= max_busy_time

// A thread has one access at a time, so an access is never behind more than slot_count others.
pub fn longest_stall(busy_time: BusyTime) -> Int { slot_count * busy_time }

pub const max_stall = longest_stall(max_busy_time)

// A latency, together with any stall at a bank that comes before it.
pub type Delay = Int where 2 <= it <= max_stall + max_latency
