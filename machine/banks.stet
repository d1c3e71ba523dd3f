// The banks of all the regions, which decide how long a thread's access takes.

import ./bank { Bank }
import ./region { Region }
import ./scheduler { Delay }
import ./slots { slot_count }

pub type Banks {
  regions: List<Region>,
  // For each region, its banks.
  by_region: List<List<Bank>>,
}

pub fn Banks.new(regions: [Region]) -> Banks {
  by_region = regions.map(region => List.filled(region.banks, Bank.new(region.busy_time)))
  Banks { regions, by_region }
}

// Sends an access to its word's bank, and returns the number of cycles until its thread is ready.
// Returns none if the word is in no region.
internal fn Banks.access(edit self, address: u32, cycle: Int) -> Delay? {
  index = try @regions.find_where(region => region.covers(address))
  region = @regions[index]
  start = @by_region[index][region.bank_of(address)].admit(cycle)
  Int(start - cycle) + region.latency
}

// No access to this region takes longer. A thread has only one access at a time, so there are never
// more than slot_count stalled at a bank.
pub fn longest_delay(region: Region) -> Delay { slot_count * region.busy_time + region.latency }
