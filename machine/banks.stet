// The banks of all the regions, which decide how long a thread's access takes.

import ./bank { Bank, Cycle }
import ./region { Region }
import ./report { RegionUsage }
import ./scheduler { Delay }
import ./slots { Slot, slot_count }

// What the banks have cost the threads in one slot.
type Stalls {
  // When the latest access starts. Only that one can still be stalled.
  last_start: Cycle = 0,
  // This counts each stall in full as it begins.
  total: i128 = 0,
}

pub type Banks {
  regions: List<Region>,
  // For each region, its banks.
  by_region: List<List<Bank>>,
  by_slot: [Stalls; slot_count] = [Stalls {}; slot_count],
}

pub fn Banks.new(regions: [Region]) -> Banks {
  by_region = regions.map(region => List.filled(region.banks, Bank.new(region.busy_time)))
  Banks { regions, by_region }
}

// The place in the list of the region that has this word.
pub fn Banks.region_of(self, address: u32) -> Size? {
  @regions.find_where(region => region.covers(address))
}

// Sends an access to its word's bank, and returns the number of cycles until its thread is ready.
internal fn Banks.access(edit self, index: Size, slot: Slot, address: u32, cycle: Int) -> Delay {
  region = @regions[index]
  start = @by_region[index][region.bank_of(address)].admit(cycle)
  @by_slot[slot] = Stalls { last_start: start, total: @by_slot[slot].total + (start - cycle) }
  Int(start - cycle) + region.latency
}

// What each bank did in a run of this many cycles.
internal fn Banks.usage(self, cycles: Int) -> List<RegionUsage> {
  List.filled_by(@regions.size, index => RegionUsage {
    region: @regions[index],
    banks: @by_region[index].map(bank => bank.usage(cycles)),
  })
}

// How long a slot's threads were stalled in a run of this many cycles.
internal fn Banks.stalled(self, slot: Slot, cycles: Int) -> Int {
  stalls = @by_slot[slot]
  Int(stalls.total - max(stalls.last_start - cycles, 0))
}

// No access to this region takes longer. A thread has only one access at a time, so there are never
// more than slot_count stalled at a bank.
pub fn longest_delay(region: Region) -> Delay { slot_count * region.busy_time + region.latency }
