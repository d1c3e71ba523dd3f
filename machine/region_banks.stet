// The banks of all the regions, which decide how long a thread's access takes.

import ./bank { Bank, Cycle, Visit, max_accesses }
import ./region { Region }
import ./slots { Slot, slot_count }
import ./timing { Delay, longest_stall }
import ./usage { RegionUsage, lists_regions }

pub spec data Access { slot: Slot, address: u32, visit: Visit }

// What the banks have cost the threads in one slot.
type Stalls {
  // When the latest access starts. Only that one can still be stalled.
  last_start: Cycle = 0,
  // This counts each stall in full as it begins.
  total: i128 = 0,
} where 0 <= total <= last_start

pub type Banks {
  pub readonly regions: List<Region>,
  // For each region, its banks.
  by_region: List<List<Bank>>,
  by_slot: [Stalls; slot_count] = [Stalls {}; slot_count],
  // Every access to any region, in the order in which they came.
  pub readonly accesses: ProofOnly<List<Access>> = proof_only([]),
}
  claim @by_region.size == @regions.size
  claim every index, banks in @by_region { banks.size == @regions[index].banks }
  claim @match_accesses()
  claim @have_short_lines()
  claim @are_up_to_date()

pub fn Banks.new(regions: [Region]) -> Banks {
  claim result.regions == regions and result.accesses.is_empty()
  claim every slot in 0..slot_count { result.last_start(slot) == 0 }

  by_region = regions.map(region => List.filled(region.banks, Bank.new(region.busy_time)))
  Banks { regions, by_region }
}

// The place in the list of the region that has this word.
pub fn Banks.region_of(self, address: u32) -> Size? {
  claim result == region_at(@regions, address)

  @regions.find_where(region => region.covers(address))
}

// Sends an access to its word's bank, and returns the number of cycles until its thread is ready.
internal fn Banks.access(edit self, index: Size, slot: Slot, address: u32, cycle: Int) -> Delay {
  proved require region_at(@regions, address) == index
  proved require @last_arrival() <= cycle, @last_start(slot) <= cycle
  proved require @accesses.size < max_accesses
  claim never panics
  claim @regions == old @regions
  claim @accesses == old @accesses + [@latest_access(slot, address, cycle)]
  claim @last_start(slot) >= cycle and cycle + result == @last_start(slot) + @regions[index].latency
  claim result <= @regions[index].longest_delay()
  claim every other in 0..slot_count {
    other == slot or @last_start(other) == (old self).last_start(other)
  }

  region = @regions[index]
  edit bank = @by_region[index][region.bank_of(address)]
  proof line_is_short(bank, @by_slot, @last_arrival(), slot, cycle)
  start = bank.admit(cycle)
  @by_slot[slot] = Stalls { last_start: start, total: @by_slot[slot].total + (start - cycle) }
  @accesses =
    proof_only(@accesses + [Access { slot, address, visit: Visit { arrival: cycle, start } }])
  Int(start - cycle) + region.latency
}

// What each bank did in a run of this many cycles.
internal fn Banks.usage(self, cycles: Int) -> List<RegionUsage> {
  proved require @last_arrival() <= cycles
  claim never panics
  claim lists_regions(result, @regions)

  List.filled_by(@regions.size, index => RegionUsage {
    region: @regions[index],
    banks: @by_region[index].map(bank => bank.usage(cycles)),
  })
}

// How long a slot's threads were stalled in a run of this many cycles.
internal fn Banks.stalled(self, slot: Slot, cycles: Int) -> Int {
  proved require @last_arrival() <= cycles
  claim never panics
  claim 0 <= result <= cycles

  stalls = @by_slot[slot]
  Int(stalls.total - max(stalls.last_start - cycles, 0))
}

pub spec fn Banks.last_arrival(self) -> Int { @accesses.last()?.visit.arrival else 0 }

// The cycle in which this slot's latest access starts, or 0 if it has made none.
pub spec fn Banks.last_start(self, slot: Slot) -> Int { @by_slot[slot].last_start }

pub spec fn Banks.latest_access(self, slot: Slot, address: u32, arrival: Int) -> Access {
  Access { slot, address, visit: Visit { arrival, start: @last_start(slot) } }
}

pub spec fn region_at(regions: [Region], address: u32) -> Int? {
  regions.find_where(region => region.start <= address < region.start + region.words)
}

// Whether a word is in this bank of this region.
spec fn is_in_bank(regions: [Region], address: u32, index: Int, bank: Int) -> Bool {
  opaque
  region_at(regions, address) == index
    and regions.get(index) is some(region)
    and (address - region.start).floor_div(region.stripe).floor_mod(region.banks) == bank
}

// Each bank has its region's busy time, and has had just the accesses to its own words, in order.
spec fn Banks.match_accesses(self) -> Bool {
  opaque
  every index, banks in @by_region {
    every number, bank in banks {
      bank.busy_time == @regions.get(index)?.busy_time
        and bank.visits == visits_to(@accesses, @regions, index, number)
    }
  }
}

spec fn visits_to(accesses: [Access], regions: [Region], index: Int, bank: Int) -> [Visit] {
  accesses
    .filter(access => is_in_bank(regions, access.address, index, bank))
    .map(access => access.visit)
}

// Nothing has arrived since the last access, and every stall began by then.
spec fn Banks.are_up_to_date(self) -> Bool {
  opaque
  now = @last_arrival()
  now >= 0
    and (every banks in @by_region {
      every bank in banks { bank.last_arrival() <= now }
    })
    and every stalls in @by_slot { max(stalls.last_start - now, 0) <= stalls.total }
}

spec fn Banks.have_short_lines(self) -> Bool {
  opaque
  every banks in @by_region {
    every bank in banks { has_short_line(bank, @by_slot, @last_arrival()) }
  }
}

// From now on, a bank's work is at most the access that it's on, and one for each stalled thread.
spec fn has_short_line(bank: Bank, by_slot: [Stalls], now: Int) -> Bool {
  opaque
  every cycle in now..bank.free_at {
    bank.free_at - cycle <= bank.busy_time * (1 + stalled_count(by_slot, cycle))
  }
}

spec fn stalled_count(by_slot: [Stalls], cycle: Int) -> Int {
  by_slot.count(stalls => stalls.last_start > cycle)
}

// A thread that isn't stalled has at most all the others ahead of it.
proof fn line_is_short(bank: Bank, by_slot: [Stalls], now: Int, slot: Slot, cycle: Int) {
  require by_slot.size == slot_count, by_slot[slot].last_start <= cycle
  require has_short_line(bank, by_slot, now), now <= cycle
  claim bank.free_at - cycle <= longest_stall(bank.busy_time)

  prove stalled_count(by_slot, cycle) < slot_count
}
