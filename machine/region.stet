// Parts of memory that have a timing of their own, and the check that they fit together.

// These settings come from outside, so every index and sum here has to be proved safe.
must not panic

import ./timing { BusyTime, Delay, Latency, longest_stall }

pub const max_regions = 16

pub type BankCount = Int where 1 <= it <= 1024
pub type Stripe = Int where 1 <= it <= 1 << 32

pub data Region {
  // It covers this many words, from this address on.
  start: Size,
  words: Size,
  // This takes the place of memory_latency, and counts from when an access starts.
  latency: Latency,
  banks: BankCount = 1,
  // How many words in a row go to one bank, before the next has its turn.
  stripe: Stripe = 1,
  // With 0, a bank is never busy.
  busy_time: BusyTime = 0,
}

pub fn Region.covers(self, address: u32) -> Bool { @start <= address < @end() }

pub fn Region.bank_of(self, address: u32) -> Size {
  require @covers(address)

  (address - @start) / @stripe % @banks
}

// No access to this region takes longer.
internal fn Region.longest_delay(self) -> Delay { longest_stall(@busy_time) + @latency }

// The index is the region's place in the list, counting from 0.
pub data InvalidRegion { index: Size, fault: RegionFault }

pub type RegionFault = no_words | past_memory | overlap | too_many

pub InvalidRegion is Shown {
  fn text(self) -> Text {
    match @fault {
      :no_words => "region {@index} has no words"
      :past_memory => "region {@index} reaches past memory_words"
      :overlap => "region {@index} overlaps an earlier one"
      :too_many => "region {@index} is one too many, since a run can have {max_regions}"
    }
  }
}

// Fails for the first region that's at fault.
pub fn check_regions(regions: [Region], memory_words: Size) fails InvalidRegion {
  claim succeeds == all_fit(regions, memory_words)
  claim if fails refused { is_first_at_fault(regions, refused.index, memory_words) }

  for index, region in regions {
    if region.fault_after(regions[..index], memory_words) is some(fault) {
      fail InvalidRegion { index, fault }
    }
  }
}

fn Region.fault_after(self, earlier: [Region], memory_words: Size) -> RegionFault? {
  if @words == 0 { return :no_words }
  if @end() > memory_words { return :past_memory }
  if earlier.any(other => other.start < @end() and @start < other.end()) { return :overlap }
  if earlier.size >= max_regions { return :too_many }
  none
}

// The address just past the last word.
fn Region.end(self) -> Int { @start + @words }

pub spec fn all_fit(regions: [Region], memory_words: Int) -> Bool {
  every index in 0..regions.size { fits(regions, index, memory_words) }
}

pub spec fn is_first_at_fault(regions: [Region], index: Size, memory_words: Int) -> Bool {
  index < regions.size
    and not fits(regions, index, memory_words)
    and every earlier in 0..index { fits(regions, earlier, memory_words) }
}

// Whether the region at this place is among the first sixteen, has words, all of them in memory,
// and shares none with an earlier one.
spec fn fits(regions: [Region], index: Size, memory_words: Int) -> Bool {
  require index < regions.size

  Region { start, words, .. } = regions[index]
  index < 16 and 0 < words <= memory_words - start and every earlier in 0..index {
    regions[earlier].start + regions[earlier].words <= start
      or start + words <= regions[earlier].start
  }
}
