// The settings of a run, and the terms in which claims say that a run keeps to them.

import ./region { Region }
import ./report { Report, Unfinished }
import ./slots { Slot, slot_count }
import ./timing { Delay, Latency }
import ./usage { lists_regions }

pub type SlotCount = Int where 1 <= it <= slot_count

// An address has 32 bits.
pub type WordCount = Int where 0 <= it <= 1 << 32

pub data Config {
  // How many threads the core can hold at once.
  thread_slots: SlotCount = slot_count,
  // The latency of every instruction that doesn't use memory.
  pipeline_latency: Latency = 4,
  // The latency of load, store, consume and produce, for a word in no region. For one that waits,
  // it starts when it's served.
  memory_latency: Latency = 100,
  memory_words: WordCount = 1 << 16,
  // With none, a program that never ends runs forever.
  max_cycles: Size? = none,
  // The most values that a run may emit, counting all its threads. With none, a program that emits
  // forever can fill the host's memory.
  max_outputs: Size? = 10_000_000,
  // The parts of memory that have a timing of their own, in any order.
  regions: List<Region> = [],
  // The thread in this slot issues ahead of the others that are ready, though never twice while one
  // of them waits for its turn.
  express_slot: Slot? = none,
}

// The longest that an instruction can be in flight.
internal fn Config.longest_delay(self) -> Delay {
  claim @is_timed_within(result)

  var longest: Delay = max(@pipeline_latency, @memory_latency)
  for region in @regions { longest = max(longest, region.longest_delay()) }

  longest
}

// The limit when there's no max_cycles, which would take centuries to reach. It leaves room for
// slot 0's count of threads, which starts at 1.
internal const longest_run = Int.max_value() - 1

// Whether no instruction can be in flight for longer than this.
internal spec fn Config.is_timed_within(self, delay: Int) -> Bool {
  delay >= max(@pipeline_latency, @memory_latency)
    and every region in @regions { delay >= region.longest_delay() }
}

internal spec fn Config.cycle_limit(self) -> Int { @max_cycles else longest_run }

internal spec fn Config.allows_outputs(self, count: Int) -> Bool {
  if @max_outputs is some(limit) { count <= limit } else { true }
}

// Whether a report is of a machine of this size, and of a run within its limits. A setting bounds
// each of its lists.
pub spec fn Config.allows_report(self, report: Report) -> Bool {
  report.cycles <= @cycle_limit()
    and @allows_outputs(report.outputs.size)
    and report.memory.size == @memory_words
    and report.slots.size == @thread_slots
    and lists_regions(report.regions, @regions)
}

// The same, under the name that importers' claims may use.
pub spec fn Config.allows(self, report: Report) -> Bool { @allows_report(report) }

// Whether the report of an unfinished run bears out its cause.
pub spec fn Config.explains(self, stop: Unfinished) -> Bool {
  match stop.cause {
    :out_of_cycles => stop.report.cycles == @cycle_limit()
    :bad_address(bad) => bad.address >= @memory_words
    :too_many_outputs(_) => stop.report.outputs.size == @max_outputs
    :deadlock(waiters) => not waiters.is_empty() and every waiter in waiters {
      match waiter.need {
        :full_word(address) => stop.report.memory.get(address) is some(word) and not word.is_full
        :empty_word(address) => stop.report.memory.get(address) is some(word) and word.is_full
        :free_slot => true  // A report doesn't show which slots are free, but is_stuck covers it.
      }
    }
  }
}
