// What's true when a run ends.

part of core

spec fn Config.cycle_limit(self) -> Int { @max_cycles else longest_run }

spec fn Config.allows_outputs(self, count: Int) -> Bool {
  if @max_outputs is some(limit) { count <= limit } else { true }
}

// Whether a report is of a machine of this size, and of a run within its limits. A setting bounds
// each of its lists.
pub spec fn Config.allows(self, report: Report) -> Bool {
  report.cycles <= @cycle_limit()
    and @allows_outputs(report.outputs.size)
    and report.memory.size == @memory_words
    and report.slots.size == @thread_slots
    and lists_regions(report.regions, @regions)
}

// Whether the report of an unfinished run bears out its cause.
pub spec fn Config.explains(self, stop: Unfinished) -> Bool {
  match stop.cause {
    :out_of_cycles => stop.report.cycles == @cycle_limit()
    :bad_address(bad) => bad.address >= @memory_words
    :too_many_outputs(_) => stop.report.outputs.size == @max_outputs
    :deadlock(waiters) => not waiters.is_empty() and every waiter in waiters {
      match waiter.need {
        :full_word(address) => stop.report.memory.get(address) is some(word) and not word.is_full
        :empty_word(address) => stop.report.memory.get(address) is some(word) and word.is_full
        :free_slot => true  // A report doesn't show which slots are free, but is_stuck covers it.
      }
    }
  }
}

// Whether this thread really is waiting, for something that it can't have.
spec fn Core.is_stuck(self, waiter: Waiter) -> Bool {
  @threads[waiter.slot].waiting == waiter and match waiter.need {
    :full_word(address) => address < @memory.size() and not @memory.word(address).is_full
    :empty_word(address) => address < @memory.size() and @memory.word(address).is_full
    :free_slot => every slot in 0..slot_count { not @free_slots.has(slot) }
  }
}

// Whether the last cycle went to this slot, and the instruction that it issued was this emit.
spec fn Core.has_just_issued(self, emit: TooManyOutputs) -> Bool {
  @scheduler.timeline.get(@cycle - 1) is some(some(turn))
    and turn.slot == emit.slot
    and @threads[emit.slot].pc == emit.pc + 1
    and @code.get(emit.pc)?.opcode == :emit
}

// Whether a report has this core's cycles, outputs, memory, regions and counts of issues.
spec fn Core.is_shown_by(self, report: Report) -> Bool {
  has_memory = report.memory.size == @memory.size()
    and every address, word in report.memory { word == @memory.word(address) }
  has_issues = report.slots.size == @config.thread_slots
    and every slot, usage in report.slots { usage.issued == @threads[slot].usage.issued }

  report.cycles == @cycle
    and report.outputs == @outputs
    and has_memory
    and has_issues
    and lists_regions(report.regions, @banks.regions)
}
