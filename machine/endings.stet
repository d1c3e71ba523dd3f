// What's true when a run ends.

part of core

// Whether this thread really is waiting, for something that it can't have.
spec fn Core.is_stuck(self, waiter: Waiter) -> Bool {
  @threads[waiter.slot].waiting == waiter and match waiter.need {
    :full_word(address) => address < @memory.size() and not @memory.word(address).is_full
    :empty_word(address) => address < @memory.size() and @memory.word(address).is_full
    :free_slot => every slot in 0..slot_count { not @free_slots.has(slot) }
  }
}

// Whether the last cycle went to this slot, and the instruction that it issued was this emit.
spec fn Core.has_just_issued(self, emit: TooManyOutputs) -> Bool {
  @scheduler.timeline.get(@cycle - 1) is some(some(turn))
    and turn.slot == emit.slot
    and @threads[emit.slot].pc == emit.pc + 1
    and @code.get(emit.pc)?.opcode == :emit
}

// Whether a report has this core's cycles, outputs, memory, regions and counts of issues.
spec fn Core.is_shown_by(self, report: Report) -> Bool {
  has_memory = report.memory.size == @memory.size()
    and every address, word in report.memory { word == @memory.word(address) }
  has_issues = report.slots.size == @config.thread_slots
    and every slot, usage in report.slots { usage.issued == @threads[slot].usage.issued }

  report.cycles == @cycle
    and report.outputs == @outputs
    and has_memory
    and has_issues
    and lists_regions(report.regions, @banks.regions)
}
