// What an instruction does, and what it leaves alone. Each of these compares the core with how it
// was before the instruction.

part of core

// The scheduler's rules say how a ready thread is treated, and this says when a thread is ready:
// exactly one latency after its instruction takes effect. Nothing disturbs it in the meantime.
spec fn Core.keeps_time(self, before: Core, opcode: Opcode) -> Bool {
  latency = if uses_memory(opcode) { @config.memory_latency } else { @config.pipeline_latency }
  every slot in 0..slot_count {
    if before.scheduler.is_active(slot) {
      @scheduler.ready_at(slot) == before.scheduler.ready_at(slot)
        and @threads[slot] == before.threads[slot]
    } else {
      not @scheduler.is_active(slot) or @scheduler.ready_at(slot) == @cycle + latency
    }
  }
}

// Only a halt ends a thread, and only a spawn takes a free slot.
spec fn Core.keeps_threads(self, before: Core, issuer: Slot, opcode: Opcode) -> Bool {
  every slot in 0..slot_count {
    if @free_slots.has(slot) != before.free_slots.has(slot) {
      if @free_slots.has(slot) { opcode == :halt and slot == issuer } else { opcode == :spawn }
    }
  }
}

// A wait is dated by the cycle in which it began. A thread is only served if it arrived before all
// that still wait for the same thing.
spec fn Core.keeps_order(self, before: Core) -> Bool {
  every slot in 0..slot_count {
    if @threads[slot].waiting is some(waiter) {
      is_dated = if before.threads[slot].waiting is some(was) {
        waiter == was
      } else {
        waiter.since == @cycle
      }

      is_dated and every served in 0..slot_count {
        if before.need(served) == waiter.need and @need(served) is none {
          before.arrival(served) < waiter.since
        }
      }
    }
  }
}

spec fn uses_memory(opcode: Opcode) -> Bool { opcode is :load | :store | :consume | :produce }
