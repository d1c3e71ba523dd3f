// What's true of the core throughout every run.

part of core

// issuing is the thread that has been picked, until its instruction has taken effect.
spec fn Core.is_sound(self, issuing: Slot?) -> Bool {
  @threads_are_placed(issuing) and @spawners_agree() and @word_queues_agree()
}

// Each slot that's in use is in exactly one place: free, in a queue or with the scheduler. So no
// thread is lost, and none can be launched while it has an instruction in flight.
spec fn Core.threads_are_placed(self, issuing: Slot?) -> Bool {
  every slot in 0..slot_count {
    is_free = @free_slots.has(slot)
    is_waiting = @threads[slot].waiting is not none
    is_active = @scheduler.is_active(slot)
    if slot == issuing or slot >= @config.thread_slots {
      not is_free and not is_waiting and not is_active
    } else {
      is_active == (not is_free and not is_waiting) and not (is_free and is_waiting)
    }
  } and if issuing is some(slot) { slot < @config.thread_slots }
}

// The queue of spawners has just the threads that need a slot, and they only wait if none is free.
spec fn Core.spawners_agree(self) -> Bool {
  @spawners.is_linked(@spawner_links) and every slot in 0..slot_count {
    @spawners.order.has(slot) == (@need(slot) is some(:free_slot))
      and if @free_slots.has(slot) { @spawners.order.is_empty() }
  }
}

// A word's queue has just the threads that need it to change between full and empty.
spec fn Core.word_queues_agree(self) -> Bool {
  has_only_waiters = every address in 0..@memory.size() {
    every slot in @memory.waiters(address) {
      match @need(slot) {
        some(:full_word(needed)) => needed == address and not @memory.word(address).is_full
        some(:empty_word(needed)) => needed == address and @memory.word(address).is_full
        some(:free_slot) | none => false
      }
    }
  }

  has_all_waiters = every slot in 0..slot_count {
    if @need(slot) is some(:full_word(address) | :empty_word(address)) {
      address < @memory.size() and @memory.waiters(address).has(slot)
    }
  }

  has_only_waiters and has_all_waiters
}

spec fn Core.need(self, slot: Slot) -> Need? { @threads[slot].waiting?.need }
