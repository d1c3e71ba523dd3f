// What's true of the core throughout every run.
//
// The functions of this folder that have a `proved require` are internal. If one were pub, each
// program that imports the package would have to prove all of this again.

part of core

// The core before its first cycle. It has the caller's code, input and config, and one thread.
spec fn Core.is_at_start(self, code: [Instruction], input: [u32], config: Config) -> Bool {
  has_input = every address in 0..@memory.size() {
    @memory.word(address).value == (input.get(address) else 0)
      and @memory.word(address).is_full == (address < input.size)
  }

  has_one_thread = @scheduler.ready_at(0) == 0
    and every slot in 1..config.thread_slots { @free_slots.has(slot) }
  is_cleared = @outputs.is_empty()
    and @banks.accesses.is_empty()
    and @threads[0].pc == 0
    and every value in @threads[0].registers { value == 0 }

  @code == code and @config == config and has_input and has_one_thread and is_cleared
}

// The core between instructions, when that many cycles have had their chance to issue one.
spec fn Core.is_sound(self, cycles: Int) -> Bool {
  @parts_agree(none)
    and @banks.accesses.size <= max_accesses_per_cycle * cycles
    and every thread in @threads { thread.counts_fit(cycles) }
}

// The core once a thread has been picked, and until its instruction takes effect.
spec fn Core.is_issuing(self, slot: Slot) -> Bool {
  @parts_agree(slot)
    and 0 <= @cycle < longest_run
    and @banks.accesses.size <= max_accesses_per_cycle * @cycle
    and every thread in @threads { thread.counts_fit(@cycle) }
}

// The same, once the thread has fetched an instruction with this opcode.
spec fn Core.is_executing(self, slot: Slot, opcode: Opcode) -> Bool {
  @is_issuing(slot) and @executing(slot)?.opcode == opcode
}

// The core once that instruction has taken effect, or has joined a queue.
spec fn Core.has_executed(self, before: Core) -> Bool {
  @code == before.code
    and @config == before.config
    and @cycle == before.cycle
    and @outputs == before.outputs
    and @scheduler.timeline == before.scheduler.timeline
    and @is_sound(@cycle + 1)
    and every slot in 0..slot_count {
      @threads[slot].usage.issued == before.threads[slot].usage.issued
    }
}

// The instruction that a thread is executing or waiting in, which its pc has already moved past.
spec fn Core.executing(self, slot: Slot) -> Instruction? { @code.get(@threads[slot].pc - 1) }

spec fn Core.parts_agree(self, issuing: Slot?) -> Bool {
  is_runnable(@code)
    and @fits_config()
    and @scheduler.now() == @cycle
    and @threads_are_placed(issuing)
    and @spawners_agree()
    and @word_queues_agree()
    and @queues_are_ordered()
    and @stays_in_code(issuing)
    and @banks_agree()
}

// Each slot that's in use is in exactly one place: free, in a queue or with the scheduler. So no
// thread is lost, and none can be launched while it has an instruction in flight.
spec fn Core.threads_are_placed(self, issuing: Slot?) -> Bool {
  every slot in 0..slot_count {
    is_free = @free_slots.has(slot)
    is_waiting = @threads[slot].waiting is not none
    is_active = @scheduler.is_active(slot)
    if slot == issuing or slot >= @config.thread_slots {
      not is_free and not is_waiting and not is_active
    } else {
      is_active == (not is_free and not is_waiting) and not (is_free and is_waiting)
    }
  } and if issuing is some(slot) { slot < @config.thread_slots }
}

// The queue of spawners has just the threads that need a slot, and they only wait if none is free.
spec fn Core.spawners_agree(self) -> Bool {
  @spawners.is_linked(@spawner_links) and every slot in 0..slot_count {
    @spawners.order.has(slot) == (@need(slot) is some(:free_slot))
      and if @free_slots.has(slot) { @spawners.order.is_empty() }
  }
}

// A word's queue has just the threads that need it to change between full and empty.
spec fn Core.word_queues_agree(self) -> Bool {
  has_only_waiters = every address in 0..@memory.size() {
    every slot in @memory.waiters(address) {
      match @need(slot) {
        some(:full_word(needed)) => needed == address and not @memory.word(address).is_full
        some(:empty_word(needed)) => needed == address and @memory.word(address).is_full
        some(:free_slot) | none => false
      }
    }
  }

  has_all_waiters = every slot in 0..slot_count {
    if @need(slot) is some(:full_word(address) | :empty_word(address)) {
      address < @memory.size() and @memory.waiters(address).has(slot)
    }
  }

  has_only_waiters and has_all_waiters
}

spec fn Core.queues_are_ordered(self) -> Bool {
  @is_by_arrival(@spawners.order)
    and every address in 0..@memory.size() { @is_by_arrival(@memory.waiters(address)) }
}

spec fn Core.is_by_arrival(self, queue: [Slot]) -> Bool {
  every j in 0..queue.size {
    every i in 0..j { @arrival(queue[i]) < @arrival(queue[j]) }
  }
}

// The cycle in which a thread began to wait. It only has a meaning for one that's waiting.
spec fn Core.arrival(self, slot: Slot) -> Int { @threads[slot].waiting?.since else 0 }

spec fn Core.need(self, slot: Slot) -> Need? { @threads[slot].waiting?.need }

// A stalled thread's instruction is in flight, so it doesn't issue, and isn't in a queue.
spec fn Core.banks_agree(self) -> Bool {
  @banks.last_arrival() <= @cycle and every slot in 0..slot_count {
    if @is_stalled(slot) {
      @scheduler.ready_at(slot) is some(ready) and ready > @banks.last_start(slot)
    }
  }
}

spec fn Core.is_stalled(self, slot: Slot) -> Bool { @banks.last_start(slot) > @cycle }

// Whether this thread has nothing in flight, and the banks can take an access from it.
spec fn Core.can_access(self, slot: Slot) -> Bool {
  not @scheduler.is_active(slot)
    and not @is_stalled(slot)
    and @banks.last_arrival() <= @cycle
    and @banks.accesses.size < max_accesses
}

spec fn Core.fits_config(self) -> Bool {
  @config.is_timed_within(@scheduler.longest_delay())
    and @scheduler.lane.slot == @config.express_slot
    and @banks.regions == @config.regions
    and @memory.size() == @config.memory_words
    and @config.allows_outputs(@outputs.size)
}

// Every thread's next instruction exists, and one that waits is in an instruction that can.
spec fn Core.stays_in_code(self, issuing: Slot?) -> Bool {
  every slot in 0..slot_count {
    thread = @threads[slot]
    (slot == issuing or @free_slots.has(slot) or thread.pc < @code.size)
      and if thread.waiting is some(waiter) {
        waiter.slot == slot
          and waiter.pc + 1 == thread.pc
          and waiter.pc < @code.size
          and @code[waiter.pc].opcode == opcode_with(waiter.need)
      }
  }
}

spec fn opcode_with(need: Need) -> Opcode {
  match need {
    :free_slot => :spawn
    :full_word(_) => :consume
    :empty_word(_) => :produce
  }
}

// Every cycle that the scheduler gave a thread was spent on one of its instructions.
spec fn Core.issues_are_counted(self) -> Bool {
  every slot in 0..slot_count {
    @threads[slot].usage.issued == turn_count(@scheduler.timeline, slot)
  }
}

// These grow no faster than the cycles go by, so they can't overflow.
spec fn Thread.counts_fit(self, cycles: Int) -> Bool {
  0 <= @usage.threads <= cycles + 1
    and 0 <= @usage.waited <= cycles
    and if @waiting is some(waiter) { @usage.waited <= waiter.since < cycles }
}

spec fn Core.ends_only_wait_of(self, served: Slot, before: Core) -> Bool {
  every slot in 0..slot_count {
    @threads[slot].waiting == if slot == served { none } else { before.threads[slot].waiting }
  }
}

// Serving the thread at the front of a word's queue keeps all the queues right.
proof fn front_was_served(before: Core, after: Core, address: u32, front: Slot) {
  require address < before.memory.size(), after.memory.differs_only_at(address, before.memory)
  require before.word_queues_agree(), before.spawners_agree(), before.queues_are_ordered()
  require before.memory.waiters(address).first() == front
  require after.memory.waiters(address) == before.memory.waiters(address)[1..]
  require after.memory.word(address).is_full == before.memory.word(address).is_full
  require after.spawners.order == before.spawners.order
  require after.ends_only_wait_of(front, before)
  claim after.word_queues_agree()
  claim after.queues_are_ordered()
  claim after.serves_in_order(before)

  prove every other in 0..after.memory.size() {
    every slot in after.memory.waiters(other) { slot != front }
  }

  prove not after.spawners.order.has(front)
  prove every slot in 0..slot_count {
    if slot != front and before.need(slot) == before.need(front) {
      before.arrival(front) < before.arrival(slot)
    }
  }
}

// The spawn at the front of the queue arrived before every other that's waiting.
proof fn first_spawner_is_oldest(core: Core, front: Slot) {
  require core.spawners_agree(), core.is_by_arrival(core.spawners.order)
  require core.spawners.order.first() == front
  claim core.need(front) is some(:free_slot)
  claim every slot in 0..slot_count {
    if slot != front and core.need(slot) is some(:free_slot) {
      core.arrival(front) < core.arrival(slot)
    }
  }
}
