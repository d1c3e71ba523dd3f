// What an instruction does, and what it leaves alone. Each of these compares the core with how it
// was before the instruction.

part of core

// The word is the one that the instruction uses, if it's a memory instruction.
spec fn Core.follows_rules(self, before: Core, issuer: Slot, opcode: Opcode, word: u32?) -> Bool {
  @readies_on_time(before, word)
    and @adds_its_accesses(before, issuer, word)
    and @takes_and_frees_slots(before, issuer, opcode)
    and @marks_new_threads(before, issuer, opcode)
    and @moves_no_other_thread(before, issuer, opcode)
    and @serves_in_order(before)
}

// The scheduler's rules say how a ready thread is treated, and this says when a thread is ready.
// Nothing disturbs it in the meantime.
spec fn Core.readies_on_time(self, before: Core, word: u32?) -> Bool {
  every slot in 0..slot_count {
    if before.scheduler.is_active(slot) {
      @scheduler.ready_at(slot) == before.scheduler.ready_at(slot)
        and @threads[slot] == before.threads[slot]
    } else {
      not @scheduler.is_active(slot) or @scheduler.ready_at(slot) == @completion(slot, word)
    }
  }
}

// An instruction completes exactly one latency after it takes effect, or in a region, after its
// access starts.
spec fn Core.completion(self, slot: Slot, word: u32?) -> Int {
  address = word else return @cycle + @config.pipeline_latency
  index = region_at(@config.regions, address) else return @cycle + @config.memory_latency
  @banks.last_start(slot) + @config.regions[index].latency
}

// An instruction that takes effect in a region makes one access, in this cycle, and then so does
// any waiter that it serves. One that waits makes none, and nothing else reaches a bank.
spec fn Core.adds_its_accesses(self, before: Core, issuer: Slot, word: u32?) -> Bool {
  if word is some(address)
      and address < before.memory.size()
      and region_at(@config.regions, address) is not none
      and @need(issuer) is none {
    with_own = before.banks.accesses + [@banks.latest_access(issuer, address, @cycle)]
    if before.memory.waiters(address).first() is some(waiter) and @need(waiter) is none {
      @banks.accesses == with_own + [@banks.latest_access(waiter, address, @cycle)]
    } else {
      @banks.accesses == with_own
    }
  } else {
    identical(@banks, before.banks)
  }
}

// Only a halt ends a thread or serves a waiting spawn, and only a spawn takes a free slot.
spec fn Core.takes_and_frees_slots(self, before: Core, issuer: Slot, opcode: Opcode) -> Bool {
  serves_no_spawner = every slot in 0..slot_count {
    if before.need(slot) is some(:free_slot) { @need(slot) is some(:free_slot) }
  }

  (serves_no_spawner or opcode == :halt) and every slot in 0..slot_count {
    if @free_slots.has(slot) != before.free_slots.has(slot) {
      if @free_slots.has(slot) { opcode == :halt and slot == issuer } else { opcode == :spawn }
    }
  }
}

// The scheduler takes a thread for a new one just if it's a spawn's child, in a slot that was free
// or whose thread has halted. So its rules can tell two threads in one slot apart.
spec fn Core.marks_new_threads(self, before: Core, issuer: Slot, opcode: Opcode) -> Bool {
  every slot in 0..slot_count {
    was_vacant = before.free_slots.has(slot) or (opcode == :halt and slot == issuer)
    @scheduler.is_new(slot)
      == (before.scheduler.is_new(slot) or (was_vacant and @scheduler.is_active(slot)))
  }
}

// No thread is moved by another's instruction, so one that's served goes on from where it waited,
// and never repeats its access. Only a produce writes to another's register, as has_delivered says.
spec fn Core.moves_no_other_thread(self, before: Core, issuer: Slot, opcode: Opcode) -> Bool {
  every slot in 0..slot_count {
    if slot != issuer and not before.free_slots.has(slot) {
      @threads[slot].pc == before.threads[slot].pc
        and (opcode == :produce or @threads[slot].registers == before.threads[slot].registers)
    }
  }
}

// A wait is dated by the cycle in which it began. A thread is only served if it arrived before all
// that still wait for the same thing.
spec fn Core.serves_in_order(self, before: Core) -> Bool {
  every slot in 0..slot_count {
    if @threads[slot].waiting is some(waiter) {
      is_dated = if before.threads[slot].waiting is some(was) {
        waiter == was
      } else {
        waiter.since == @cycle
      }

      is_dated and every served in 0..slot_count {
        if before.need(served) == waiter.need and @need(served) is none {
          before.arrival(served) < waiter.since
        }
      }
    }
  }
}

// A consume or a produce is entered in its word's ledger, whose rule then says who gets what.
spec fn Core.has_consumed(self, before: Core, address: u32, consumer: Slot) -> Bool {
  @has_delivered(before, address)
    and @memory.ledger(address).consumers == before.memory.ledger(address).consumers + [consumer]
    and @memory.ledger(address).values == before.memory.ledger(address).values
}

spec fn Core.has_produced(self, before: Core, address: u32, value: u32) -> Bool {
  @has_delivered(before, address)
    and @memory.ledger(address).values == before.memory.ledger(address).values + [value]
    and @memory.ledger(address).consumers == before.memory.ledger(address).consumers
}

// If the ledger has a new delivery, its thread goes on, with the value in the register that its
// consume names. No other register or word changes.
spec fn Core.has_delivered(self, before: Core, address: u32) -> Bool {
  if address >= before.memory.size() or not @memory.differs_only_at(address, before.memory) {
    return false
  }

  added = @memory.ledger(address).deliveries.get(before.memory.ledger(address).deliveries.size)
  every slot in 0..slot_count {
    if added is some(delivery) and delivery.consumer == slot {
      @scheduler.is_active(slot)
        and @executing(slot) is some(consume)
        and consume.opcode == :consume
        and @threads[slot].has_written(before.threads[slot], consume.d, delivery.value)
    } else {
      @threads[slot].registers == before.threads[slot].registers
    }
  }
}

spec fn Core.has_stored(self, before: Core, address: u32, value: u32) -> Bool {
  address < before.memory.size()
    and @memory.differs_only_at(address, before.memory)
    and @memory.word(address).value == value
    and @memory.ledger(address) == before.memory.ledger(address).overwritten(value)
}

spec fn Core.has_loaded(
  self,
  before: Core,
  address: u32,
  slot: Slot,
  destination: Register,
) -> Bool {
  address < @memory.size()
    and identical(@memory, before.memory)
    and @threads[slot].has_written(before.threads[slot], destination, @memory.word(address).value)
}

// A spawn starts one thread, in the lowest free slot, and only waits if there's none.
spec fn Core.has_spawned(self, before: Core, parent: Slot, entry: u32) -> Bool {
  child = before.free_slots.first_from(0)
  takes_one_slot = every slot in 0..slot_count {
    @free_slots.has(slot) == (before.free_slots.has(slot) and child != slot)
  }

  takes_one_slot
    and if child is some(slot) {
      @has_started(before, parent, slot, entry)
    } else {
      @need(parent) is some(:free_slot)
    }
}

// A halt frees its slot, or hands it to the child of the spawn that has waited longest.
spec fn Core.has_halted(self, before: Core, slot: Slot) -> Bool {
  parent = before.spawners.order.first() else return @free_slots.has(slot)
  @spawners.order == before.spawners.order[1..]
    and before.executing(parent) is some(spawn)
    and @has_started(before, parent, slot, spawn.immediate)
}

spec fn Core.has_started(self, before: Core, parent: Slot, child: Slot, entry: u32) -> Bool {
  @scheduler.is_active(parent)
    and @scheduler.is_active(child)
    and @threads[child].pc == entry
    and @threads[child].registers == before.threads[parent].registers
}

// Time has passed, and the threads, the memory, the banks and the outputs are as they were.
spec fn Core.has_only_waited(self, before: Core) -> Bool {
  identical(self, Core { ..before, cycle: @cycle, scheduler: @scheduler })
}

spec fn Thread.has_written(self, before: Thread, destination: Register, value: u32) -> Bool {
  @registers[0] == 0 and every register in 1..register_count {
    @registers[register] == if register == destination { value } else { before.registers[register] }
  }
}

spec fn Thread.next_pc(self, instruction: Instruction) -> Int {
  left = @registers[instruction.a]
  right = @registers[instruction.b]
  is_taken = match instruction.opcode {
    :jump => true
    :branch_equal => left == right
    :branch_unequal => left != right
    :branch_less => left < right
    :branch_at_least => left >= right
    else => false
  }

  if is_taken { instruction.immediate } else { @pc + 1 }
}

spec fn has_destination(opcode: Opcode) -> Bool { opcode.operands.has(:register_d) }

spec fn uses_memory(opcode: Opcode) -> Bool { opcode is :load | :store | :consume | :produce }
