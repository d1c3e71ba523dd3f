// The processor's main loop, and what each instruction does.
//
// An instruction takes effect in the cycle in which it issues, and its latency only delays its own
// thread. So does a stall at a bank, which never changes the order in which words are read or
// written.
//
// Once a run has started, only its outputs grow, so each other step claims that it never allocates.
//
// The claims here use terms that this module's parts define. Those have no code that runs.

import ../program/format { Instruction, Opcode, Program, Register, is_runnable, register_count }
import ./bank { max_accesses, max_accesses_per_cycle }
import ./config { Config, longest_run }
import ./memory { Memory }
import ./queue { Links, Queue }
import ./region_banks { Banks, region_at }
import ./report {
  BadAddress, Cause, Issue, Need, Output, Report, TooManyOutputs, Unfinished, Waiter,
}
import ./scheduler { Scheduler }
import ./slots { Slot, SlotSet, slot_count }
import ./timeline { turn_count }
import ./usage { SlotUsage, lists_regions }

part effects, endings, invariants

// A SlotUsage without stalled, which the banks count. That keeps a Thread to 128 bytes, so that the
// main loop can find one with a shift.
type Counts { threads: Int = 0, issued: Int = 0, waited: Int = 0 }

type Thread {
  registers: [u32; register_count] = [0; register_count],
  pc: Size = 0,
  usage: Counts = Counts {},
  waiting: Waiter? = none,
}

// The number of the instruction that's being executed. pc moves past it as soon as it issues.
fn Thread.executing_pc(self) -> Int { @pc - 1 }

// r0 always holds 0. Undoing a write to it is cheaper than testing for one.
fn Thread.set(edit self, register: Register, value: u32) {
  @registers[register] = value
  @registers[0] = 0
}

type Core {
  code: List<Instruction>,
  config: Config,
  cycle: Int = 0,
  threads: [Thread; slot_count] = [Thread {}; slot_count],
  free_slots: SlotSet,
  // The threads whose spawn is waiting. While there are any, no slot is free.
  spawners: Queue = Queue.empty(),
  spawner_links: Links = Links.new(),
  scheduler: Scheduler,
  memory: Memory,
  banks: Banks,
  outputs: List<Output> = [],
}

pub fn run(take program: Program, input: [u32], config: Config, on_issue: fn(Issue)) -> Report
    fails Unfinished {
  require input.size <= config.memory_words
  claim never panics
  claim if succeeds { config.allows_report(result) }
  claim if fails stop { config.allows_report(stop.report) and config.explains(stop) }

  // The core runs once, from the start, and the caller is told how that ended.
  claim before Core.run_cycles(started, _) { started.is_at_start(program.code, input, config) }
  claim Core.run_cycles.calls.size == 1
  claim every Core.run_cycles(ended, _) returned _ { succeeds and ended.is_shown_by(result) }
  claim every Core.run_cycles(ended, _) failed cause {
    if fails stop { stop.cause == cause and ended.is_shown_by(stop.report) } else { false }
  }

  var free_slots = SlotSet.empty()
  for slot in 1..config.thread_slots {
    invariant every other in 0..slot_count { free_slots.has(other) == (1 <= other < slot) }

    free_slots.add(slot)
  }

  var core = Core {
    code: program.code,
    config,
    free_slots,
    scheduler: Scheduler.new(config.longest_delay(), config.express_slot),
    memory: Memory.new(config.memory_words, input),
    banks: Banks.new(config.regions),
  }

  core.threads[0].usage.threads = 1
  core.run_cycles(on_issue) catch cause { fail Unfinished { cause, report: core.into_report() } }

  core.into_report()
}

fn Core.run_cycles(edit self, on_issue: fn(Issue)) fails Cause {
  proved require @cycle == 0, @is_sound(0), @scheduler.timeline == [none]
  proved require every thread in @threads { thread.usage.issued == 0 }
  claim never panics
  claim terminates
  claim @code == old @code and @config == old @config
  claim @fits_config() and @cycle <= @config.cycle_limit()
  claim every thread in @threads { thread.counts_fit(@cycle) }
  claim @issues_are_counted()
  claim @banks.last_arrival() <= @cycle

  // An instruction that fails stops the run, so no output is dropped silently.
  claim every Core.issue(_, _) failed fault {
    if fails cause { cause == fault } else { false }
  }

  // A run finishes only once every thread has halted, and stops early only for the cause it gives.
  claim if succeeds {
    every slot in 0..@config.thread_slots { @free_slots.has(slot) }
  }

  claim if fails :out_of_cycles { @cycle == @config.cycle_limit() and @scheduler.has_work() }
  claim if fails :bad_address(bad) { bad.address >= @config.memory_words }
  claim if fails :too_many_outputs(emit) {
    @outputs.size == @config.max_outputs and @has_just_issued(emit)
  }

  claim if fails :deadlock(stuck) {
    not @scheduler.has_work()
      and (every slot in 0..slot_count { not @is_stalled(slot) })
      and not stuck.is_empty()
      and (every waiter in stuck { @is_stuck(waiter) })
      and every thread in @threads {
        if thread.waiting is some(waiter) { stuck.has(waiter) }
      }
  }

  max_cycles = @config.max_cycles else longest_run
  spec var after_issue = self
  while @scheduler.has_work() {
    // Between one instruction and the next, nothing changes but the time.
    invariant @has_only_waited(after_issue)
    invariant 0 <= @cycle <= max_cycles and @is_sound(@cycle)
    invariant @scheduler.timeline[@cycle] is none
    invariant every thread in @threads { thread.usage.issued <= @cycle }
    decreases max_cycles - @cycle

    if @cycle == max_cycles { fail :out_of_cycles }
    if @scheduler.pick() is some(slot) {
      on_issue(Issue { cycle: @cycle, slot, pc: @threads[slot].pc })

      // Each instruction starts from what the one before it left.
      prove @has_only_waited(after_issue)
      @issue(slot) catch cause {
        @cycle += 1  // The instruction at fault used this cycle.
        fail cause
      }

      spec after_issue = self
    } else {
      @cycle += @scheduler.skip_quiet_cycles(max_cycles - @cycle - 1)
    }

    @scheduler.tick()
    @cycle += 1
  }

  waiters = @threads.filter_map(thread => thread.waiting)
  if not waiters.is_empty() { fail :deadlock(waiters) }
}

fn Core.issue(edit self, slot: Slot) fails Cause {
  proved require @is_issuing(slot)
  proved require @threads[slot].pc < @code.size, @threads[slot].usage.issued <= @cycle
  spec pc = (old @threads)[slot].pc
  spec instruction = (old @code)[pc]
  spec word = (old @threads)[slot].registers[instruction.a] +% instruction.immediate
  spec operand = (old @threads)[slot].registers[instruction.b]

  claim never panics
  claim if uses_memory(instruction.opcode) and word >= @config.memory_words {
    fails :bad_address(bad) and bad == BadAddress { slot, pc, address: word }
  } else if instruction.opcode == :emit and not @config.allows_outputs(old @outputs.size + 1) {
    fails :too_many_outputs(emit) and emit == TooManyOutputs { slot, pc }
  } else {
    succeeds
  }

  claim if fails { identical(@memory, old @memory) }

  // The thread moves on, and only its destination register can change. A halt is left out because
  // a waiting spawn may take over its slot.
  claim @threads[slot].pc == (old @threads)[slot].next_pc(instruction)
    or instruction.opcode == :halt
  claim every register in 1..register_count {
    @threads[slot].registers[register] == (old @threads)[slot].registers[register]
      or (has_destination(instruction.opcode) and register == instruction.d)
      or instruction.opcode == :halt
  }

  claim if succeeds {
    match instruction.opcode {
      :load => @has_loaded(old self, word, slot, instruction.d)
      :store => @has_stored(old self, word, operand)
      :consume => @has_consumed(old self, word, slot)
      :produce => @has_produced(old self, word, operand)
      :spawn => @has_spawned(old self, slot, instruction.immediate)
      :halt => @has_halted(old self, slot)
      else => @scheduler.is_active(slot)
    }
  }

  // An emit adds its value unless it stops the run, and nothing else changes the outputs.
  claim @outputs
    == if succeeds and instruction.opcode == :emit {
      old @outputs + [Output { cycle: @cycle, slot, value: operand +% instruction.immediate }]
    } else {
      old @outputs
    }

  claim uses_memory(instruction.opcode) or identical(@memory, old @memory)
  claim @follows_rules(
    old self,
    slot,
    instruction.opcode,
    if uses_memory(instruction.opcode) { word } else { none },
  )
  claim @scheduler.timeline == old @scheduler.timeline
  claim @code == old @code, @config == old @config, @cycle == old @cycle
  claim if succeeds { @is_sound(@cycle + 1) } else { @is_issuing(slot) }
  claim every other in 0..slot_count {
    @threads[other].usage.issued == (old @threads)[other].usage.issued + Int(other == slot)
  }

  edit thread = @threads[slot]
  Instruction { opcode, d, a, b, immediate } = @code[thread.pc]
  thread.pc += 1
  thread.usage.issued += 1
  left = thread.registers[a]
  right = thread.registers[b]
  value = right +% immediate
  address = left +% immediate

  prove @is_issuing(slot)

  // The arms that return decide for themselves when the thread goes on.
  match opcode {
    :move => thread.set(d, value)
    :add => thread.set(d, left +% value)
    :subtract => thread.set(d, left -% value)
    :multiply => thread.set(d, left *% value)
    :bit_and => thread.set(d, left & value)
    :bit_or => thread.set(d, left | value)
    :bit_xor => thread.set(d, left ^ value)
    :shift_left => thread.set(d, left <<% (value % 32))
    :shift_right => thread.set(d, left >> (value % 32))
    :jump => thread.pc = immediate
    :branch_equal => if left == right { thread.pc = immediate }
    :branch_unequal => if left != right { thread.pc = immediate }
    :branch_less => if left < right { thread.pc = immediate }
    :branch_at_least => if left >= right { thread.pc = immediate }
    :emit => @emit(slot, value)
    :load => return @load(slot, @address_in_memory(slot, address), d)
    :store => return @store(slot, @address_in_memory(slot, address), right)
    :consume => return @consume(slot, @address_in_memory(slot, address), d)
    :produce => return @produce(slot, @address_in_memory(slot, address), right)
    :spawn => return @spawn(slot, immediate)
    :halt => return @halt(slot)
  }

  @scheduler.launch(slot, @config.pipeline_latency)
}

// Returns the address if memory has a word there, and otherwise stops the run.
fn Core.address_in_memory(self, slot: Slot, address: u32) -> u32 fails Cause {
  if address >= @memory.size() {
    fail :bad_address(BadAddress { slot, pc: @threads[slot].executing_pc(), address })
  }

  address
}

fn Core.emit(edit self, slot: Slot, value: u32) fails Cause {
  if @outputs.size == @config.max_outputs {
    fail :too_many_outputs(TooManyOutputs { slot, pc: @threads[slot].executing_pc() })
  }

  @outputs.push(Output { cycle: @cycle, slot, value })
}

inline fn Core.load(edit self, slot: Slot, address: u32, destination: Register) {
  proved require @is_executing(slot, :load), address < @memory.size()
  proved require destination == @executing(slot)?.d
  claim never panics
  claim never allocates
  claim @has_executed(old self)
  claim @follows_rules(old self, slot, :load, address)
  claim @has_loaded(old self, address, slot, destination)

  @deliver(slot, address, destination, @memory.word(address).value)
}

inline fn Core.store(edit self, slot: Slot, address: u32, value: u32) {
  proved require @is_executing(slot, :store), address < @memory.size()
  claim never panics
  claim never allocates
  claim @has_executed(old self)
  claim @follows_rules(old self, slot, :store, address)
  claim @has_stored(old self, address, value)

  @memory.store(address, value)
  @launch_access(slot, address)
}

fn Core.consume(edit self, slot: Slot, address: u32, destination: Register) {
  proved require @is_executing(slot, :consume), address < @memory.size()
  proved require destination == @executing(slot)?.d
  claim never panics
  claim never allocates
  claim @has_executed(old self)
  claim @follows_rules(old self, slot, :consume, address)
  claim @has_consumed(old self, address, slot)

  match @memory.consume(address, slot) {
    :waits => @begin_wait(slot, :full_word(address))
    :took(value) => @deliver(slot, address, destination, value)
    :took_and_served(value, producer) => {
      @deliver(slot, address, destination, value)
      _ = @end_wait(producer)
      @launch_access(producer, address)
      proof front_was_served(old self, self, address, producer)
    }
  }
}

fn Core.produce(edit self, slot: Slot, address: u32, value: u32) {
  proved require @is_executing(slot, :produce), address < @memory.size()
  claim never panics
  claim never allocates
  claim @has_executed(old self)
  claim @follows_rules(old self, slot, :produce, address)
  claim @has_produced(old self, address, value)

  match @memory.produce(address, slot, value) {
    :waits => @begin_wait(slot, :empty_word(address))
    :stored => @launch_access(slot, address)
    :served(consumer) => {
      @launch_access(slot, address)
      consume = @code[@end_wait(consumer)]
      @deliver(consumer, address, consume.d, value)
      proof front_was_served(old self, self, address, consumer)
      prove @threads_are_placed(none)
      prove @spawners_agree()
      prove @stays_in_code(none)
      prove @banks_agree()
    }
  }
}

// Sends a value from memory back to a thread.
inline fn Core.deliver(edit self, slot: Slot, address: u32, destination: Register, value: u32) {
  proved require @can_access(slot)

  @threads[slot].set(destination, value)
  @launch_access(slot, address)
}

// Puts a thread's access in flight, once it has taken effect. A bank takes accesses in the order of
// these calls, so an instruction's own has to come before that of a waiter that it serves.
//
// This is inline, as are deliver, load and store, so that a run with no regions stays as fast.
inline fn Core.launch_access(edit self, slot: Slot, address: u32) {
  proved require @can_access(slot)

  delay = if @banks.region_of(address) is some(index) {
    @banks.access(index, slot, address, @cycle)
  } else {
    @config.memory_latency
  }

  @scheduler.launch(slot, delay)
}

fn Core.spawn(edit self, parent: Slot, entry: u32) {
  proved require @is_executing(parent, :spawn), entry < @code.size
  claim never panics
  claim never allocates
  claim @has_executed(old self)
  claim @follows_rules(old self, parent, :spawn, none)
  claim @has_spawned(old self, parent, entry)
  claim identical(@memory, old @memory)

  child = @free_slots.first_from(0) else {
    @spawners.push(parent, edit @spawner_links)
    @begin_wait(parent, :free_slot)
    prove @spawners_agree()
    prove @queues_are_ordered()
    return
  }

  @free_slots.remove(child)
  @start_child(parent, child, entry)
  prove @threads_are_placed(none)
  prove @spawners_agree()
  prove @stays_in_code(none)
}

fn Core.halt(edit self, slot: Slot) {
  proved require @is_executing(slot, :halt)
  claim never panics
  claim never allocates
  claim @has_executed(old self)
  claim @follows_rules(old self, slot, :halt, none)
  claim @has_halted(old self, slot)
  claim identical(@memory, old @memory)

  parent = @spawners.pop(@spawner_links) else return @free_slots.add(slot)
  proof first_spawner_is_oldest(old self, parent)
  spawn = @code[@end_wait(parent)]
  @start_child(parent, slot, spawn.immediate)
  prove @threads_are_placed(none)
  prove @spawners_agree()
  prove @word_queues_agree()
  prove @queues_are_ordered()
  prove @serves_in_order(old self)
  prove @stays_in_code(none)
}

// The child's delay also covers the halt that may still be in flight in its slot.
fn Core.start_child(edit self, parent: Slot, child: Slot, entry: u32) {
  proved require child != parent
  proved require not @scheduler.is_active(child) and not @scheduler.is_active(parent)

  @threads[child].registers = @threads[parent].registers
  @threads[child].pc = entry
  @threads[child].usage.threads += 1
  @scheduler.launch(child, @config.pipeline_latency, is_new: true)
  @scheduler.launch(parent, @config.pipeline_latency)
}

fn Core.begin_wait(edit self, slot: Slot, need: Need) {
  edit thread = @threads[slot]
  thread.waiting = Waiter { slot, pc: thread.executing_pc(), since: @cycle, need }
}

// Returns the number of the instruction that the thread was waiting in.
fn Core.end_wait(edit self, slot: Slot) -> Size {
  edit thread = @threads[slot]
  waiter = thread.waiting.take() else panic("a thread is served once for each wait")
  thread.usage.waited += @cycle - waiter.since
  waiter.pc
}

fn Core.into_report(take self) -> Report {
  proved require every thread in @threads { thread.counts_fit(@cycle) }
  proved require @banks.last_arrival() <= @cycle
  claim never panics
  claim @is_shown_by(result)

  // A wait that the end of the run cut short counts too.
  for slot in 0..slot_count {
    if @threads[slot].waiting is not none { _ = @end_wait(slot) }
  }

  memory = List.filled_by(@memory.size(), address => @memory.word(address))
  slots = List.filled_by(@config.thread_slots, slot => {
    Counts { threads, issued, waited } = @threads[slot].usage
    SlotUsage { threads, issued, waited, stalled: @banks.stalled(slot, @cycle) }
  })

  Report { memory, cycles: @cycle, slots, regions: @banks.usage(@cycle), outputs: take @outputs }
}
