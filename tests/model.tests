// A plain version of the machine that README.md describes. It shares only the report's types with
// the real one: it reads the bytes itself, looks at every slot in every cycle, and keeps all the
// requests in one list, which it searches from the start. Its banks work and count cycle by cycle.

import barrel {
  BadAddress, BankUsage, Cause, Config, Issue, Need, Output, RegionUsage, Report, SlotUsage,
  TooManyOutputs, Waiter, Word,
}
import ./helpers { Outcome }

data Thread {
  is_alive: Bool = false,
  // None while the thread waits or is stalled, or if there's no thread.
  ready_at: Int? = none,
  // The cycle of its latest issue.
  issued_at: Int? = none,
  pc: Size = 0,
  registers: [u32; 16] = [0; 16],
}

data Fields { opcode: u8, d: u8, a: u8, b: u8, immediate: Int }

// An access that has reached a bank, and hasn't started.
data Access { slot: Int, region: Int, bank: Int }

data Model {
  program: List<u8>,
  config: Config,
  threads: List<Thread>,
  requests: List<Waiter> = [],
  accesses: List<Access> = [],
  // For each region and bank, the cycles of work that it has left.
  work_left: List<List<Int>>,
  trace: List<Issue> = [],
  report: Report,
  cause: Cause? = none,
}

pub fn run(program: [u8], input: [u32], config: Config) -> Outcome {
  var memory = input.map(value => Word { value, is_full: true })
  memory.grow_to(config.memory_words, Word { value: 0, is_full: false })
  slots = List.filled(config.thread_slots, SlotUsage {})
  threads = List.filled(config.thread_slots, Thread {})
  regions = config.regions.map(region => RegionUsage {
    region,
    banks: List.filled(region.banks, BankUsage {}),
  })

  var model = Model {
    program,
    config,
    threads,
    work_left: config.regions.map(region => List.filled(region.banks, 0)),
    report: Report { outputs: [], memory, cycles: 0, slots, regions },
  }

  model.threads[0] = Thread { is_alive: true, ready_at: 0 }
  model.report.slots[0].threads = 1
  while model.cause is none and model.threads.any(thread => thread.is_alive) { model.step() }
  Outcome { trace: model.trace, report: model.report, cause: model.cause }
}

fn Model.step(edit self) {
  if @threads.all(thread => thread.ready_at is none) and @accesses.is_empty() {
    @cause = :deadlock(@requests.sorted_by(request => request.slot))
  } else if @config.max_cycles == @report.cycles {
    @cause = :out_of_cycles
  } else {
    if @next_ready() is some(slot) { @issue(slot) }
    while @requests.find_where(request => @is_met(request.need)) is some(oldest) {
      @serve(@requests.remove(oldest))
    }

    @run_banks()
    for request in @requests { @report.slots[request.slot].waited += 1 }
    @report.cycles += 1
  }
}

fn Model.next_ready(self) -> Int? {
  express = @config.express_slot
  if express is some(slot) and slot < @threads.size and @may_go_first(@threads[slot]) {
    return slot
  }

  last_scanned = @trace.last_where(issue => issue.slot != express)
  start = if last_scanned is some(issue) { issue.slot + 1 } else { 0 }
  for step in 0..@threads.size {
    slot = (start + step) % @threads.size
    if slot != express and @threads[slot].is_ready_by(@report.cycles) { return slot }
  }

  none
}

// Rule 5: it may not if another thread has been ready ever since its last issue.
fn Model.may_go_first(self, thread: Thread) -> Bool {
  if not thread.is_ready_by(@report.cycles) { return false }
  issued_at = thread.issued_at else return true
  not @threads.any(other => other.is_ready_by(issued_at))
}

fn Thread.is_ready_by(self, cycle: Int) -> Bool { @ready_at is some(ready) and ready <= cycle }

fn Model.fetch(self, pc: Size) -> Fields {
  bytes = @program[pc * 8..]
  Fields { opcode: bytes[0], d: bytes[1], a: bytes[2], b: bytes[3], immediate: bytes.load_le32(4) }
}

fn Model.write(edit self, slot: Int, register: u8, value: i128) {
  if register != 0 { @threads[slot].registers[register] = u32.wrap(value) }
}

fn Model.issue(edit self, slot: Int) {
  cycle = @report.cycles
  pc = @threads[slot].pc
  Fields { opcode, d, a, b, immediate } = @fetch(pc)
  left = i128(@threads[slot].registers[a])
  right = i128(@threads[slot].registers[b])
  value = u32.wrap(right + immediate)
  address = u32.wrap(left + immediate)
  uses_memory = opcode is 15..=18

  @trace.push(Issue { cycle, slot, pc })
  @report.slots[slot].issued += 1
  @threads[slot].pc += 1
  @threads[slot].issued_at = cycle
  @threads[slot].ready_at = cycle + @config.pipeline_latency
  if uses_memory and address >= @config.memory_words {
    @cause = :bad_address(BadAddress { slot, pc, address })
    return
  }

  match opcode {
    0 => @threads[slot] = Thread {}
    1..=9 => @write(slot, d, arithmetic(opcode, left, value))
    10..=14 => if [true, left == right, left != right, left < right, left >= right][opcode - 10] {
      @threads[slot].pc = immediate
    }
    15 => {
      @write(slot, d, @report.memory[address].value)
      @access(slot, address)
    }
    16 => {
      @report.memory[address].value = u32(right)
      @access(slot, address)
    }
    17 => @request(slot, pc, :full_word(address))
    18 => @request(slot, pc, :empty_word(address))
    19 => @request(slot, pc, :free_slot)
    20 => if @config.max_outputs is some(limit) and @report.outputs.size >= limit {
      @cause = :too_many_outputs(TooManyOutputs { slot, pc })
    } else {
      @report.outputs.push(Output { cycle, slot, value })
    }
    else => panic("the model is only given valid programs")
  }
}

fn arithmetic(opcode: u8, left: i128, right: i128) -> i128 {
  match opcode {
    1 => right
    2 => left + right
    3 => left - right
    4 => left * right
    5 => left & right
    6 => left | right
    7 => left ^ right
    8 => left * Int(2).pow(Int(right % 32))
    else => left / Int(2).pow(Int(right % 32))
  }
}

fn Model.request(edit self, slot: Int, pc: Size, need: Need) {
  @threads[slot].ready_at = none
  @requests.push(Waiter { slot, pc, since: @report.cycles, need })
}

fn Model.is_met(self, need: Need) -> Bool {
  match need {
    :full_word(address) => @report.memory[address].is_full
    :empty_word(address) => not @report.memory[address].is_full
    :free_slot => @threads.any(thread => not thread.is_alive)
  }
}

fn Model.serve(edit self, request: Waiter) {
  slot = request.slot
  fields = @fetch(request.pc)
  match request.need {
    :full_word(address) => {
      @write(slot, fields.d, @report.memory[address].value)
      @report.memory[address].is_full = false
      @access(slot, address)
    }
    :empty_word(address) => {
      @report.memory[address] = Word { value: @threads[slot].registers[fields.b], is_full: true }
      @access(slot, address)
    }
    :free_slot => {
      @threads[slot].ready_at = @report.cycles + @config.pipeline_latency
      child = @threads.find_where(thread => not thread.is_alive) else panic("the need was met")
      @threads[child] = Thread { ..@threads[slot], pc: fields.immediate, issued_at: none }
      @report.slots[child].threads += 1
    }
  }
}

fn Model.access(edit self, slot: Int, address: Int) {
  @threads[slot].ready_at = @report.cycles + @config.memory_latency
  for index, region in @config.regions {
    offset = address - region.start
    if 0 <= offset < region.words {
      bank = offset.floor_div(region.stripe).floor_mod(region.banks)
      @threads[slot].ready_at = none
      @accesses.push(Access { slot, region: index, bank })
      @report.regions[index].banks[bank].accesses += 1
    }
  }
}

fn Model.run_banks(edit self) {
  for access in replace(edit @accesses, []) {
    Access { slot, region, bank } = access
    if @work_left[region][bank] == 0 {
      @work_left[region][bank] = @config.regions[region].busy_time
      @threads[slot].ready_at = @report.cycles + @config.regions[region].latency
    } else {
      @accesses.push(access)
      @report.regions[region].banks[bank].stalled += 1
      @report.slots[slot].stalled += 1
    }
  }

  for region in 0..@work_left.size {
    for bank in 0..@work_left[region].size {
      if @work_left[region][bank] > 0 {
        @work_left[region][bank] -= 1
        @report.regions[region].banks[bank].busy += 1
      }
    }
  }
}
