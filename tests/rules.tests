// Checks the rules in NOTES.md from outside, on traces of many threads that share one word.

import barrel { Config, Issue, Region, Report, Slot }

type Pairs = Int where 1 <= it <= 63
type FewPairs = Int where 1 <= it <= 8
type LowSlot = Int where 0 <= it <= 16
type ShortLatency = Int where 2 <= it <= 40
type ShortBusyTime = Int where 0 <= it <= 60

const rounds = 3

// A producer sends its slot's number plus 1000 for each earlier round, so every value is different.
// The threads pause between rounds for a time that the seed decides, which mixes up their arrivals.
fn source(pairs: Pairs, seed: u32) -> Text {
  """
    jump start
    send: produce r2, [0]
      jump pause
    receive: consume r2, [0]
      emit r2
    pause: mul r3, r3, 0x9e3779b1
      add r3, r3, r1
      shr r4, r3, 29
    spin: sub r4, r4, 1
      blt r4, r5, spin
      beq r6, r5, done
      add r2, r6, r1
      add r6, r6, 1000
      and r4, r1, 1
      beq r4, r0, send
      jump receive
    done: consume r0, [1]  ; Nobody halts until all have started, so each thread has its own slot.
      produce r0, [1]
      halt
    start: move r3, {seed}
      move r5, {rounds * 1000}
      move r7, {pairs * 2}
    next: add r1, r1, 1
      spawn pause
      blt r1, r7, next
      produce r0, [1]
      halt
    """
}

const send_pc = 1
const receive_pc = 3

// The accesses to word 1, whose timing these tests don't follow.
const exit_pcs = [16, 17, 25]

data Run { config: Config, trace: List<Issue>, report: Report }

fn traced(
  pairs: Pairs,
  seed: u32,
  pipeline_latency: Int,
  memory_latency: Int,
  regions: [Region] = [],
  express_slot: Slot? = none,
) -> Run {
  config = Config {
    pipeline_latency,
    memory_latency,
    memory_words: 2,
    max_cycles: 200_000,
    regions,
    express_slot,
  }

  var trace = List<Issue>()
  report =
    barrel.run_traced(barrel.assemble(source(pairs, seed)), [], config, issue => trace.push(issue))
  Run { config, trace, report }
}

fn Run.issues_at(self, pc: Size) -> List<Issue> { @trace.filter(issue => issue.pc == pc) }

// Rules 1 and 2: the nth consume to arrive gets the value of the nth produce to arrive.
fn Run.check_values(self, pairs: Pairs) {
  var turns = [0; 128], sent = List<Int>(), received = List<Int>()
  for issue in @issues_at(send_pc) {
    sent.push(issue.slot + 1000 * turns[issue.slot])
    turns[issue.slot] += 1
  }

  for issue in @issues_at(receive_pc) {
    emitted = @report.outputs.filter(output => output.slot == issue.slot)
    received.push(emitted[turns[issue.slot]].value)
    turns[issue.slot] += 1
  }

  expect Set.of(received).size == pairs * rounds
  expect received == sent
}

// Works out when each produce and consume completes, by the cycle in which it issued. They take
// effect alternately, each once it has issued and the one before has taken effect.
//
// Rule 9: in a region, each starts as soon as the bank has finished the one before.
fn Run.completions(self) -> Map<Int, Int> {
  var completions = Map<Int, Int>(), effect = 0, free_at = 0
  region = @config.regions.first()
  receives = @issues_at(receive_pc)
  for n, send in @issues_at(send_pc) {
    for issue in [send, receives[n]] {
      effect = max(effect, issue.cycle)
      start = max(effect, free_at)
      free_at = start + (region?.busy_time else 0)
      completions[issue.cycle] = start + (region?.latency else @config.memory_latency)
    }
  }

  completions
}

// Rules 3 to 5: a thread doesn't issue before it's ready, and every cycle from then until it does
// goes to a different thread.
fn Run.check_timing(self) {
  completions = @completions()
  var ready_at: [Int?; 128] = [none; 128]
  for position, issue in @trace {
    if ready_at[issue.slot] is some(ready) {
      delay = issue.cycle - ready
      expect delay >= 0
      expect @trace[position - delay].cycle == ready
      expect Set.of(@trace[position - delay..position].map(other => other.slot)).size == delay
    }

    ready_at[issue.slot] = if exit_pcs.has(issue.pc) {
      none
    } else {
      completions.get(issue.cycle) else (issue.cycle + @config.pipeline_latency)
    }
  }
}

test "the rules hold for a few threads" (
  pairs: FewPairs,
  seed: u32,
  pipeline_latency: ShortLatency,
  memory_latency: ShortLatency,
) {
  run = traced(pairs, seed, pipeline_latency, memory_latency)
  run.check_values(pairs)
  run.check_timing()
}

test "the rules hold for 127 threads" {
  run = traced(63, 1, each(2, 150), each(2, 100))
  run.check_values(63)
  run.check_timing()
}

test "the rules hold for a few threads that share a bank" (
  pairs: FewPairs,
  seed: u32,
  pipeline_latency: ShortLatency,
  latency: ShortLatency,
  busy_time: ShortBusyTime,
) {
  run = traced(pairs, seed, pipeline_latency, 100, [
    Region { start: 0, words: 1, latency, busy_time },
  ])
  run.check_values(pairs)
  run.check_timing()
}

test "the rules hold for 127 threads that share a bank" {
  region = Region { start: 0, words: 1, latency: each(2, 100), busy_time: each(1, 200) }
  run = traced(63, 1, 4, 100, [region])
  run.check_values(63)
  run.check_timing()
  expect run.report.regions[0].banks[0].stalled > 0
}

// Rule 10 too, since these checks go only by the order in which threads arrive.
test "the rules hold for a few threads, with an express slot" (
  pairs: FewPairs,
  seed: u32,
  pipeline_latency: ShortLatency,
  latency: ShortLatency,
  busy_time: ShortBusyTime,
  express_slot: LowSlot,
) {
  region = Region { start: 0, words: 1, latency, busy_time }
  run = traced(pairs, seed, pipeline_latency, 100, [region], express_slot)
  run.check_values(pairs)
  run.check_timing()
}

test "the rules hold for 127 threads, with an express slot" {
  region = Region { start: 0, words: 1, latency: 2, busy_time: each(0, 20) }
  run = traced(63, 1, 2, 100, [region], each(0, 1, 64, 126))
  run.check_values(63)
  run.check_timing()
}
