// Checks the rules in NOTES.md from outside, on traces of many threads that share one word.

import barrel { Config, Issue, Region }
import ./helpers { Outcome, traced }

type Pairs = Int where 1 <= it <= 63
type FewPairs = Int where 1 <= it <= 8
type LowSlot = Int where 0 <= it <= 16
type ShortLatency = Int where 2 <= it <= 40
type ShortBusyTime = Int where 0 <= it <= 60

const rounds = 3

// A producer sends its slot's number plus 1000 for each earlier round, so every value is different.
// The threads pause between rounds for a time that the seed decides, which mixes up their arrivals.
fn source(pairs: Pairs, seed: u32) -> Text {
  """
    jump start
    send: produce r2, [0]
      jump pause
    receive: consume r2, [0]
      emit r2
    pause: mul r3, r3, 0x9e3779b1
      add r3, r3, r1
      shr r4, r3, 29
    spin: sub r4, r4, 1
      blt r4, r5, spin
      beq r6, r5, done
      add r2, r6, r1
      add r6, r6, 1000
      and r4, r1, 1
      beq r4, r0, send
      jump receive
    done: consume r0, [1]  ; Nobody halts until all have started, so each thread has its own slot.
    pass_on: produce r0, [1]
      halt
    start: move r3, {seed}
      move r5, {rounds * 1000}
      move r7, {pairs * 2}
    next: add r1, r1, 1
      spawn pause
      blt r1, r7, next
    release: produce r0, [1]
      halt
    """
}

// The number of the instruction that has this label, which is the immediate of a jump to it.
fn pc_of(label: Str) -> Size {
  program = barrel.assemble("{source(1, 0)}\njump {label}")
  program.load_le32(program.size - 4)
}

const send_pc = pc_of("send")
const receive_pc = pc_of("receive")

// The accesses to word 1, whose timing these tests don't follow.
const exit_pcs = [pc_of("done"), pc_of("pass_on"), pc_of("release")]

const two_words = Config { memory_words: 2, max_cycles: 200_000 }

// A region of just the word that the threads share.
fn shared_bank(latency: Int, busy_time: Int) -> List<Region> {
  [Region { start: 0, words: 1, latency, busy_time }]
}

// Runs this many producers and as many consumers, and checks the rules on what they did.
fn check_rules(config: Config, pairs: Pairs, seed: u32 = 1) -> Outcome {
  run = traced(source(pairs, seed), config: config)
  check_values(run, pairs)
  check_timing(run, config)
  run
}

fn issues_at(run: Outcome, pc: Size) -> List<Issue> { run.trace.filter(issue => issue.pc == pc) }

// Rules 1 and 2: the nth consume to arrive gets the value of the nth produce to arrive.
fn check_values(run: Outcome, pairs: Pairs) {
  var turns = [0; 128], sent = List<Int>(), received = List<Int>()
  for issue in issues_at(run, send_pc) {
    sent.push(issue.slot + 1000 * turns[issue.slot])
    turns[issue.slot] += 1
  }

  for issue in issues_at(run, receive_pc) {
    emitted = run.report.outputs.filter(output => output.slot == issue.slot)
    received.push(emitted[turns[issue.slot]].value)
    turns[issue.slot] += 1
  }

  expect Set.of(received).size == pairs * rounds
  expect received == sent
}

// Works out when each produce and consume completes, by the cycle in which it issued. They take
// effect alternately, each once it has issued and the one before has taken effect.
//
// Rule 9: in a region, each starts as soon as the bank has finished the one before.
fn completions_of(run: Outcome, config: Config) -> Map<Int, Int> {
  var completions = Map<Int, Int>(), effect = 0, free_at = 0
  region = config.regions.first()
  receives = issues_at(run, receive_pc)
  for n, send in issues_at(run, send_pc) {
    for issue in [send, receives[n]] {
      effect = max(effect, issue.cycle)
      start = max(effect, free_at)
      free_at = start + (region?.busy_time else 0)
      completions[issue.cycle] = start + (region?.latency else config.memory_latency)
    }
  }

  completions
}

// Rules 3 to 5: a thread doesn't issue before it's ready, and every cycle from then until it does
// goes to a different thread.
fn check_timing(run: Outcome, config: Config) {
  completions = completions_of(run, config)
  var ready_at: [Int?; 128] = [none; 128]
  for position, issue in run.trace {
    if ready_at[issue.slot] is some(ready) {
      delay = issue.cycle - ready
      expect delay >= 0
      expect run.trace[position - delay].cycle == ready
      expect Set.of(run.trace[position - delay..position].map(other => other.slot)).size == delay
    }

    ready_at[issue.slot] = if exit_pcs.has(issue.pc) {
      none
    } else {
      completions.get(issue.cycle) else (issue.cycle + config.pipeline_latency)
    }
  }
}

test "the rules hold for a few threads" (
  pairs: FewPairs,
  seed: u32,
  pipeline_latency: ShortLatency,
  memory_latency: ShortLatency,
) {
  _ = check_rules(Config { ..two_words, pipeline_latency, memory_latency }, pairs, seed)
}

test "the rules hold for 127 threads" {
  config = Config { ..two_words, pipeline_latency: each(2, 150), memory_latency: each(2, 100) }
  _ = check_rules(config, pairs: 63)
}

test "the rules hold for a few threads that share a bank" (
  pairs: FewPairs,
  seed: u32,
  pipeline_latency: ShortLatency,
  latency: ShortLatency,
  busy_time: ShortBusyTime,
) {
  regions = shared_bank(latency, busy_time)
  _ = check_rules(Config { ..two_words, pipeline_latency, regions }, pairs, seed)
}

test "the rules hold for 127 threads that share a bank" {
  regions = shared_bank(latency: each(2, 100), busy_time: each(1, 200))
  run = check_rules(Config { ..two_words, regions }, pairs: 63)
  expect run.report.regions[0].banks[0].stalled > 0
}

// Rule 10 too, since these checks go only by the order in which threads arrive.
test "the rules hold for a few threads, with an express slot" (
  pairs: FewPairs,
  seed: u32,
  pipeline_latency: ShortLatency,
  latency: ShortLatency,
  busy_time: ShortBusyTime,
  express_slot: LowSlot,
) {
  regions = shared_bank(latency, busy_time)
  _ = check_rules(Config { ..two_words, pipeline_latency, regions, express_slot }, pairs, seed)
}

test "the rules hold for 127 threads, with an express slot" {
  regions = shared_bank(latency: 2, busy_time: each(0, 20))
  config = Config { ..two_words, pipeline_latency: 2, regions, express_slot: each(0, 1, 64, 126) }
  _ = check_rules(config, pairs: 63)
}
