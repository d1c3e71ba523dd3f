// Runs random programs on the real machine and on the plain model, and compares every cycle.

import barrel { Config, Region, Slot }
import random { Rng }
import ./helpers { Outcome, outcome_of }
import ./model

// Leans toward consume, produce and spawn, and toward a few words, so that threads often meet.
fn random_program(edit rng: Rng, words: Int) -> List<u8> {
  // Each program uses only some opcodes. With all of them, threads deadlock before many can halt.
  palette = List.filled_by(1 + rng.below(12), _ => if rng.chance(0.3) {
    17 + rng.below(3)
  } else {
    rng.below(21)
  })

  // It also uses only a few registers, so that what one instruction writes another often reads.
  registers = List.filled_by(4, n => if n == 0 { u8(0) } else { u8(1 + rng.below(15)) })
  size = 2 + rng.below(24)
  var bytes = List<u8>()

  // Half begin with "spawn 2" and "jump 0", which keeps refilling the core as threads halt.
  if rng.chance(0.5) {
    bytes.extend([19, 0, 0, 0, 2, 0, 0, 0, 10, 0, 0, 0, 0, 0, 0, 0])
  }

  for _ in 0..size {
    opcode = u8(palette[rng.below(palette.size)])
    has_fixed_address = opcode is 15..=18 and rng.chance(0.95)
    a = if has_fixed_address { 0 } else { registers[rng.below(4)] }
    bytes.extend([opcode, registers[rng.below(4)], a, registers[rng.below(4)]])
    immediate = match opcode {
      10..=14 | 19 => rng.below(size)
      15..=18 => rng.below(words)
      else => rng.below(1 << rng.below(33))
    }

    bytes.put_le32(u32(immediate))
  }

  // It ends with a halt, or a jump to the start.
  bytes.put_le64(if rng.chance(0.5) { 0 } else { 10 })
  bytes
}

// Cuts memory into pieces, and makes regions of most of them, in any order.
fn random_regions(edit rng: Rng, memory_words: Int) -> List<Region> {
  var regions = List<Region>(), start = 0
  while start < memory_words {
    words = 1 + rng.below(memory_words - start)
    if rng.chance(0.8) {
      regions.push(Region {
        start,
        words,
        latency: 2 + rng.below(1 << rng.below(8)),
        banks: 1 + rng.below(4),
        stripe: 1 + rng.below(3),
        busy_time: rng.below(2 << rng.below(7)),
      })
    }

    start += words
  }

  rng.shuffle(edit regions)
  regions
}

fn random_config(edit rng: Rng) -> Config {
  Config {
    thread_slots: [1, 2, 3, 8, 64, 65, 100, 128][rng.below(8)],
    pipeline_latency: 2 + rng.below(1 << rng.below(4)),
    memory_latency: 2 + rng.below(1 << rng.below(10)),
    memory_words: 4,
    max_cycles: rng.below(1500),
  }
}

// A run to try. Its output limit and its express slot are left for the test to choose.
data Trial { program: List<u8>, input: List<u32>, config: Config }

fn on_plain_memory(seed: Int) -> Trial {
  var rng = random.new(seed)
  program = random_program(edit rng, 2)
  input = List.filled_by(rng.below(3), _ => u32.wrap(rng.next()))
  Trial { program, input, config: random_config(edit rng) }
}

fn on_regions(seed: Int) -> Trial {
  var rng = random.new(seed)
  memory_words = 1 + rng.below(16)
  program = random_program(edit rng, memory_words)
  input = List.filled_by(rng.below(memory_words + 1), _ => u32.wrap(rng.next()))
  regions = random_regions(edit rng, memory_words)
  Trial { program, input, config: Config { ..random_config(edit rng), memory_words, regions } }
}

// Checks that the machine and the model agree, and returns what they did.
fn compare(trial: Trial, max_outputs: Size? = none, express_slot: Slot? = none) -> Outcome {
  config = Config { ..trial.config, max_outputs, express_slot }
  outcome = outcome_of(trial.program, trial.input, config)
  expect outcome == model.run(trial.program, trial.input, config)
  outcome
}

// An output limit that some of the programs reach, and others don't.
fn low_limit(seed: Int) -> Size { seed.floor_mod(100) }

test "the machine agrees with the model" (seed: Int) { _ = compare(on_plain_memory(seed)) }

test "they agree on programs that end in every way, and that fill the core" {
  set_time_limit(120s)
  outcomes = List.filled_by(1000, seed => compare(on_plain_memory(seed)))
  expect outcomes.any(outcome => outcome.cause is none)
  expect outcomes.any(outcome => outcome.cause is some(:out_of_cycles))
  expect outcomes.any(outcome => outcome.cause is some(:bad_address(_)))
  expect outcomes.any(outcome => outcome.cause is some(:deadlock(waiters)) and waiters.size == 128)
  expect outcomes.any(outcome => outcome.report.slots.get(127) is some(last) and last.threads > 1)
}

test "they agree with any regions" (seed: Int) {
  _ = compare(on_regions(seed), max_outputs: each(none, some(low_limit(seed))))
}

test "they agree on programs that stall, and then end in every way" {
  set_time_limit(120s)
  outcomes = List
    .filled_by(1500, seed => compare(on_regions(seed), max_outputs: low_limit(seed)))
    .filter(outcome => outcome.report.slots.any(usage => usage.stalled > 0))
  expect outcomes.any(outcome => outcome.cause is none)
  expect outcomes.any(outcome => outcome.cause is some(:out_of_cycles))
  expect outcomes.any(outcome => outcome.cause is some(:bad_address(_)))
  expect outcomes.any(outcome => outcome.cause is some(:deadlock(_)))
  expect outcomes.any(outcome => outcome.cause is some(:too_many_outputs(_)))
  expect outcomes.any(outcome => outcome.report.slots.get(127) is some(last) and last.stalled > 0)
}

test "they agree with any express slot" (seed: Int, express_slot: Slot) {
  _ = compare(on_plain_memory(seed), express_slot: express_slot)
  _ = compare(on_regions(seed), low_limit(seed), express_slot)
}

test "they agree where the lane matters, and it never does in a slot that stays empty" {
  set_time_limit(120s)
  express_slot = each(0, 1, 2, 64, 127)
  var has_mattered_in_a_reused_slot = false
  for seed in 0..1500 {
    trial = on_regions(seed)
    plain = compare(trial, low_limit(seed))
    express = compare(trial, low_limit(seed), express_slot)
    threads = express.report.slots.get(express_slot)?.threads else 0
    if threads == 0 { expect express == plain }
    if threads > 1 and express != plain { has_mattered_in_a_reused_slot = true }
  }

  expect has_mattered_in_a_reused_slot
}

test "max_outputs stops a run at the first emit past it, and changes no other run" {
  set_time_limit(120s)
  var has_stopped_a_child = false
  for seed in 0..1000 {
    trial = on_plain_memory(seed)
    unlimited = compare(trial)
    outputs = unlimited.report.outputs
    if outputs.is_empty() { continue }
    expect compare(trial, max_outputs: outputs.size) == unlimited

    limit = seed % outputs.size
    refused = outputs[limit]
    limited = compare(trial, max_outputs: limit)
    expect limited.cause is some(:too_many_outputs(emit)) and emit.slot == refused.slot
    expect limited.report.outputs == outputs[..limit]
    expect limited.trace == unlimited.trace.filter(issue => issue.cycle <= refused.cycle)
    if refused.slot > 0 { has_stopped_a_child = true }
  }

  expect has_stopped_a_child
}
