// The limit on how many values a run may emit.

import barrel { Config, Issue, TooManyOutputs }
import ./helpers { finished, traced_unfinished, unfinished }

const runaway = "top: emit 1\njump top"
const three_emits = "emit 1\nemit 2\nemit 3\nhalt"

test "a runaway emit is stopped by default" {
  set_time_limit(120s)

  // max_cycles is only here so that a broken limit fails this test, and doesn't fill the host.
  stop = unfinished(runaway, config: Config { max_cycles: 81_000_000 })
  expect stop.cause == :too_many_outputs(TooManyOutputs { slot: 0, pc: 0 })
  expect stop.report.outputs.size == 10_000_000
  expect (stop.report.cycles, stop.report.used_cycles()) == (80_000_001, 20_000_001)
}

test "none lifts the limit" {
  set_time_limit(120s)
  stop = unfinished(runaway, config: Config { max_outputs: none, max_cycles: 80_000_001 })
  expect stop.cause == :out_of_cycles
  expect stop.report.outputs.size == 10_000_001
}

test "a run may emit exactly max_outputs" {
  report = finished(three_emits, config: Config { max_outputs: 3 })
  expect report.results() == [1, 2, 3] and report.cycles == 13
}

test "the emit that would pass the limit issues and is traced, but adds no output" {
  config = Config { max_outputs: 2, max_cycles: each(none, 9) }
  run = traced_unfinished(three_emits, config: config)
  expect run.trace.last() == Issue { cycle: 8, slot: 0, pc: 2 }
  expect run.cause == :too_many_outputs(TooManyOutputs { slot: 0, pc: 2 })
  expect run.report.results() == [1, 2]
  expect (run.report.used_cycles(), run.report.cycles) == (3, 9)
}

test "the message names that emit, and the limit" {
  stop = unfinished(three_emits, config: Config { max_outputs: 2, max_cycles: each(none, 9) })
  expect "{stop}"
    == "stopped after 9 cycles: instruction 2 in slot 0 tried to emit, but max_outputs is 2"
}

test "a run that reaches max_cycles before that emit is out of cycles" {
  stop = unfinished(three_emits, config: Config { max_outputs: 2, max_cycles: 8 })
  expect stop.cause == :out_of_cycles and stop.report.results() == [1, 2]
}

test "a limit of 0 only stops a program that emits" {
  config = Config { max_outputs: 0 }
  expect finished("halt", config: config).cycles == 1
  stop = unfinished("emit 7\nhalt", config: config)
  expect stop.cause == :too_many_outputs(TooManyOutputs { slot: 0, pc: 0 })
  expect stop.report.cycles == 1 and stop.report.outputs.is_empty()
}

test "the limit counts all the threads together" {
  source = "spawn child\nemit 1\nhalt\nchild: emit 2\nhalt"
  stop = unfinished(source, config: Config { max_outputs: 1 })
  expect stop.cause == :too_many_outputs(TooManyOutputs { slot: 0, pc: 1 })
  expect stop.report.cycles == 6 and stop.report.results() == [2]
}

test "the express thread's emit goes first, so it's the other that passes the limit" {
  source = "spawn b\nemit 1\nhalt\nb: emit 2\nhalt"
  stop = unfinished(source, config: Config { max_outputs: 1, express_slot: 0, max_cycles: 1000 })
  expect stop.cause == :too_many_outputs(TooManyOutputs { slot: 1, pc: 3 })
  expect stop.report.cycles == 6 and stop.report.results() == [1]
}
