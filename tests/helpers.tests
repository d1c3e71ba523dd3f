import barrel { Cause, Config, Issue, Report, Unfinished }

// The cycle counts in these tests are worked out by hand for this machine.
pub const small = Config {
  pipeline_latency: 2,
  memory_latency: 10,
  memory_words: 8,
  max_cycles: 100_000,
}

pub fn finished(source: Str, input: [u32] = [], config: Config = small) -> Report {
  barrel.run(barrel.assemble(source), input, config)
}

pub fn unfinished(source: Str, input: [u32] = [], config: Config = small) -> Unfinished {
  _ = finished(source, input, config) catch Unfinished(stop) { return stop }
  panic("the run finished")
}

// Everything that a caller can see of a run. The cause is none if it finished.
pub data Outcome { trace: List<Issue>, report: Report, cause: Cause? }

// The cycles in which a slot issued.
pub fn Outcome.issue_cycles(self, slot: Int) -> List<Int> {
  @trace.filter(issue => issue.slot == slot).map(issue => issue.cycle)
}

// Runs a program with a trace, however it ends.
pub fn outcome_of(program: [u8], input: [u32], config: Config) -> Outcome {
  var trace = List<Issue>()
  report = barrel.run_traced(
    program,
    input,
    config,
    issue => trace.push(issue),
  ) catch Unfinished(stop) {
    return Outcome { trace, report: stop.report, cause: stop.cause }
  }

  Outcome { trace, report, cause: none }
}

// Traces a run that has to finish.
pub fn traced(source: Str, input: [u32] = [], config: Config = small) -> Outcome {
  outcome = outcome_of(barrel.assemble(source), input, config)
  expect outcome.cause is none
  outcome
}

// Traces a run that has to stop early.
pub fn traced_unfinished(source: Str, input: [u32] = [], config: Config = small) -> Outcome {
  outcome = outcome_of(barrel.assemble(source), input, config)
  expect outcome.cause is not none
  outcome
}
