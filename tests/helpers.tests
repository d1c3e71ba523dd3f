import barrel { Config, Report, Unfinished }

// The cycle counts in these tests are worked out by hand for this machine.
pub const small = Config {
  pipeline_latency: 2,
  memory_latency: 10,
  memory_words: 8,
  max_cycles: 100_000,
}

pub fn finished(source: Str, input: [u32] = [], config: Config = small) -> Report {
  barrel.run(barrel.assemble(source), input, config)
}

pub fn unfinished(source: Str, input: [u32] = [], config: Config = small) -> Unfinished {
  _ = finished(source, input, config) catch Unfinished(stop) { return stop }
  panic("the run finished")
}
