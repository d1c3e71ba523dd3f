// Runs programs that never end on the default Config, and checks the memory that this process took.

import barrel { Config, Unfinished }
import unix { Process }

// README.md's figure for what the defaults fill.
const max_bytes = 250_000_000

const endless_emitters = [
  "top: emit 1\njump top",
  // Each thread starts another and halts, so no one thread emits more than once.
  "top: emit 1\nspawn top\nhalt",
  // All 128 threads emit.
  "move r1, 127\nmore: spawn top\nsub r1, r1, 1\nbne r1, r0, more\ntop: emit 1\njump top",
  // A consumer emits what a producer sends it.
  "spawn get\nput: produce r0, [0]\njump put\nget: consume r1, [0]\nemit r1\njump get",
]

fn stop_of(source: Str) -> Unfinished {
  _ = barrel.run(barrel.assemble(source)) catch Unfinished(stop) { return stop }
  panic("the run finished")
}

fn main() {
  for source in endless_emitters {
    stop = stop_of(source)
    :ok(_, _, peak) = Process.resource_usage() else panic("the peak is unknown")
    Console.print("{stop}, with a peak of {peak.with_commas()} bytes")
    if stop.cause is not :too_many_outputs(_) { panic("the limit didn't stop it") }
    if peak > max_bytes { panic("it took more memory than README.md says") }
  }
}
