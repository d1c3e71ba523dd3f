// The limit on how many values a run may emit.

import barrel { Config }
import ./helpers { unfinished }

const runaway = "top: emit 1\njump top"

test "a runaway emit is stopped by default" {
  set_time_limit(120s)

  // max_cycles is only here so that a broken limit fails this test, and doesn't fill the host.
  stop = unfinished(runaway, config: Config { max_cycles: 81_000_000 })
  expect stop.report.outputs.size == 10_000_000
  expect (stop.report.cycles, stop.report.used_cycles()) == (80_000_001, 20_000_001)
}
