// Runs on the largest regions that a run can have, and checks the memory that they add.

import barrel { Config, Region }
import unix { Process }

// README.md's figure.
const max_bytes = 6_000_000

const bank_count = 16 * 1024

// Each of 128 threads loads every word in turn, so that every bank is used.
const source = """
  move r1, 128
  move r2, 16384
  start: sub r1, r1, 1
    beq r1, r0, next
    spawn next
    jump start
  next: sub r2, r2, 1
    load r3, [r2]
    bne r2, r0, next
    halt
  """

fn peak() -> Int {
  :ok(_, _, bytes) = Process.resource_usage() else panic("the peak is unknown")
  bytes
}

fn main() {
  program = barrel.assemble(source)
  config = Config { memory_words: bank_count }
  _ = barrel.run(program, [], config)
  without_regions = peak()

  regions = List.filled_by(16, n => Region {
    start: n * 1024,
    words: 1024,
    latency: 65_535,
    banks: 1024,
    busy_time: 1024,
  })

  report = barrel.run(program, [], Config { ..config, regions })
  added = peak() - without_regions
  Console.print(
    "{report.cycles.with_commas()} cycles, and regions added {added.with_commas()} bytes"
  )

  banks = report.regions.flat_map(usage => usage.banks)
  if banks.count(bank => bank.accesses == 128) != bank_count { panic("a bank missed an access") }
  if added > max_bytes { panic("they took more memory than README.md says") }
}
