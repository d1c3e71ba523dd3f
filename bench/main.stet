// Times the simulator itself, in the host's nanoseconds for each simulated cycle.

import barrel { Config }

data Workload { name: Str, threads: Int, rounds: Int, body: Str }

const workloads = [
  Workload {
    name: "arithmetic",
    threads: 128,
    rounds: 200_000,
    body: "mul r3, r3, 5\nxor r3, r3, r2",
  },
  Workload {
    name: "lookups",
    threads: 100,
    rounds: 200_000,
    body: "and r3, r2, 0xffff\nload r4, [r3]",
  },
  Workload {
    name: "one lock",
    threads: 100,
    rounds: 10_000,
    body: "consume r3, [0]\nproduce r3, [0]",
  },
  Workload {
    name: "own words",
    threads: 100,
    rounds: 200_000,
    body: "produce r2, [r1 + 1]\nconsume r3, [r1 + 1]",
  },
  Workload { name: "one thread", threads: 1, rounds: 1_000_000, body: "load r3, [0]" },
]

fn Workload.source(self) -> Text {
  """
    move r1, {@threads}
    move r2, {@rounds}
    start: sub r1, r1, 1
      beq r1, r0, work
      spawn work
      jump start
    work: {@body}
      sub r2, r2, 1
      bne r2, r0, work
      halt
    """
}

fn main() {
  for workload in workloads {
    program = barrel.assemble(workload.source())
    start = Clock.monotonic()
    report = barrel.run(program, [0])
    nanoseconds = F64((Clock.monotonic() - start).micros()) * 1000.0
    cost = (nanoseconds / F64(report.cycles)).to_fixed(2)
    used = (100.0 * report.utilization()).to_fixed(0)
    Console.print(
      "{workload.name.pad_end(10)}  {cost} ns a cycle, over {report.cycles.with_commas()} ({used}% used)"
    )
  }
}
