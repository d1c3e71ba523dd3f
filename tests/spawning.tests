import barrel { Config, Output, SlotUsage, Waiter }
import ./helpers { finished, small, unfinished }

test "a child starts with a copy of its parent's registers" {
  source = """
    move r15, 7
    spawn child
    add r15, r15, 1
    child: emit r15
    halt
    """

  expect finished(source).outputs
    == [Output { cycle: 4, slot: 1, value: 7 }, Output { cycle: 7, slot: 0, value: 8 }]
}

test "each register keeps its own value, in a parent and in its child" {
  var source = ""
  for n in 1..16 { source.add("add r{n}, r{n - 1}, 0x10000001\n") }
  source.add("spawn show\nshow:")
  for n in 0..16 { source.add("emit r{n}\n") }
  slot = each(0, 1)
  outputs = finished("{source}halt").outputs.filter(output => output.slot == slot)
  expect outputs.map(output => output.value) == List.filled_by(16, n => u32(n * 0x1000_0001))
}

test "spawns wait for a slot, and are served in arrival order" {
  source = """
    spawn early
    spawn slow
    move r1, 20
    spawn child
    halt
    early: move r1, 10
    spawn child
    halt
    slow: load r0, [0]
    halt
    child: emit r1
    halt
    """

  report = finished(source, config: Config { ..small, thread_slots: 3 })
  expect report.results() == [10, 20]
  expect report.slots.size == 3 and report.slots.sum(usage => usage.threads) == 5
}

test "a spawn that can never get a slot is a deadlock" {
  stop = unfinished("top: spawn top\nhalt", config: Config { ..small, thread_slots: 1 })
  expect stop.cause == :deadlock([Waiter { slot: 0, pc: 0, since: 0, need: :free_slot }])
  expect stop.report.slots == [SlotUsage { threads: 1, issued: 1, waited: 1 }]
  expect "{stop}" == "stopped after 1 cycle: deadlock, with 1 thread waiting"
}

test "the core holds 128 threads at once" {
  stop = unfinished("top: spawn top\njump top")
  expect stop.cause is :deadlock(waiters) and waiters.size == 128
}
