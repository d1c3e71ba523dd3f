// The default machine, and addresses, targets and counts that are too large for 8 or 16 bits.

import barrel { BadAddress, Config, Output, Region, SlotUsage, Waiter, Word }
import ./helpers { finished, small, traced, unfinished }

// Cut to 8 or 16 bits, this is 1.
const far = 0x1_0001
const large = Config { ..small, memory_words: far + 1 }

test "the defaults are those in README.md" {
  expect Config {} == Config {
    thread_slots: 128,
    pipeline_latency: 4,
    memory_latency: 100,
    memory_words: 65_536,
    max_cycles: none,
    max_outputs: 10_000_000,
    regions: [],
    express_slot: none,
  }

  region = Region { start: 0, words: 1, latency: 2 }
  expect (region.banks, region.stripe, region.busy_time) == (1, 1, 0)

  report = barrel.run(barrel.assemble("load r1, [65535]\nemit r1\nhalt"))
  expect report.outputs == [Output { cycle: 100, slot: 0, value: 0 }]
  expect (report.cycles, report.slots.size, report.memory.size) == (105, 128, 65_536)
  expect not report.memory.any(word => word.is_full)
}

test "the ranges are those in README.md" {
  expect [0, 1, 128, 129].filter_map(n => barrel.SlotCount.of(n)) == [1, 128]
  expect [1, 2, 65_535, 65_536].filter_map(n => barrel.Latency.of(n)) == [2, 65_535]
  expect [-1, 0, 1 << 32, (1 << 32) + 1].filter_map(n => barrel.WordCount.of(n)) == [0, 1 << 32]
  expect [0, 1, 1024, 1025].filter_map(n => barrel.BankCount.of(n)) == [1, 1024]
  expect [0, 1, 1 << 32, (1 << 32) + 1].filter_map(n => barrel.Stripe.of(n)) == [1, 1 << 32]
  expect [-1, 0, 1024, 1025].filter_map(n => barrel.BusyTime.of(n)) == [0, 1024]
}

test "each access reaches a far word, and no other" {
  address = each("{far}", "r9", "r8 + {far + 1}")
  source = """
    move r9, {far}
    move r8, 0xffffffff
    move r1, 7
    produce r1, [{address}]
    load r2, [{address}]
    add r2, r2, 1
    store r2, [{address}]
    consume r3, [{address}]
    emit r3
    halt
    """

  report = finished(source, config: large)
  expect report.results() == [8]
  expect report.memory[far] == Word { value: 8, is_full: false }
  expect report.memory[..far].all(word => word == Word { value: 0, is_full: false })
}

test "a region's start, stripe and banks go past 16 bits, or to their limits" {
  (start, stripe, expected) = each(
    (0, 1, 1),
    (0, 64, 0),
    (0, 65, 1008),
    (0, far, 1),
    (0, 1 << 32, 0),
    (far, 1, 0),
    (2, 1, 1023),
  )
  region = Region { start, words: far + 1 - start, latency: 7, banks: 1024, stripe }
  report = finished("load r1, [{far}]\nhalt", config: Config { ..large, regions: [region] })
  expect report.cycles == 8
  expect report.regions[0].banks.find_where(bank => bank.accesses == 1) == expected
}

test "a thread that waits on a far word isn't served by a near one" {
  stop =
    unfinished("spawn other\nproduce r0, [1]\nhalt\nother: consume r1, [{far}]\nhalt", [], large)
  expect stop.cause == :deadlock([Waiter { slot: 1, pc: 3, since: 2, need: :full_word(far) }])
}

test "no bit of an address is ignored" {
  address = u32(1) << each(3..32)
  stop = unfinished("{each("load", "store", "consume", "produce")} r1, [{address}]\nhalt")
  expect stop.cause == :bad_address(BadAddress { slot: 0, pc: 0, address })
}

test "a long input fills its far words" {
  input = List.filled_by(far + 1, address => u32(address))
  expect finished("consume r1, [{far}]\nemit r1\nhalt", input, large).results() == [far]
}

// Pads a program with halts, so that its ending starts at the instruction numbered far.
fn with_far_ending(start: Str, ending: Str) -> Text {
  "{start}\n{"halt\n".repeat(far - start.lines().size)}far: {ending}\nhalt"
}

test "each jump, branch and spawn reaches a far target" {
  transfer = each("jump", "beq r0, r0,", "bne r0, r1,", "blt r0, r1,", "bge r1, r0,", "spawn")
  expect finished(with_far_ending("move r1, 7\n{transfer} far", "emit r1")).results() == [7]
}

test "a spawn that had to wait reaches a far target" {
  source = with_far_ending("spawn slow\nspawn far\nslow: load r0, [0]", "emit 7")
  report = finished(source, config: Config { ..small, thread_slots: 2 })
  expect report.results() == [7] and report.slots[0].waited == 9
}

test "a far consume that had to wait fills its own register" {
  start = "move r1, 7\nspawn far\nproduce r1, [0]"
  report = finished(with_far_ending(start, "consume r2, [0]\nemit r2"))
  expect report.results() == [7] and report.slots[1].waited == 1
}

test "a trace and an output give far instructions and late cycles" {
  source = with_far_ending("jump far", "move r1, 7\nemit r1")
  run = traced(source, config: Config { pipeline_latency: 40_000 })
  expect run.trace.map(issue => (issue.cycle, issue.pc))
    == [(0, 0), (40_000, far), (80_000, far + 1), (120_000, far + 2)]
  expect run.report.outputs == [Output { cycle: 80_000, slot: 0, value: 7 }]
}

test "a slot's counts go past 16 bits" {
  source = """
    move r1, 70000
    again: spawn child
    sub r1, r1, 1
    bne r1, r0, again
    halt
    child: load r0, [0]
    halt
    """

  // The second spawn waits 5 cycles. The rest wait 7, as the parent then issues before its child.
  report = finished(source, config: Config { ..small, thread_slots: 2, max_cycles: 1_000_000 })
  expect report.slots == [
    SlotUsage { threads: 1, issued: 3 * 70_000 + 2, waited: 5 + 7 * 69_998 },
    SlotUsage { threads: 70_000, issued: 2 * 70_000, waited: 0 },
  ]
}
