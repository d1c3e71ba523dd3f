// How a region's latency and its banks delay threads, and what the report says of them.

import barrel { BadAddress, Config, Region, Report, Waiter }
import ./helpers { finished, traced, unfinished }

const dram = Region { start: 10, words: 64, latency: 20, banks: 4, stripe: 2, busy_time: 10 }

fn with_region(region: Region) -> Config {
  Config { memory_words: 256, max_cycles: 400_000, regions: [region] }
}

const with_dram = with_region(dram)

// The accesses, busy cycles and stalled cycles of each bank in the first region.
fn banks(report: Report) -> List<(Int, Int, Int)> {
  report.regions[0].banks.map(bank => (Int(bank.accesses), bank.busy, Int(bank.stalled)))
}

const unused = (0, 0, 0)

// Each slot's waited and stalled cycles, for the first two.
fn delays(report: Report) -> List<(Int, Int)> {
  report.slots[..2].map(usage => (usage.waited, usage.stalled))
}

// A store to this word issues in cycle 4, and a load of word 10 in cycle 5.
fn store_then_load(word: Int) -> Text {
  "spawn b\nload r1, [10]\nhalt\nb: store r0, [{word}]\nhalt"
}

fn many_loads(threads: Int, loads: Int, address: Str) -> Text {
  """
    move r1, {threads}
    move r2, {loads}
    s: sub r1, r1, 1
      beq r1, r0, w
      spawn w
      jump s
    w: load r3, [{address}]
      sub r2, r2, 1
      bne r2, r0, w
      halt
    """
}

test "a region's latency applies from its first word to its last" {
  source = "load r1, [9]\nload r1, [10]\nload r1, [73]\nload r1, [74]\nhalt"
  run = traced(source, config: with_dram)
  expect run.issue_cycles(0) == [0, 100, 120, 140, 240] and run.report.cycles == 241
  expect banks(run.report) == [(1, 10, 0), unused, unused, (1, 10, 0)]
}

test "an access stalls while its bank is busy" {
  run = traced(store_then_load(each(11, 18)), config: with_dram)
  expect run.issue_cycles(0) == [0, 5, 34] and run.issue_cycles(1) == [4, 24]
  expect run.report.cycles == 35
  expect banks(run.report) == [(2, 20, 9), unused, unused, unused]
  expect delays(run.report) == [(0, 9), (0, 0)]
}

test "different banks work at once" {
  report = finished(store_then_load(12), config: with_dram)
  expect report.cycles == 26
  expect banks(report) == [(1, 10, 0), (1, 10, 0), unused, unused]
}

test "a bank with no busy time stalls nothing" {
  report = finished(store_then_load(11), config: with_region(Region { ..dram, busy_time: 0 }))
  expect report.cycles == 26
  expect banks(report) == [(2, 0, 0), unused, unused, unused]
}

test "a produce's access comes before that of the consume that it serves" {
  source = "spawn b\nmove r1, 7\nproduce r1, [10]\nhalt\nb: consume r2, [10]\nemit r2\nhalt"
  run = traced(source, config: with_dram)
  expect run.issue_cycles(0) == [0, 5, 9, 29] and run.issue_cycles(1) == [4, 39, 43]
  expect run.report.results() == [7] and run.report.cycles == 44
  expect banks(run.report) == [(2, 20, 10), unused, unused, unused]
  expect delays(run.report) == [(0, 0), (5, 10)]
}

test "with no busy time a served access starts at once, and a report lists banks with no words" {
  source = "spawn b\nmove r1, 7\nproduce r1, [0]\nhalt\nb: consume r2, [0]\nemit r2\nhalt"
  region = Region { start: 0, words: 1, latency: 20, banks: 3, busy_time: 0 }
  run = traced(source, config: Config { max_cycles: 1000, regions: [region] })
  expect run.issue_cycles(0) == [0, 5, 9, 30] and run.issue_cycles(1) == [4, 29, 33]
  expect run.report.results() == [7] and run.report.cycles == 34
  expect banks(run.report) == [(2, 0, 0), unused, unused]
}

test "a consume's access comes before that of the produce that it serves" {
  run = traced("spawn b\nconsume r2, [10]\nhalt\nb: produce r0, [10]\nhalt", [0; 11], with_dram)
  expect run.issue_cycles(0) == [0, 5, 25] and run.issue_cycles(1) == [4, 35]
  expect delays(run.report) == [(0, 0), (1, 10)]
}

test "a stalled instruction has already taken effect" {
  source = """
    move r1, 7
    store r0, [10]
    store r1, [10]  ; This issues in cycle 24, and can't start until cycle 104.
    halt
    """

  config = Config { ..with_region(Region { ..dram, busy_time: 100 }), max_cycles: 25 }
  expect unfinished(source, config: config).report.memory[10].value == 7
}

test "a busy time may exceed the latency, and a run ends while its bank is busy" {
  region = Region { start: 0, words: 1, latency: 2, busy_time: 50 }
  run = traced("store r0, [0]\nstore r0, [0]\nhalt", config: with_region(region))
  expect run.issue_cycles(0) == [0, 2, 52] and run.report.cycles == 53
  expect banks(run.report) == [(2, 53, 48)]
  expect run.report.bank_utilization(run.report.regions[0].banks[0]) == 1.0
}

test "a run that's out of cycles counts only those that it had" {
  stop = unfinished(store_then_load(11), config: Config { ..with_dram, max_cycles: 10 })
  expect stop.cause == :out_of_cycles
  expect banks(stop.report) == [(2, 6, 5), unused, unused, unused]
  expect delays(stop.report) == [(0, 5), (0, 0)]
  expect stop.report.regions[0].banks.map(bank => stop.report.bank_utilization(bank))
    == [0.6, 0.0, 0.0, 0.0]
}

test "a run that stops at a bad address counts only the part of a stall that it had" {
  source = "spawn b\nload r1, [0]\nhalt\nb: store r0, [0]\nemit 1\nload r1, [65536]\nhalt"
  region = Region { start: 0, words: 1, latency: 2, busy_time: 50 }
  stop = unfinished(source, config: Config { max_cycles: 1000, regions: [region] })
  expect stop.cause == :bad_address(BadAddress { slot: 1, pc: 5, address: 65_536 })
  expect stop.report.cycles == 11 and stop.report.results() == [1]
  expect stop.report.slots[0].stalled == 6
  expect banks(stop.report) == [(2, 7, 6)]
}

test "a run of no cycles lists its banks, and has used none of them" {
  report = unfinished("halt", config: Config { ..with_dram, max_cycles: 0 }).report
  expect banks(report) == [unused; 4]
  expect report.bank_utilization(report.regions[0].banks[0]) == 0.0
}

test "waiting for a word uses no bank" {
  source = "spawn b\nconsume r1, [10]\nhalt\nb: load r1, [10]\nhalt"
  stop = unfinished(source, config: with_dram)
  expect stop.cause == :deadlock([Waiter { slot: 0, pc: 1, since: 5, need: :full_word(10) }])
  expect stop.report.cycles == 25
  expect banks(stop.report) == [(1, 10, 0), unused, unused, unused]
}

test "a bad address uses no bank" {
  config = with_region(Region { ..dram, start: 0, words: 256 })
  stop = unfinished("{each("load", "store", "consume", "produce")} r1, [256]\nhalt", config: config)
  expect stop.cause is :bad_address(_) and banks(stop.report) == [unused; 4]
}

test "more threads can't hide a busy bank" {
  config = with_region(Region { start: 0, words: 256, latency: 100, banks: 8, busy_time: 20 })
  report = finished(many_loads(100, 100, "0"), config: config)
  expect (report.cycles, report.used_cycles()) == (200_109, 30_500)
  expect banks(report) == [(10_000, 200_000, 18_669_829)] + List.filled(7, unused)
  expect finished(many_loads(100, 100, "r1"), config: config).cycles == 32_484
}

test "the longest line at a bank is timed exactly" {
  config = with_region(Region { start: 0, words: 256, latency: 65_535, busy_time: 1024 })
  report = finished(many_loads(128, 2, "0"), config: config)
  expect (report.cycles, report.used_cycles()) == (326_684, 1408)
  expect banks(report) == [(256, 262_144, 16_572_612)]
}
