// Who issues when one slot has the express lane, and what the lane leaves alone.

import barrel { Config, Issue, Output, Region, Slot }
import ./helpers { finished, traced, traced_unfinished }

fn with_lane(express_slot: Slot?) -> Config {
  Config { memory_words: 256, max_cycles: 20_000, express_slot }
}

// The slots that issued from one cycle to another, counting both.
fn slots_between(trace: [Issue], first: Int, last: Int) -> List<Slot> {
  trace.filter(issue => first <= issue.cycle <= last).map(issue => issue.slot)
}

const two_emits = "spawn b\nemit 1\nhalt\nb: emit 2\nhalt"

test "the express thread issues ahead of one that's ready in the same cycle" {
  report = finished(two_emits, config: with_lane(0))
  expect report.outputs
    == [Output { cycle: 4, slot: 0, value: 1 }, Output { cycle: 5, slot: 1, value: 2 }]
  expect report.cycles == 10
  expect report.slots[..2].map(usage => usage.issued) == [3, 2]
}

test "with no express slot, the scan decides between the same two threads" {
  report = finished(two_emits, config: with_lane(none))
  expect report.results() == [2, 1] and report.cycles == 10
}

test "the lane makes no difference in a slot that's first anyway, empty or left out" {
  config = each(with_lane(1), with_lane(127), Config { ..with_lane(2), thread_slots: 2 })
  report = finished(two_emits, config: config)
  expect report.results() == [2, 1] and report.cycles == 10
  expect report == finished(two_emits, config: Config { ..config, express_slot: none })
}

test "the scan keeps its place" {
  run = traced("spawn a\na: spawn b\nb: spawn c\nc: halt", config: with_lane(6))
  expect run.report.cycles == 20
  expect slots_between(run.trace, 12, 19) == [1, 2, 6, 3, 4, 5, 7, 0]
}

test "a later thread in the slot has the lane too, and its child doesn't" {
  source = "spawn a\nhalt\na: spawn b\nhalt\nb: spawn c\nemit 1\nhalt\nc: emit 2\nhalt"
  report = finished(source, config: with_lane(0))
  expect report.outputs
    == [Output { cycle: 13, slot: 0, value: 1 }, Output { cycle: 14, slot: 2, value: 2 }]
  expect report.cycles == 19
}

test "an express access that reaches a bank first stalls the next" {
  source = "spawn b\nload r1, [10]\nhalt\nb: store r0, [11]\nhalt"
  region = Region { start: 10, words: 64, latency: 20, banks: 4, stripe: 2, busy_time: 10 }
  run = traced(source, config: Config { ..with_lane(0), regions: [region] })
  expect run.trace.map(issue => (issue.cycle, issue.slot))
    == [(0, 0), (4, 0), (5, 1), (24, 0), (34, 1)]
  expect run.report.slots[..2].map(usage => usage.stalled) == [0, 9]
}

// Slot 0 makes two loads, once this many other threads are busy.
fn loads_beside(threads: Int) -> Text {
  """
    spawn a
    consume r2, [0]
    load r2, [0]
    load r2, [0]
    halt
    a: move r1, {threads}
    s: sub r1, r1, 1
    beq r1, r0, p
    spawn w
    jump s
    p: produce r1, [0]
    w: jump w
    """
}

test "on a busy core, each of the express thread's loads costs just its latency" {
  (config, cycles) =
    each((with_lane(none), [16_586, 16_767, 16_948]), (with_lane(0), [16_508, 16_608, 16_708]))
  run = traced_unfinished(loads_beside(90), config: config)
  expect run.trace.filter(issue => issue.pc is 2..=4).map(issue => issue.cycle) == cycles
  expect run.cause == :out_of_cycles
}

test "on a full core, the lane does little even for loads" {
  (slot, cost) = each((some(Slot(0)), 125), (none, 128))
  run = traced_unfinished(loads_beside(127), config: Config {
    ..with_lane(slot),
    max_cycles: 40_000,
  })

  issues = run.trace.filter(issue => issue.pc is 2..=4)
  expect issues.map(issue => issue.cycle - issues[0].cycle) == [0, cost, 2 * cost]
}

// Slot 1 issues the instruction in cycle 5, and slot 0 in cycle 8. Slot 2 then lets both go ahead.
fn both_wait(wait: Str, release: Str) -> Text {
  """
    spawn first
    spawn last
    first: {wait}
    emit 0
    halt
    last: {release}
    {release}
    halt
    """
}

test "the express thread waits for a word behind one that arrived first" {
  report = each(
    finished(both_wait("consume r1, [0]", "produce r0, [0]"), [], with_lane(0)),
    finished(both_wait("produce r0, [0]", "consume r1, [0]"), [7], with_lane(0)),
  )
  expect report.outputs.map(output => (output.cycle, output.slot)) == [(109, 1), (210, 0)]
}

test "the express thread waits for a free slot behind one that arrived first" {
  source = "spawn first\nspawn last\nfirst: spawn last\nemit 0\nlast: halt"
  report = finished(source, config: Config { ..with_lane(0), thread_slots: 3 })
  expect report.outputs.map(output => (output.cycle, output.slot)) == [(13, 1), (18, 0)]
}

test "the express thread stalls behind an access that arrived first" {
  source = "spawn load\nspawn load\nmove r1, 0\nload: load r1, [0]\nemit 0\nhalt"
  region = Region { start: 0, words: 1, latency: 20, busy_time: 50 }
  report = finished(source, config: Config { ..with_lane(0), regions: [region] })
  expect report.outputs.map(output => (output.cycle, output.slot)) == [(25, 1), (75, 2), (125, 0)]
}

// In cycle 18, slot 6 overtakes slots 7, 0, 1 and 2, so it can't issue in cycle 22. In cycle 23 it
// overtakes 3, 4 and 5, and also 7, which becomes ready in that very cycle.
test "the express thread is held back until those that it overtook have issued" {
  run = traced_unfinished("spawn a\na: spawn b\nb: spawn c\nc: jump c", config: with_lane(6))
  expect slots_between(run.trace, 14, 28) == [6, 3, 4, 5, 6, 7, 0, 1, 2, 6, 3, 4, 5, 7, 6]
}

// Slot 0's halt overtakes the busy threads, and hands its slot to slot 1's waiting spawn. The heir
// issues as soon as it's ready, and only then waits for the 17 threads that it overtook itself.
test "a new thread in the express slot isn't held back for the one before it" {
  source = """
    spawn a
    consume r2, [0]
    load r2, [0]
    halt
    heir: emit 0
    halt
    a: move r1, 20
    s: sub r1, r1, 1
    beq r1, r0, p
    spawn w
    jump s
    p: produce r1, [0]
    spawn heir
    w: jump w
    """

  run = traced_unfinished(source, config: Config { ..with_lane(0), thread_slots: 21 })
  issues = run.trace.filter(issue => issue.slot == 0 and issue.pc >= 3)
  expect issues.map(issue => issue.cycle - issues[0].cycle) == [0, 4, 22]
}
