// Chooses the thread that issues in each cycle, and times the instructions that are in flight.
//
// A thread that's waiting on a word, or for a free slot, isn't here at all. It comes back through
// launch when it's served, so waiting costs nothing. One that's stalled at a bank is in flight.

must not panic

import ./lane { Lane }
import ./slots { Slot, SlotSet, distance, slot_count }
import ./timeline {
  Turn, has_issued_since, has_no_overlap, is_busy, is_clear_by, is_fair, turn_count, unused,
}
import ./timing { Delay }

pub type Scheduler {
  ready: SlotSet,
  // The scan starts just past the last thread that it found, so every ready thread gets a turn.
  scan_start: Slot,
  pub readonly lane: Lane,
  // A timing wheel. Each entry has the threads whose instructions complete in one coming cycle.
  wheel: List<SlotSet>,
  // The wheel's entry for the current cycle.
  hand: Size,
  // The threads that are ready or have an instruction in flight.
  active: SlotSet,
  // For each active thread, the turn that it will take next.
  next_turns: ProofOnly<List<Turn>>,
  pub readonly timeline: ProofOnly<List<Turn?>>,
} where hand < wheel.size
  claim @timeline.size > 0 and @next_turns.size == slot_count
  claim every slot, turn in @next_turns { turn.slot == slot }

  // No thread has ever had two instructions in flight.
  claim has_no_overlap(@timeline)
  claim every slot in 0..slot_count {
    if @active.has(slot) { is_clear_by(@timeline, slot, @next_turns[slot].ready_since) }
  }

  // While a thread was ready, no cycle went unused and no other thread issued twice.
  claim every cycle, entry in @timeline {
    if entry is some(turn) {
      is_busy(@timeline, turn.ready_since, cycle)
        and is_fair(@timeline, turn.ready_since, cycle, @lane.slot)
    }
  }

  // The same goes for the threads that are ready now.
  claim every slot in 0..slot_count {
    if @ready.has(slot) {
      since = @next_turns[slot].ready_since
      is_busy(@timeline, since, @now()) and is_fair(@timeline, since, @now() + 1, @lane.slot)
    }
  }

  // The scan will reach each of them before any thread that has issued since it became ready.
  // The express slot isn't in the scan.
  claim every slot in 0..slot_count {
    every cycle, entry in @timeline {
      if @ready.has(slot) and cycle >= @next_turns[slot].ready_since and entry is some(turn) {
        distance(@scan_start, slot) < distance(@scan_start, turn.slot)
          or slot == @lane.slot
          or turn.slot == @lane.slot
      }
    }
  }

  // The express thread has overtaken just the threads that have been ready since it issued.
  claim every slot in 0..slot_count { @lane.overtaken.has(slot) == @is_overtaken(slot) }

  // A thread is ready from the very cycle in which its instruction completes. This claim and the
  // next tie ready and wheel to next_turns, so a method only has to say what it does to that.
  claim every slot in 0..slot_count {
    left = @next_turns[slot].ready_since - @now()
    @ready.has(slot) == (@active.has(slot) and left <= 0) and left < @wheel.size
  }

  // Until then, it's in the wheel's entry for that cycle, and in no other.
  claim every at, entry in @wheel {
    every slot in 0..slot_count {
      left = @next_turns[slot].ready_since - @now()
      entry.has(slot)
        == (@active.has(slot)
          and left > 0
          and (@hand + left == at or @hand + left == at + @wheel.size))
    }
  }

// Starts with the thread in slot 0 ready.
pub fn Scheduler.new(longest: Delay, express_slot: Slot? = none) -> Scheduler {
  var ready = SlotSet.empty()
  ready.add(0)
  wheel = List.filled(longest + 1, SlotSet.empty())
  Scheduler {
    ready,
    scan_start: 0,
    lane: Lane.new(express_slot),
    wheel,
    hand: 0,
    active: ready,
    next_turns: proof_only(
      range_list(0, slot_count).map(slot => Turn { slot, ready_since: 0, is_new: true })
    ),
    timeline: proof_only([none]),
  }
}

// Whether some thread can still issue, now or in a later cycle.
pub fn Scheduler.has_work(self) -> Bool {
  claim result == any slot in 0..slot_count { @is_active(slot) }

  not @active.is_empty()
}

// The longest that the wheel can keep an instruction in flight.
pub spec fn Scheduler.longest_delay(self) -> Int { @wheel.size - 1 }

// Whether a thread is ready or has an instruction in flight.
pub spec fn Scheduler.is_active(self, slot: Slot) -> Bool { @active.has(slot) }

// The cycle from which a thread may issue, or none if it isn't active.
pub spec fn Scheduler.ready_at(self, slot: Slot) -> Int? {
  if @active.has(slot) { @next_turns[slot].ready_since } else { none }
}

// Whether a slot has a thread that hasn't issued yet.
pub spec fn Scheduler.is_new(self, slot: Slot) -> Bool {
  @active.has(slot) and @next_turns[slot].is_new
}

// The current cycle.
pub spec fn Scheduler.now(self) -> Int { @timeline.size - 1 }

// Takes the thread that issues in this cycle out of the ready set.
internal fn Scheduler.pick(edit self) -> Slot? {
  proved require @timeline[@now()] is none
  claim never allocates
  claim @timeline
    == if result is some(picked) {
      (old @timeline).with_item_at((old self).now(), @next_turns[picked])
    } else {
      old @timeline
    }

  // A cycle goes unused only when no thread is ready.
  claim if result is none {
    every slot in 0..slot_count { not (old @ready).has(slot) }
  }

  // Only a ready thread issues, and it alone stops being ready.
  claim if result is some(picked) { (old @ready).has(picked) }
  claim every slot in 0..slot_count {
    @ready.has(slot) == ((old @ready).has(slot) and result != slot)
  }

  // Every thread that the scan leaves is now nearer to its turn, and ahead of the one that issued.
  claim if result is some(picked) and picked != @lane.slot {
    every slot in 0..slot_count {
      if @ready.has(slot) and slot != @lane.slot {
        distance(@scan_start, slot) < distance(old @scan_start, slot)
          and distance(@scan_start, slot) < distance(@scan_start, picked)
      }
    }
  }

  claim every slot in 0..slot_count {
    @active.has(slot) == ((old @active).has(slot) and result != slot)
  }

  claim @wheel == old @wheel and @hand == old @hand and @next_turns == old @next_turns
  claim @lane.slot == old @lane.slot

  // The express thread issues whenever it's ready, unless it would overtake a thread twice.
  claim if @lane.slot is some(express) {
    (result == express)
      == ((old @ready).has(express)
        and every slot in 0..slot_count { not (old self).is_overtaken(slot) })
  }

  // Only the issue of another slot moves the scan.
  claim @scan_start
    == if result is some(picked) and picked != @lane.slot {
      (picked + 1) % slot_count
    } else {
      old @scan_start
    }

  claim every slot in 0..slot_count {
    turn_count(@timeline, slot) == turn_count(old @timeline, slot) + Int(result == slot)
  }

  spec now = @now()
  picked = @lane.go_first(@ready) else {
    scanned = try @lane.others_in(@ready).first_from(@scan_start)
    @scan_start = (scanned + 1) % slot_count
    @lane.record_issue(scanned)
    scanned
  }

  @ready.remove(picked)
  @active.remove(picked)
  @timeline = proof_only(@timeline.with_item_at(now, @next_turns[picked]))
  picked
}

// Puts a thread's instruction in flight. The thread is ready again after that many ticks. With
// is_new, the thread has just been spawned, and what's in flight is its start.
internal fn Scheduler.launch(edit self, slot: Slot, delay: Delay, is_new: Bool = false) {
  require delay < @wheel.size
  proved require not @is_active(slot)
  claim never allocates
  claim @ready == old @ready and @scan_start == old @scan_start and @timeline == old @timeline
  claim @wheel.size == old @wheel.size and @lane.slot == old @lane.slot
  claim every other in 0..slot_count {
    @is_new(other) == if other == slot { is_new } else { (old self).is_new(other) }
  }

  claim every other in 0..slot_count {
    @ready_at(other) == if other == slot { @now() + delay } else { (old self).ready_at(other) }
  }

  claim every other in 0..slot_count {
    @active.has(other) == (other == slot or (old @active).has(other))
  }

  spec turn = Turn { slot, ready_since: @now() + delay, is_new }
  @wheel[@entry_after(delay)].add(slot)
  @active.add(slot)
  if is_new { @lane.record_new_thread(slot) }
  @next_turns = proof_only(@next_turns.with_item_at(slot, turn))
}

// Moves on to the next cycle, and readies the threads whose instructions complete in it.
internal fn Scheduler.tick(edit self) {
  proved require @timeline[@now()] is not none or @has_nobody_ready()
  claim never allocates
  claim @timeline == old @timeline + [none] and @next_turns == old @next_turns
  claim every slot in 0..slot_count {
    @ready.has(slot) == ((old @ready).has(slot) or (old self).ready_at(slot) == @now())
  }

  claim @wheel.size == old @wheel.size
  claim @active == old @active and @scan_start == old @scan_start
  claim every slot in 0..slot_count {
    turn_count(@timeline, slot) == turn_count(old @timeline, slot)
  }

  @hand = @entry_after(1)
  @ready.add_all(replace(edit @wheel[@hand], SlotSet.empty()))
  @timeline = proof_only(@timeline + [none])
}

// Does the work of many ticks at once. It stops after limit of them, at the wheel's end or just
// before one that would ready a thread, and returns how many it skipped.
internal fn Scheduler.skip_quiet_cycles(edit self, limit: Int) -> Size {
  require limit >= 0
  proved require @has_nobody_ready()
  claim never allocates
  claim @timeline == old @timeline + unused(result)
  claim result <= limit
  claim identical(self, Scheduler { ..old self, hand: @hand, timeline: @timeline })
  claim every slot in 0..slot_count {
    if @ready_at(slot) is some(cycle) { cycle > @now() }
  }

  claim every slot in 0..slot_count {
    turn_count(@timeline, slot) == turn_count(old @timeline, slot)
  }

  coming = @wheel[@hand + 1..].first_items(limit)
  skipped = coming.find_where(entry => not entry.is_empty()) else coming.size
  @hand += skipped
  @timeline = proof_only(@timeline + unused(skipped))
  skipped
}

fn Scheduler.entry_after(self, cycles: Size) -> Size {
  require cycles <= @wheel.size
  claim result == (@hand + cycles) % @wheel.size

  entry = @hand + cycles
  if entry < @wheel.size { entry } else { entry - @wheel.size }
}

pub spec fn Scheduler.has_nobody_ready(self) -> Bool {
  every slot in 0..slot_count { not @ready.has(slot) }
}

// Whether a thread is ready, and the one that's now in the express slot has issued in the meantime.
spec fn Scheduler.is_overtaken(self, slot: Slot) -> Bool {
  @ready.has(slot)
    and @lane.slot is some(express)
    and not @is_new(express)
    and has_issued_since(@timeline, express, @next_turns[slot].ready_since)
}
