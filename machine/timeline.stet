// The history of a run's cycles, and the rules about it. Only proofs use this, so it costs nothing.
//
// A timeline has an entry for each cycle, up to the current one, which is none if it's unused.

import ./slots { Slot }

// An issue, by a thread whose previous instruction completed in the cycle ready_since. If the
// thread is new, this is its first turn, and that instruction is the spawn that started it.
pub spec data Turn { slot: Slot, ready_since: Int, is_new: Bool }

// Whether a thread's instructions so far all issued early enough to be complete by that cycle.
pub spec fn is_clear_by(timeline: [Turn?], slot: Slot, cycle: Int) -> Bool {
  every issued, entry in timeline {
    if entry is some(turn) and turn.slot == slot { issued + 2 <= cycle }
  }
}

// Each thread issued only once its previous instruction had completed, which takes at least 2
// cycles. The core's claims give the exact latency.
pub spec fn has_no_overlap(timeline: [Turn?]) -> Bool {
  every cycle, entry in timeline {
    if entry is some(turn) {
      turn.ready_since <= cycle and every earlier in 0..cycle {
        if timeline[earlier]?.slot == turn.slot { earlier + 2 <= turn.ready_since }
      }
    }
  }
}

// Whether every cycle in from..to was used.
pub spec fn is_busy(timeline: [Turn?], from: Int, to: Int) -> Bool {
  every cycle, entry in timeline {
    if from <= cycle < to { entry is not none }
  }
}

// Whether no thread issued twice in from..to. Nor did any slot, unless it's the express slot and a
// new thread had moved in.
pub spec fn is_fair(timeline: [Turn?], from: Int, to: Int, express_slot: Slot?) -> Bool {
  every cycle, entry in timeline {
    every earlier in 0..cycle {
      if from <= earlier and cycle < to and entry is some(turn) {
        timeline[earlier]?.slot != turn.slot or (turn.slot == express_slot and turn.is_new)
      }
    }
  }
}

// Whether a slot has issued in the cycle since, or in any later one.
pub spec fn has_issued_since(timeline: [Turn?], slot: Slot, since: Int) -> Bool {
  any cycle, entry in timeline { cycle >= since and entry?.slot == slot }
}

pub spec fn unused(cycles: Size) -> [Turn?] {
  claim result.size == cycles and every entry in result { entry is none }

  range_list(0, cycles).map(_ => none)
}

pub spec fn turn_count(timeline: [Turn?], slot: Slot) -> Int {
  timeline.count(entry => entry?.slot == slot)
}
