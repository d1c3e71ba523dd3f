// The express lane, whose thread issues ahead of the others that are ready.
//
// Each time it issues, it overtakes the threads that are left ready. It's then held back until they
// have all issued, so that it never issues twice while another thread is ready.

import ./slots { Slot, SlotSet }

pub type Lane {
  // The scheduler's scan leaves this slot out.
  pub readonly slot: Slot?,
  // The threads that the express thread went ahead of, and that haven't issued since.
  pub readonly overtaken: SlotSet = SlotSet.empty(),
}

pub fn Lane.new(slot: Slot?) -> Lane { Lane { slot } }

// Returns the express slot if its thread is ready and isn't held back. It then overtakes the rest.
pub fn Lane.go_first(edit self, ready: SlotSet) -> Slot? {
  express = try @slot
  if not ready.has(express) or not @overtaken.is_empty() { return none }
  @overtaken = @others_in(ready)
  express
}

// The threads that are left to the scan.
pub fn Lane.others_in(self, ready: SlotSet) -> SlotSet {
  var others = ready

  // Testing that it's ready only saves time.
  if @slot is some(express) and ready.has(express) { others.remove(express) }
  others
}

// A thread that the scan chose has had its turn, so it no longer holds the express thread back.
pub fn Lane.record_issue(edit self, slot: Slot) {
  // This test only saves time, in a run with no express slot.
  if @slot is not none { @overtaken.remove(slot) }
}

// A new thread in the express slot has overtaken nobody, whatever the one before it did.
pub fn Lane.record_new_thread(edit self, slot: Slot) {
  if slot == @slot { @overtaken = SlotSet.empty() }
}
