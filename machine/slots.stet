// Thread slots, and sets of them that are searched with bit scans.

must not panic

pub const slot_count = 128

// The hardware that holds one thread: its registers and its program counter.
pub type Slot = Int where 0 <= it < slot_count

// One bit for each slot. Slots 0 to 63 are in the low word.
pub type SlotSet { low: u64, high: u64 }

pub fn SlotSet.empty() -> SlotSet {
  claim every slot in 0..slot_count { not result.has(slot) }

  SlotSet { low: 0, high: 0 }
}

pub fn SlotSet.has(self, slot: Slot) -> Bool {
  word = if slot < 64 { @low } else { @high }
  (word >> (slot % 64)) & 1 == 1
}

pub fn SlotSet.size(self) -> Int { @low.count_ones() + @high.count_ones() }

pub fn SlotSet.add(edit self, slot: Slot) {
  claim every other in 0..slot_count { @has(other) == (other == slot or (old self).has(other)) }

  bit = u64(1) << (slot % 64)
  if slot < 64 { @low |= bit } else { @high |= bit }
}

pub fn SlotSet.remove(edit self, slot: Slot) {
  claim every other in 0..slot_count { @has(other) == (other != slot and (old self).has(other)) }

  bit = u64(1) << (slot % 64)
  if slot < 64 { @low &= ~bit } else { @high &= ~bit }
}

pub fn SlotSet.add_all(edit self, added: SlotSet) {
  claim every slot in 0..slot_count { @has(slot) == (added.has(slot) or (old self).has(slot)) }

  @low |= added.low
  @high |= added.high
}

// Returns the first member at or after start, going around from the last slot to slot 0.
pub fn SlotSet.first_from(self, start: Slot) -> Slot? {
  claim if result is some(found) { @has(found) }

  claim every slot in 0..slot_count {
    if @has(slot) {
      result is some(found) and distance(start, found) <= distance(start, slot)
    }
  }

  // The near word is the one that start is in.
  (near, near_base, far, far_base) = if start < 64 {
    (@low, 0, @high, 64)
  } else {
    (@high, 64, @low, 0)
  }

  ahead = near & (~u64(0) <<% (start % 64))
  if ahead != 0 { return near_base + ahead.trailing_zeros() }
  if far != 0 { return far_base + far.trailing_zeros() }
  if near != 0 { return near_base + near.trailing_zeros() }
  none
}

// How many steps it takes to go around the barrel from one slot to another.
pub spec fn distance(from: Int, to: Int) -> Int {
  if from <= to { to - from } else { to + slot_count - from }
}
