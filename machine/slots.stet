// Thread slots, and sets of them that are searched with bit scans.

must not panic

pub const slot_count = 128

// The hardware that holds one thread: its registers and its program counter.
pub type Slot = Int where 0 <= it < slot_count

// One bit for each slot. Slots 0 to 63 are in the low word.
pub type SlotSet { low: u64, high: u64 }

pub fn SlotSet.empty() -> SlotSet {
  claim every slot in 0..slot_count { not result.has(slot) }

  SlotSet { low: 0, high: 0 }
}

pub fn SlotSet.has(self, slot: Slot) -> Bool {
  word = if slot < 64 { @low } else { @high }
  (word >> (slot % 64)) & 1 == 1
}

pub fn SlotSet.is_empty(self) -> Bool {
  claim result == (@first_from(0) is none)
  claim if result {
    every slot in 0..slot_count { not @has(slot) }
  }

  (@low | @high) == 0
}

pub fn SlotSet.add(edit self, slot: Slot) {
  claim every other in 0..slot_count { @has(other) == (other == slot or (old self).has(other)) }

  bit = u64(1) << (slot % 64)
  if slot < 64 { @low |= bit } else { @high |= bit }
}

pub fn SlotSet.remove(edit self, slot: Slot) {
  claim every other in 0..slot_count { @has(other) == (other != slot and (old self).has(other)) }

  bit = u64(1) << (slot % 64)
  if slot < 64 { @low &= ~bit } else { @high &= ~bit }
}

pub fn SlotSet.add_all(edit self, added: SlotSet) {
  claim every slot in 0..slot_count { @has(slot) == (added.has(slot) or (old self).has(slot)) }

  @low |= added.low
  @high |= added.high
}

// Returns the first member at or after start, going around from the last slot to slot 0.
pub fn SlotSet.first_from(self, start: Slot) -> Slot? {
  claim if result is some(found) { @has(found) }

  claim every slot in 0..slot_count {
    if @has(slot) {
      result is some(found) and distance(start, found) <= distance(start, slot)
    }
  }

  onward = ~u64(0) <<% (start % 64)
  if start < 64 {
    if @low & onward != 0 { return (@low & onward).trailing_zeros() }
    if @high != 0 { return 64 + @high.trailing_zeros() }
  } else if @high & onward != 0 {
    return 64 + (@high & onward).trailing_zeros()
  }

  if @low != 0 { return @low.trailing_zeros() }
  if @high != 0 { return 64 + @high.trailing_zeros() }
  none
}

// How many steps it takes to go around the barrel from one slot to another.
pub spec fn distance(from: Int, to: Int) -> Int {
  if from <= to { to - from } else { to + slot_count - from }
}
