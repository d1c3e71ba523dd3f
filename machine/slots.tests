fn set_of(members: [Slot]) -> SlotSet {
  var set = SlotSet.empty()
  for slot in members { set.add(slot) }
  set
}

test "a scan crosses from one word to the other, and goes around the end" {
  expect set_of([3, 64]).first_from(4) == 64
  expect set_of([3, 64]).first_from(65) == 3
  expect set_of([64]).first_from(65) == 64
  expect set_of([127]).first_from(127) == 127
  expect set_of([]).first_from(0) is none
}

test "a scan finds what a walk around the slots does" (members: List<Slot>, start: Slot) {
  walk = List.filled_by(slot_count, step => (start + step) % slot_count)
  met = walk.filter(slot => members.has(slot))
  expect set_of(members).first_from(start) == met.first()
  expect set_of(members).is_empty() == met.is_empty()
}
