// First-in, first-out queues of waiting threads.
//
// A thread waits for one thing at a time, so any number of queues can share one link for each slot.
// A queue itself is then two bytes, which is small enough for every memory word to have its own.

import ./slots { Slot, slot_count }

const no_slot = slot_count

type Link = u8 where it <= no_slot

// For each thread in a queue, the one behind it.
pub type Links { next: [Link; slot_count] }

pub fn Links.new() -> Links { Links { next: [no_slot; slot_count] } }

// last only has a meaning while the queue isn't empty.
pub type Queue { first: Link, last: u8 } where last < slot_count

pub fn Queue.empty() -> Queue {
  claim every links: Links { result.holds([], links) }

  Queue { first: no_slot, last: 0 }
}

// Adds a thread at the back. It mustn't be in any queue that shares these links.
pub fn Queue.push(edit self, slot: Slot, edit links: Links) {
  claim every order: List<Slot> {
    if (old self).holds(order, old links) and not order.has(slot) { @holds(order + [slot], links) }
  }

  // A queue of other threads is left as it was.
  claim every order: List<Slot> {
    every others: List<Slot> {
      every other: Queue {
        if (old self).holds(order, old links)
            and other.holds(others, old links)
            and (every each in others { each != slot and not order.has(each) }) {
          other.holds(others, links)
        }
      }
    }
  }

  links.next[slot] = no_slot
  if @first == no_slot { @first = u8(slot) } else { links.next[@last] = u8(slot) }
  @last = u8(slot)
}

// Removes the thread that has waited longest.
pub fn Queue.pop(edit self, links: Links) -> Slot? {
  claim every order: List<Slot> {
    if (old self).holds(order, links) {
      result == order.first() and @holds(order[min(1, order.size)..], links)
    }
  }

  slot = try Slot.of(@first)
  @first = links.next[slot]
  slot
}

// Whether the queue has exactly these threads, from front to back.
pub spec fn Queue.holds(self, order: [Slot], links: Links) -> Bool {
  back = order.last() else return @first == no_slot
  @first == order[0]
    and @last == back
    and links.next[back] == no_slot
    and every i in 1..order.size { links.next[order[i - 1]] == order[i] }
}
