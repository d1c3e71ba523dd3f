// First-in, first-out queues of waiting threads.
//
// A thread waits for one thing at a time, so any number of queues can share one link for each slot.
// A queue itself is then two bytes, which is small enough for every memory word to have its own.

import ./slots { Slot, slot_count }

const no_slot = slot_count

type Link = u8 where it <= no_slot

// For each thread in a queue, the one behind it.
pub type Links { next: [Link; slot_count] }

pub fn Links.new() -> Links { Links { next: [no_slot; slot_count] } }

// last only has a meaning while the queue isn't empty.
pub type Queue {
  first: Link,
  last: u8,
  // The threads from front to back.
  pub readonly order: ProofOnly<List<Slot>>,
} where last < slot_count
  claim if @order.is_empty() {
    @first == no_slot
  } else {
    @first == @order[0] and @last == @order[@order.size - 1]
  }

  claim every j in 0..@order.size {
    every i in 0..j { @order[i] != @order[j] }
  }

pub fn Queue.empty() -> Queue {
  claim result.order.is_empty()

  Queue { first: no_slot, last: 0, order: proof_only([]) }
}

// Adds a thread at the back. It mustn't be in any queue that shares these links.
internal fn Queue.push(edit self, slot: Slot, edit links: Links) {
  proved require @is_linked(links) and not @order.has(slot)
  claim @order == old @order + [slot] and @is_linked(links)

  // A queue of other threads is left as it was.
  claim every other in 0..slot_count {
    @order.has(other) or links.next[other] == (old links).next[other]
  }

  links.next[slot] = no_slot
  if @first == no_slot { @first = u8(slot) } else { links.next[@last] = u8(slot) }
  @last = u8(slot)
  @order = proof_only(@order + [slot])
}

// Removes the thread that has waited longest.
internal fn Queue.pop(edit self, links: Links) -> Slot? {
  proved require @is_linked(links)
  claim result == (old @order).first() and @is_linked(links)
  claim @order == if result is none { old @order } else { (old @order)[1..] }

  slot = try Slot.of(@first)
  @first = links.next[slot]
  @order = proof_only(@order[1..])
  slot
}

// Whether the links lead through the queue's threads in order, and stop at the back.
pub spec fn Queue.is_linked(self, links: Links) -> Bool {
  every i, slot in @order {
    links.next[slot] == if i + 1 < @order.size { @order[i + 1] } else { no_slot }
  }
}
