// Memory in which each word is full or empty, and has a queue of the threads that wait on it.

import ./ledger { Ledger }
import ./queue { Links, Queue }
import ./slots { Slot, slot_count }

pub data Word { value: u32, is_full: Bool }

// One queue is enough, because only consumers wait on an empty word and only producers on a full
// one. A word with waiters never changes state: the access that would change it serves the first of
// them instead. That also leaves no moment in which a newcomer could jump the queue.
//
// A Word's fields are repeated here so that the queue fits in its padding, making eight bytes.
type Cell { value: u32, is_full: Bool, waiters: Queue, ledger: ProofOnly<Ledger> }

pub type Memory {
  cells: List<Cell>,
  links: Links,
  // The value that each waiting producer is trying to store.
  offers: [u32; slot_count],
}
  // Each value was taken at most once, and consumers were served in arrival order.
  claim every cell in @cells { cell.ledger.is_matched() }

  claim every cell in @cells { cell.agrees_with_ledger(@offers) }
  claim every cell in @cells { cell.waiters.is_linked(@links) }

  // No thread waits on two words.
  claim every address, cell in @cells {
    every slot in cell.waiters.order {
      every other in 0..@cells.size {
        other == address or not @cells[other].waiters.order.has(slot)
      }
    }
  }

// With took_and_served, the word was refilled at once by the waiting producer in that slot.
pub type Consumed = waits | took(u32) | took_and_served(u32, Slot)

// With served, the value went straight to the waiting consumer in that slot.
pub type Produced = waits | stored | served(Slot)

// The first words are full and hold the input. The rest are empty and hold 0.
pub fn Memory.new(size: Size, input: [u32]) -> Memory {
  require input.size <= size
  claim result.size() == size
  claim every address in 0..size {
    result.word(address) == Word { value: input.get(address) else 0, is_full: address < input.size }
      and result.waiters(address).is_empty()
      and result.ledger(address)
        == if input.get(address) is some(value) { Ledger { values: [value] } } else { Ledger {} }
  }

  var cells = List.filled(size, Cell {
    value: 0,
    is_full: false,
    waiters: Queue.empty(),
    ledger: proof_only(Ledger {}),
  })

  for address, value in input {
    cells[address] = Cell {
      value,
      is_full: true,
      waiters: Queue.empty(),
      ledger: proof_only(Ledger { values: [value] }),
    }
  }

  Memory { cells, links: Links.new(), offers: [0; slot_count] }
}

pub fn Memory.size(self) -> Size { @cells.size }

pub fn Memory.word(self, address: Size) -> Word {
  require address < @size()
  spec ledger = @cells[address].ledger

  // A word is full just when it has a value that nobody has taken, and then it shows the oldest.
  claim ledger.values.get(ledger.deliveries.size)
    == if result.is_full { result.value } else { none }

  Word { value: @cells[address].value, is_full: @cells[address].is_full }
}

// Replaces a word's value, and leaves its full bit and its waiters alone.
pub fn Memory.store(edit self, address: Size, value: u32) {
  require address < @size()
  claim @word(address) == Word { value, is_full: (old self).word(address).is_full }
  claim @differs_only_at(address, old self)
  claim @cells[address].waiters == (old @cells)[address].waiters
  claim @links == old @links and @offers == old @offers
  claim @ledger(address) == (old self).ledger(address).overwritten(value)

  edit cell = @cells[address]
  cell.value = value
  cell.ledger = proof_only(cell.ledger.overwritten(value))
}

// Takes the value from a full word, or else queues the thread.
internal fn Memory.consume(edit self, address: Size, consumer: Slot) -> Consumed {
  require address < @size()
  proved require not @is_queued(consumer)
  spec arrived = (old self).ledger(address).with_consumer(consumer)
  spec queue = (old self).waiters(address)
  spec before = (old self).word(address)

  claim match result {
    :waits => not before.is_full and @word(address) == before
    :took(value) => before == Word { value, is_full: true }
      and @word(address) == Word { value, is_full: false }
    :took_and_served(value, producer) => before == Word { value, is_full: true }
      and @word(address) == Word { value: @offers[producer], is_full: true }
  }

  // A thread that waits goes to the back, and the one at the front is served.
  claim match result {
    :waits => @waiters(address) == queue + [consumer]
    :took(_) => queue.is_empty() and @waiters(address).is_empty()
    :took_and_served(_, served) => queue.first() == served and @waiters(address) == queue[1..]
  }

  claim @ledger(address) == match result {
    :waits => arrived
    :took(value) | :took_and_served(value, _) => arrived.with_delivery(consumer, value)
  }

  claim @differs_only_at(address, old self) and @offers == old @offers

  edit cell = @cells[address]
  cell.ledger = proof_only(cell.ledger.with_consumer(consumer))
  if not cell.is_full {
    cell.waiters.push(consumer, edit @links)
    return :waits
  }

  cell.ledger = proof_only(cell.ledger.with_delivery(consumer, cell.value))
  if cell.waiters.pop(@links) is some(producer) {
    return :took_and_served(replace(edit cell.value, @offers[producer]), producer)
  }

  cell.is_full = false
  :took(cell.value)
}

// Puts a value in an empty word, or else queues the thread.
internal fn Memory.produce(edit self, address: Size, producer: Slot, value: u32) -> Produced {
  require address < @size()
  proved require not @is_queued(producer)
  spec arrived = (old self).ledger(address).with_value(value)
  spec queue = (old self).waiters(address)
  spec before = (old self).word(address)

  claim match result {
    :waits => before.is_full and @word(address) == before and @offers[producer] == value
    :stored => not before.is_full and @word(address) == Word { value, is_full: true }
    :served(_) => not before.is_full and @word(address) == Word { value, is_full: false }
  }

  claim match result {
    :waits => @waiters(address) == queue + [producer]
    :stored => queue.is_empty() and @waiters(address).is_empty()
    :served(served) => queue.first() == served and @waiters(address) == queue[1..]
  }

  claim @ledger(address) == match result {
    :waits | :stored => arrived
    :served(consumer) => arrived.with_delivery(consumer, value)
  }

  claim @differs_only_at(address, old self)
  claim every slot in 0..slot_count { slot == producer or @offers[slot] == (old @offers)[slot] }

  edit cell = @cells[address]
  cell.ledger = proof_only(cell.ledger.with_value(value))
  if cell.is_full {
    @offers[producer] = value
    cell.waiters.push(producer, edit @links)
    return :waits
  }

  cell.value = value
  if cell.waiters.pop(@links) is some(consumer) {
    cell.ledger = proof_only(cell.ledger.with_delivery(consumer, value))
    return :served(consumer)
  }

  cell.is_full = true
  :stored
}

// The threads that wait on a word, from front to back.
pub spec fn Memory.waiters(self, address: Size) -> [Slot] {
  require address < @size()

  @cells[address].waiters.order
}

pub spec fn Memory.is_queued(self, slot: Slot) -> Bool {
  any address in 0..@size() { @waiters(address).has(slot) }
}

pub spec fn Memory.ledger(self, address: Size) -> Ledger {
  require address < @size()

  @cells[address].ledger
}

// The values that haven't been taken are the one in the word and then the waiting producers'. The
// consumers that haven't been served are the ones that wait.
spec fn Cell.agrees_with_ledger(self, offers: [u32; slot_count]) -> Bool {
  opaque
  taken = @ledger.deliveries.size
  queue = @waiters.order
  if @is_full {
    @ledger.values.size == taken + 1 + queue.size
      and @ledger.values[taken] == @value
      and every i, slot in queue { @ledger.values[taken + 1 + i] == offers[slot] }
  } else {
    @ledger.values.size == taken
      and @ledger.consumers.size == taken + queue.size
      and every i, slot in queue { @ledger.consumers[taken + i] == slot }
  }
}

pub spec fn Memory.differs_only_at(self, address: Int, before: Memory) -> Bool {
  @cells.size == before.cells.size
    and every other in 0..@cells.size { other == address or @cells[other] == before.cells[other] }
}
