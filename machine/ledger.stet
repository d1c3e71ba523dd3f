// The history of one memory word, and the rule about it. Only proofs use this, so it costs nothing.

import ./slots { Slot }

pub spec data Delivery { consumer: Slot, value: u32 }

pub spec data Ledger {
  // The word's input, if it has one, and then the value of each produce, in order of arrival.
  values: List<u32> = [],
  // The thread of each consume, in order of arrival.
  consumers: List<Slot> = [],
  // What has been handed out, in order.
  deliveries: List<Delivery> = [],
}

// The nth consume to arrive got the nth value, as soon as both were there. So no value was taken
// twice or skipped, and nobody jumped the queue.
pub spec fn Ledger.is_matched(self) -> Bool {
  opaque
  @deliveries.size == min(@values.size, @consumers.size) and every n, delivery in @deliveries {
    delivery.consumer == @consumers[n] and delivery.value == @values[n]
  }
}

pub spec fn Ledger.with_value(self, value: u32) -> Ledger {
  Ledger { ..self, values: @values + [value] }
}

pub spec fn Ledger.with_consumer(self, consumer: Slot) -> Ledger {
  Ledger { ..self, consumers: @consumers + [consumer] }
}

pub spec fn Ledger.with_delivery(self, consumer: Slot, value: u32) -> Ledger {
  Ledger { ..self, deliveries: @deliveries + [Delivery { consumer, value }] }
}

// A plain store replaces the value that's next to be taken, if there is one.
pub spec fn Ledger.overwritten(self, value: u32) -> Ledger {
  next = @deliveries.size
  if next < @values.size {
    Ledger { ..self, values: @values.with_item_at(next, value) }
  } else {
    self
  }
}
