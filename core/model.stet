// What a priority queue that takes one call at a time may do. The claims on the heap, the batches
// and the store are in these terms, and none of this is compiled.
import ./heap { Item, Ticket }

// Each insert has a ticket of its own, which tells its item from any that's equal to it.
pub spec data Model {
  // The priority of each item that's in the queue. Its value is in its ticket.
  priorities: SpecMap<Ticket, Int> = SpecMap(),
  // The tickets of the items that have left.
  gone: SpecSet<Ticket> = SpecSet(),
}

pub spec fn Model.has_issued(self, ticket: Ticket) -> Bool {
  @priorities.has(ticket) or @gone.has(ticket)
}

// Whether this ticket's item is in the queue, and is the given one.
pub spec fn Model.holds(self, ticket: Ticket, item: Item) -> Bool {
  ticket.value == item.value and @priorities.get(ticket) == item.priority
}

// Whether no item outranks one with this priority.
pub spec fn Model.has_none_above(self, priority: Int) -> Bool {
  every _, other in @priorities { other >= priority }
}

pub spec fn Model.with_item(self, ticket: Ticket, priority: Int) -> Model {
  Model { priorities: @priorities.without(ticket).with_entry(ticket, priority), gone: @gone }
}

pub spec fn Model.without(self, ticket: Ticket) -> Model {
  Model { priorities: @priorities.without(ticket), gone: @gone.with_key(ticket) }
}
