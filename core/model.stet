// What a priority queue that takes one call at a time may do. The claims on the heap, the batches
// and the store are in these terms, and none of this is compiled.
import ./batch { Answer, Request }
import ./cells { Reservation }
import ./heap { Arrival, Item, Ticket }
import ./store { Found }

// Each insert has a ticket of its own, which tells its item from any that's equal to it.
pub spec data Model {
  // The priority of each item that's in the queue. Its value is in its ticket.
  priorities: SpecMap<Ticket, Int> = SpecMap(),
  // The tickets of the items that have left.
  gone: SpecSet<Ticket> = SpecSet(),
}

// Whether this queue could give this answer to this request, and be left as `after`.
pub spec fn Model.may_answer(
  self,
  is_closed: Bool,
  request: Request,
  answer: Answer,
  after: Model,
) -> Bool {
  opaque
  match (request, answer) {
    (:insert(item), :inserted(ticket)) => not is_closed and @may_insert(item, ticket, after)
    (:insert(_), :refused) => is_closed and identical(after, self)
    (:remove, :removed(item)) => @may_remove(item, after)
    (:change(ticket, priority), :changed(was_found)) =>
      @may_change(ticket, priority, was_found, after)
    (:withdraw(ticket), :withdrawn(item)) => @may_withdraw(ticket, item, after)
    else => false
  }
}

// An insert adds its item, under a ticket that no other has had.
pub spec fn Model.may_insert(self, item: Item, ticket: Ticket, after: Model) -> Bool {
  not @has_issued(ticket)
    and ticket.value == item.value
    and identical(after, @with_item(ticket, item.priority))
}

// A removal takes out one item that no other outranks. It gets none only if there aren't any.
pub spec fn Model.may_remove(self, removed: Item?, after: Model) -> Bool {
  item = removed else return @priorities.is_empty() and identical(after, self)
  @has_none_above(item.priority)
    and any ticket: Ticket { @holds(ticket, item) and identical(after, @without(ticket)) }
}

// A waiter finds what a removal would, and learns whether an empty queue is closed.
pub spec fn Model.may_find(self, is_closed: Bool, found: Found, after: Model) -> Bool {
  match found {
    :item(item) => @may_remove(item, after)
    :finished => @may_remove(none, after) and is_closed
    :nothing => @may_remove(none, after) and not is_closed
  }
}

// A change moves its own item and no other, and does nothing once that has left. This says nothing
// about a ticket that no insert returned.
pub spec fn Model.may_change(
  self,
  ticket: Ticket,
  priority: Int,
  was_found: Bool,
  after: Model,
) -> Bool {
  if @has_issued(ticket) {
    was_found == @priorities.has(ticket)
      and identical(after, if was_found { @with_item(ticket, priority) } else { self })
  }
}

// A withdrawal takes its own item and no other, at the priority that it has, and does nothing once
// that has left. This too says nothing about a ticket that no insert returned.
pub spec fn Model.may_withdraw(self, ticket: Ticket, withdrawn: Item?, after: Model) -> Bool {
  if @has_issued(ticket) {
    if withdrawn is some(item) {
      @holds(ticket, item) and identical(after, @without(ticket))
    } else {
      not @priorities.has(ticket) and identical(after, self)
    }
  }
}

// Adding a tray's items is like inserting each, under the ticket that its caller made for it.
pub spec fn Model.may_insert_held(
  self,
  reservation: Reservation,
  items: [Arrival],
  after: Model,
) -> Bool {
  identical(after.gone, @gone)
    and after.priorities.size() == @priorities.size() + items.size
    and every ticket: Ticket {
      if reservation.has(ticket.tag)
          and items.get(ticket.tag.serial - reservation.first_serial) is some(arrival)
          and arrival.ticket(ticket.tag) == ticket {
        not @has_issued(ticket) and after.holds(ticket, arrival.item)
      } else {
        after.priorities.get(ticket) == @priorities.get(ticket)
      }
    }
}

pub spec fn Model.has_issued(self, ticket: Ticket) -> Bool {
  @priorities.has(ticket) or @gone.has(ticket)
}

// Whether this ticket's item is in the queue, and is the given one.
pub spec fn Model.holds(self, ticket: Ticket, item: Item) -> Bool {
  ticket.value == item.value and @priorities.get(ticket) == item.priority
}

// Whether no item outranks one with this priority.
pub spec fn Model.has_none_above(self, priority: Int) -> Bool {
  every _, other in @priorities { other >= priority }
}

pub spec fn Model.with_item(self, ticket: Ticket, priority: Int) -> Model {
  Model { priorities: @priorities.without(ticket).with_entry(ticket, priority), gone: @gone }
}

pub spec fn Model.without(self, ticket: Ticket) -> Model {
  Model { priorities: @priorities.without(ticket), gone: @gone.with_key(ticket) }
}

// The lemmas below check the rules above against the harms that they're meant to rule out.

// Whether no item is both in the queue and gone from it.
pub spec fn Model.is_consistent(self) -> Bool {
  every ticket: Ticket { not (@priorities.has(ticket) and @gone.has(ticket)) }
}

// Whether a request is one that a caller can make, with no ticket but one that it was given.
pub spec fn Model.could_get(self, request: Request) -> Bool {
  if request is :change(ticket, _) | :withdraw(ticket) { @has_issued(ticket) }
}

// An item stays as it is, until a change or a withdrawal names it, or a remover is handed it.
pub proof fn no_item_is_lost(
  before: Model,
  is_closed: Bool,
  request: Request,
  answer: Answer,
  after: Model,
  ticket: Ticket,
  item: Item,
) {
  require before.may_answer(is_closed, request, answer, after), before.could_get(request)
  require before.holds(ticket, item)
  claim after.holds(ticket, item)
    or answer == :removed(item)
    or (request == :withdraw(ticket) and answer == :withdrawn(item))
    or (request is :change(named, priority)
      and named == ticket
      and after.priorities.get(ticket) == priority)
}

// A remover is handed an item that was in the queue, and that one alone is then gone.
pub proof fn a_removal_uses_up_its_item(before: Model, is_closed: Bool, item: Item, after: Model) {
  require before.may_answer(is_closed, :remove, :removed(item), after)
  claim after.priorities.size() == before.priorities.size() - 1
  claim any ticket: Ticket {
    before.holds(ticket, item) and after.gone.has(ticket) and not after.priorities.has(ticket)
  }
}

// A withdrawal gets its own item if that's there, which is then gone. Every other item stays, even
// one that's equal to it.
pub proof fn a_withdrawal_takes_only_its_item(
  before: Model,
  is_closed: Bool,
  ticket: Ticket,
  answer: Answer,
  after: Model,
) {
  require before.may_answer(is_closed, :withdraw(ticket), answer, after), before.has_issued(ticket)
  claim every item: Item { before.holds(ticket, item) == (answer == :withdrawn(item)) }
  claim after.gone.has(ticket) and not after.priorities.has(ticket)
  claim every other: Ticket {
    other == ticket or after.priorities.get(other) == before.priorities.get(other)
  }
}

// So no item is handed out twice, and an old handle reaches nothing.
pub proof fn no_item_comes_back(
  before: Model,
  is_closed: Bool,
  request: Request,
  answer: Answer,
  after: Model,
) {
  require before.may_answer(is_closed, request, answer, after),
    before.could_get(request),
    before.is_consistent()
  claim after.is_consistent()
  claim every ticket: Ticket {
    if before.gone.has(ticket) { after.gone.has(ticket) }
  }

  claim if request is :change(ticket, _) and before.gone.has(ticket) {
    answer == :changed(false) and identical(after, before)
  }

  claim if request is :withdraw(ticket) and before.gone.has(ticket) {
    answer == :withdrawn(none) and identical(after, before)
  }
}

// A remover is never turned away, or handed a worse item, while a better one waits.
pub proof fn no_item_is_passed_over(
  before: Model,
  is_closed: Bool,
  answer: Answer,
  after: Model,
  ticket: Ticket,
  item: Item,
) {
  require before.may_answer(is_closed, :remove, answer, after), before.holds(ticket, item)
  claim answer is :removed(some(got)) and got.priority <= item.priority
}

// Once a closed queue is empty, nothing goes in or comes out.
pub proof fn a_finished_queue_stays_so(
  before: Model,
  request: Request,
  answer: Answer,
  after: Model,
) {
  require before.may_answer(true, request, answer, after), before.could_get(request)
  require before.priorities.is_empty()
  claim identical(after, before)
  claim answer is :refused | :removed(none) | :changed(false) | :withdrawn(none)
}

// A waiter isn't sent to sleep, or sent home, while there's work. It doesn't sleep on a closed
// queue either.
pub proof fn no_waiter_misses_work(
  before: Model,
  is_closed: Bool,
  found: Found,
  after: Model,
  ticket: Ticket,
  item: Item,
) {
  require before.may_find(is_closed, found, after)
  claim if before.holds(ticket, item) { found is :item(got) and got.priority <= item.priority }
  claim if is_closed { found is not :nothing }
}
