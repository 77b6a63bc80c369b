// A queue's heap, and the record of what has been done to it.
import tasks
import ./answers { Answers }
import ./batch { Answer, Batch, Request, serve_one }
import ./heap { IndexedHeap, Item }
import ./model { Model }
import ./receipts {
  Posting, Receipts, Reply, add_new_postings, adds_only_for_new, are_filed, are_the_new_ones,
  file_answers, latest_reply, receipt_of, removals_in,
}
import ./stats { Stats, count_batch, count_turn, requests_in }
import ./tray { Bundle, Permit }
import ./waiters { Rest, Waiters }

// The floor is put this many trays' worth of items from the top, or this fraction of the heap if
// that's less. Nearer, removals would soon reach it, and further, more inserts would fall below it.
const trays_above_floor = 8
const heap_fraction_above_floor = 4

// What a waiting removal finds when it looks.
pub type Found = item(Item) | finished | nothing

pub type Store {
  // The lowest floor of any permit, so no item in a tray outranks it.
  floor: Int? = none,
  // This is apart from `batch_stats` so that a removal writes to only one cache line.
  solo_calls: Size = 0,
  is_closed: Bool = false,
  waiters: Waiters,
  // The queue closes itself when it's empty and has this many waiters.
  workers: Int?,
  heap: IndexedHeap,
  // Each slot's permit, until its tray has been accepted.
  permits: Map<Int, Permit> = Map(),
  recalls: Set<Int> = Set(),
  last_recall_id: Int = 0,
  batch: Batch,
  // What the latest batch did.
  answers: Answers,
  receipts: Receipts,
  batch_stats: Stats,
}
  claim @heap.is_sound() and @batch.requests.is_empty()
  // The floor is the lowest of the permits' floors.
  claim if @floor is some(floor) {
    (every _, permit in @permits { floor <= permit.floor })
      and any _, permit in @permits { floor == permit.floor }
  } else {
    @permits.is_empty()
  }
  // Each permit has cells of its own.
  claim every slot, permit in @permits {
    @heap.reservations().get(permit.cells.first_serial) == permit.cells
      and every other_slot, other in @permits {
        other_slot == slot or other.cells.first_serial != permit.cells.first_serial
      }
  }
  // Only serving a request or accepting a tray changes the items or the counts. A waiter's look may
  // take an item too, but isn't counted.
  claim every method except [serve_solo, remove_solo, serve, accept, look_for_item] {
    identical(@model(), (old self).model())
  }
  claim every method except [serve_solo, remove_solo, serve, accept] {
    @solo_calls == old @solo_calls and @batch_stats == old @batch_stats
  }
  // A request that has been served is never new again, whoever has come and gone since.
  claim every method {
    every slot: Int {
      receipt_of(@receipts, slot).serial >= receipt_of(old @receipts, slot).serial
    }
  }
  claim every method except [serve, enroll, retire] { identical(@receipts, old @receipts) }
  // Closing is for good, and then no insert can be held either.
  claim every method {
    @workers == old @workers and if old @is_closed { @is_closed }
  }
  claim every method except [close, look_for_item] { @is_closed == old @is_closed }
  claim if @is_closed { @permits.is_empty() }
  // Nobody is asleep beside an item, or on a closed queue. No item is held where it couldn't wake
  // them.
  claim @model().priorities.is_empty() or @waiters.are_alerted()
  claim if @is_closed { @waiters.sleepers.is_empty() and @waiters.dozers.is_empty() }
  claim if not @waiters.slots.is_empty() { @permits.is_empty() }
  // That's since they're woken, and not since they're forgotten.
  claim every method { @waiters.bell == old @waiters.bell }
  claim every method except [look_for_item, retire] {
    identical(@waiters.sleepers, old @waiters.sleepers) or waiters.ring(@waiters.bell) called
  }
  // A wake that was sent before a waiter left or went to sleep doesn't count.
  claim every method {
    if @waiters.has_rung {
      waiters.ring_once_a_core(@waiters.bell) called
        or (old @waiters.has_rung
          and waiters.Waiters.add(rest: :sleep) never called
          and every slot, _ in old @waiters.slots { @waiters.slots.has(slot) })
    }
  }
  claim every method except [look_for_item, retire] {
    identical(@waiters.slots, old @waiters.slots)
  }
  // A permit lasts until its tray is accepted.
  claim every method except [grant_permit, accept] { identical(@permits, old @permits) }

// The items that are in the queue, apart from those in trays.
spec fn Store.model(self) -> Model { @heap.model() }

spec fn Store.requests_counted(self) -> Int { @solo_calls + requests_in(@batch_stats.batch_sizes) }

// Whether a request would get this answer, whatever the trays hold at or behind their floors.
spec fn Store.trays_allow(self, request: Request, answer: Answer) -> Bool {
  every _, permit in @permits {
    match request {
      :insert(_) => true
      :remove => answer is :removed(some(item)) and item.priority <= permit.floor
      :change(ticket, _) | :withdraw(ticket) => not permit.cells.has(ticket.tag)
    }
  }
}

spec fn Store.forgets_no_other_sleeper(self, before: Store, slot: Int) -> Bool {
  waiters.ring(@waiters.bell) called
    or every other in before.waiters.sleepers { other == slot or @waiters.sleepers.has(other) }
}

pub fn Store.new(workers: Int? = none) -> Store {
  claim identical(result.model(), Model {}) and result.requests_counted() == 0
  claim not result.is_closed and result.waiters.slots.is_empty() and result.workers == workers

  Store {
    waiters: Waiters.new(),
    workers,
    heap: IndexedHeap.new(),
    batch: Batch.new(),
    answers: Answers.new(),
    receipts: Receipts.new(),
    batch_stats: Stats {},
  }
}

// These two return none until the trays have been recalled.
pub fn Store.size(self) -> Size? {
  claim if @permits.is_empty() { result == @model().priorities.size() } else { result is none }

  if @permits.is_empty() { @heap.size() } else { none }
}

pub fn Store.stats(self) -> Stats? {
  claim (result is not none) == @permits.is_empty()
  claim if result is some(given) { given == Stats { ..@batch_stats, solo_calls: @solo_calls } }

  if @permits.is_empty() { Stats { ..@batch_stats, solo_calls: @solo_calls } } else { none }
}

// Returns false, and changes nothing, until the trays have been recalled.
pub fn Store.close(edit self) -> Bool {
  claim result == @permits.is_empty()
  claim if result { @is_closed } else { identical(self, old self) }

  if not @permits.is_empty() { return false }
  @is_closed = true
  @waiters.wake_all()
  true
}

pub fn Store.bell(self) -> tasks.Notify { @waiters.bell }

pub fn Store.alerts_in_rushes(self) -> Size { @waiters.alerts_in_rushes }

// Takes an item for a waiting removal. If there's nothing and the caller will rest, it's a waiter
// until its next look. It may refuse, as `serve_solo` does.
pub fn Store.look_for_item(edit self, slot: Int, rest: Rest?) -> Found? {
  claim if result is some(found) {
    (old self).model().may_find(@is_closed, found, @model())
      and if found is :item(item) {
        @trays_allow(:remove, :removed(item))
      } else {
        @permits.is_empty()
      }
  } else {
    identical(self, old self) and not @permits.is_empty()
  }

  claim if result is some(found) {
    if found is :nothing and rest is some(how) {
      Waiters.add(_, slot, how) called and @waiters.slots.has(slot)
    } else {
      not @waiters.slots.has(slot)
    }
  }

  claim every other: Int {
    other == slot or @waiters.slots.has(other) == (old @waiters.slots).has(other)
  }

  claim @forgets_no_other_sleeper(old self, slot)

  // It closes only when it's empty, and this caller makes up its number of waiting workers.
  claim if @is_closed and not old @is_closed {
    result is some(:finished)
      and rest is not none
      and @workers is some(workers)
      and @waiters.slots.size + 1 >= workers
      and Waiters.are_at_least(_, workers) returned true
  }

  // The last worker isn't left to sleep.
  claim if result is some(:nothing) and rest is not none and @workers is some(workers) {
    Waiters.are_at_least(_, workers) returned false
  }

  if @heap.pop_up_to(@floor else Int.max_value()) is some(item) {
    @waiters.remove(slot)
    wake_for_items(edit @waiters, @heap)
    return :item(item)
  }

  if not @permits.is_empty() { return none }
  if rest is some(how) and not @is_closed {
    @waiters.add(slot, how)
    is_last = @workers is some(workers) and @waiters.are_at_least(workers)
    if not is_last { return :nothing }
    _ = @close()
  }

  @waiters.remove(slot)
  if @is_closed { :finished } else { :nothing }
}

inline fn wake_for_items(edit waiters: Waiters, heap: IndexedHeap) {
  if not waiters.slots.is_empty() and heap.size() > 0 { waiters.alert(heap.size()) }
}

// Serves a request that's in no slot. Returns none, and changes nothing, if the answer could depend
// on what's in a tray.
pub fn Store.serve_solo(edit self, request: Request) -> Answer? {
  claim if result is some(answer) {
    (old self).model().may_answer(@is_closed, request, answer, @model())
      and @trays_allow(request, answer)
      and @solo_calls == old @solo_calls + 1
      and @batch_stats == old @batch_stats
  } else {
    identical(self, old self) and not @permits.is_empty()
  }

  if @needs_trays(request, 0) { return none }
  @solo_calls += 1
  answer = serve_one(edit @heap, @is_closed, request)
  wake_for_items(edit @waiters, @heap)
  answer
}

// Serves the usual solo removal more quickly. Returns none, and changes nothing, for any other.
pub inline fn Store.remove_solo(edit self) -> Item? {
  claim if result is some(item) {
    (old self).model().may_remove(item, @model())
      and @trays_allow(:remove, :removed(item))
      and @solo_calls == old @solo_calls + 1
      and @batch_stats == old @batch_stats
  } else {
    identical(self, old self)
  }

  item = try @heap.pop_up_to(@floor else Int.max_value())
  @solo_calls += 1
  item
}

// `earlier_removals` counts those that come before this request in its batch.
fn Store.needs_trays(self, request: Request, earlier_removals: Size) -> Bool {
  claim if @floor is some(floor) {
    result or match request {
      :insert(_) => true
      :remove => @heap.can_give(earlier_removals + 1, floor)
      :change(ticket, _) | :withdraw(ticket) => every _, permit in @permits {
        not permit.cells.has(ticket.tag)
      }
    }
  } else {
    not result
  }

  floor = @floor else return false
  match request {
    :insert(_) => false
    :remove => not @heap.surely_has(earlier_removals + 1, floor)
    :change(ticket, _) | :withdraw(ticket) => @heap.is_reserved(ticket)
  }
}

// Lets a slot hold up to `capacity` inserts, unless there's a recall, or its last tray is still on
// its way here. A held insert can't be refused or wake anyone, so there are no permits either once
// the queue is closed, or while it has waiters.
pub fn Store.grant_permit(edit self, slot: Int, capacity: Size) -> Permit? {
  require capacity > 0
  claim (result is not none)
    == (not @is_closed
      and @waiters.slots.is_empty()
      and (old @recalls).is_empty()
      and not (old @permits).has(slot))
  claim if result is some(permit) {
    @permits.get(slot) == permit
  } else {
    identical(self, old self)
  }

  claim every other: Int {
    other == slot or @permits.get(other) == (old @permits).get(other)
  }

  if @is_closed or not @waiters.slots.is_empty() { return none }
  if not @recalls.is_empty() or @permits.has(slot) { return none }
  rank = min(capacity * trays_above_floor, @heap.size() / heap_fraction_above_floor)
  floor = @heap.priority_at_rank(rank) else Int.min_value()
  permit = Permit { floor, cells: @heap.reserve(capacity) }
  @permits[slot] = permit
  @floor = min(@floor else floor, floor)
  permit
}

pub fn Store.permit_number(self, slot: Int) -> Int? { @permits.get(slot)?.cells.first_serial }

// Adds a closed tray's items to the heap, and ends its permit. Does nothing if that has been done.
pub fn Store.accept(edit self, slot: Int, bundle: Bundle) {
  claim if (old @permits).get(slot) is some(permit) and permit.cells.first_serial == bundle.number {
    (old self).model().may_insert_held(permit.cells, bundle.items, @model())
      and not @permits.has(slot)
      and @solo_calls == old @solo_calls + bundle.items.size + bundle.changes
      and @batch_stats == old @batch_stats
  } else {
    identical(self, old self)
  }

  claim every other: Int {
    other == slot or @permits.get(other) == (old @permits).get(other)
  }

  if @permit_number(slot) != bundle.number { return }
  permit = @permits.swap_remove(slot) else panic("the slot has a permit")
  @heap.push_reserved(permit.cells, bundle.items)
  @solo_calls += bundle.items.size + bundle.changes
  if @permits.all((_, other) => other.floor > permit.floor) {
    @floor = @permits.map((_, other) => other.floor).min()
  }
}

// Returns the slot and number of each permit whose floor the removals have reached.
pub fn Store.overdue_permits(self) -> List<(Int, Int)> {
  @permits.filter_map((slot, permit) => {
    if @heap.surely_has(1, permit.floor) { none } else { (slot, permit.cells.first_serial) }
  })
}

// This is a step of its own so that a caller can arrange to end its recall before beginning it.
pub fn Store.new_recall_id(edit self) -> Int {
  @last_recall_id += 1
  @last_recall_id
}

// Grants no more permits until the recall ends. Returns the slot and number of each that's out.
pub fn Store.begin_recall(edit self, id: Int) -> List<(Int, Int)> {
  claim @recalls.has(id)
  claim every slot, permit in @permits { result.has((slot, permit.cells.first_serial)) }

  @recalls.add(id)
  @permits.map((slot, permit) => (slot, permit.cells.first_serial))
}

pub fn Store.end_recall(edit self, id: Int) {
  claim every other: Int {
    @recalls.has(other) == (other != id and (old @recalls).has(other))
  }

  _ = @recalls.swap_remove(id)
}

// Gives a new caller's slot a receipt. Returns the serial number that its postings have to exceed.
pub fn Store.enroll(edit self, slot: Int) -> Int {
  claim @receipts.by_slot.get(slot)?.serial == result
  claim every other: Int {
    receipt_of(@receipts, other) == receipt_of(old @receipts, other)
  }

  @receipts.enroll(slot)
}

// Forgets a caller that's leaving. A combiner may still bring its postings, up to `last_serial`.
pub fn Store.retire(edit self, slot: Int, last_serial: Int) {
  claim not @receipts.by_slot.has(slot) and receipt_of(@receipts, slot).serial >= last_serial
  claim every other: Int {
    @waiters.slots.has(other) == (other != slot and (old @waiters.slots).has(other))
  }

  claim @forgets_no_other_sleeper(old self, slot)

  claim every other: Int {
    other == slot or @receipts.by_slot.get(other) == (old @receipts).by_slot.get(other)
  }

  @waiters.remove(slot)
  wake_for_items(edit @waiters, @heap)
  @receipts.retire(slot, last_serial)
}

// Serves the postings as the given batch of a turn, counting from 1. One that has been served
// before changes nothing, and gets the same reply again unless its caller has left. It may refuse,
// as `serve_solo` does.
pub fn Store.serve(edit self, number_in_turn: Size, postings: [Posting]) -> List<Reply>? {
  // A batch that's refused changes nothing, and none is refused unless a tray is out.
  claim if result is none { identical(self, old self) and not @permits.is_empty() }

  // Each new posting takes effect once, in an order that a one-at-a-time queue could have had.
  claim if result is not none {
    are_the_new_ones(@answers.requests, postings, old @receipts)
      and @answers.is_complete()
      and @answers.is_closed == @is_closed
      and identical(@answers.start, (old self).model())
      and identical(@answers.end(), @model())
  }

  // No held item could have changed an answer.
  claim if result is not none {
    every answered in @answers.list {
      postings.get(answered.position) is some(posting)
        and @trays_allow(posting.request, answered.answer)
    }
  }

  // Each reply is its slot's receipt, and the receipts have the answers.
  claim if result is some(replies) {
    are_filed(@answers.list, postings, old @receipts, @receipts)
      and replies == postings.filter_map(posting => latest_reply(@receipts, posting.slot))
  }

  // None of these postings is new any more, and only a new one has given its slot a receipt.
  claim if result is not none {
    (every posting in postings { receipt_of(@receipts, posting.slot).serial >= posting.serial })
      and adds_only_for_new(@receipts, old @receipts, postings)
  }

  // The batch is counted once, with just its new postings.
  claim if result is not none {
    size = @answers.requests.size()
    @requests_counted() == (old self).requests_counted() + size
      and @batch_stats.batch_sizes.sum() == (old @batch_stats.batch_sizes).sum() + Int(size > 0)
      and @batch_stats.turns == old @batch_stats.turns + Int(number_in_turn == 1)
      and @batch_stats.longest_turn == max(old @batch_stats.longest_turn, number_in_turn)
  }

  claim if result is not none and @answers.requests.size() > 0 {
    last Batch.serve returned work
      and @batch_stats.matched == old @batch_stats.matched + work.matched
      and @batch_stats.rebuilds == old @batch_stats.rebuilds + Int(work.has_rebuilt)
  }

  if @must_refuse(postings) { return none }

  count_turn(edit @batch_stats, number_in_turn)
  add_new_postings(postings, edit @batch, edit @receipts)
  proof if @floor is some(floor) {
    @heap.can_give_fewer(removals_in(postings), @batch.removals(), floor)
  }

  size = @batch.size()
  work = @batch.serve(edit @heap, edit @answers, @is_closed)
  if size > 0 { count_batch(edit @batch_stats, size, work) }
  wake_for_items(edit @waiters, @heap)

  proof @answers.are_of_the_right_kinds()
  file_answers(@answers, postings, edit @receipts, proof_only(old @receipts))
  postings.filter_map(posting => latest_reply(@receipts, posting.slot))
}

fn Store.must_refuse(self, postings: [Posting]) -> Bool {
  claim if @floor is some(floor) {
    result or (@heap.can_give(removals_in(postings), floor) and @names_no_held_item(postings))
  } else {
    not result
  }

  var removals: Size = 0
  for at, posting in postings {
    invariant removals == removals_in(postings[..at]) and @names_no_held_item(postings[..at])
    invariant if @floor is some(floor) { @heap.can_give(removals, floor) }

    if @needs_trays(posting.request, removals) { return true }
    removals += Int(posting.request is :remove)
  }

  false
}

spec fn Store.names_no_held_item(self, postings: [Posting]) -> Bool {
  every posting in postings {
    if posting.request is :change(ticket, _) | :withdraw(ticket) {
      every _, permit in @permits { not permit.cells.has(ticket.tag) }
    }
  }
}
