import random
import ./heap { Arrival, Item, Ticket }

fn insert(slot: Int, serial: Int, priority: Int) -> Posting {
  Posting { slot, serial, request: :insert(Item { priority, value: priority * 10 }) }
}

fn remove(slot: Int, serial: Int) -> Posting { Posting { slot, serial, request: :remove } }

fn Store.must_serve(edit self, number_in_turn: Size, postings: [Posting]) -> List<Reply> {
  @serve(number_in_turn, postings) else panic("the batch was refused")
}

test "one batch answers every request, and is counted" {
  var state = Store.new()
  replies = state.must_serve(1, [remove(0, 1), insert(1, 1, 7), insert(3, 1, 3)])
  expect replies.map(reply => reply.slot) == [0, 1, 3] and state.size() == 1
  expect replies[0].answer == :removed(Item { priority: 3, value: 30 })
  expect replies[1].answer is :inserted(_) and replies[2].answer is :inserted(_)
  expect state.stats() == Stats { batch_sizes: [0, 0, 0, 1], matched: 1, turns: 1, longest_turn: 1 }
}

test "a batch that rebuilds the heap is counted as one" {
  var state = Store.new()
  _ = state.serve(1, List.filled_by(16, n => insert(n, 1, -n)))
  expect state.batch_stats.rebuilds == 1 and state.batch_stats.largest_batch() == 16
}

test "a posting that's brought again gets the same reply, and takes effect once" {
  var state = Store.new()
  postings = [insert(0, 1, 1), insert(1, 1, 2), remove(2, 1), remove(2, 1)]
  replies = state.must_serve(1, postings)
  expect replies[2] == replies[3] and state.serve(1, postings) == replies
  expect state.size() == 1 and state.batch_stats.batch_sizes == [0, 0, 0, 1]
}

test "a posting that's brought again takes effect once, however many batches have come between" {
  var state = Store.new()
  replies = state.must_serve(1, [insert(0, 1, 1)])
  for serial in 1..=each(1, 5) {
    _ = state.must_serve(1, [insert(1, serial, 2), remove(2, serial)])
  }

  expect state.serve(1, [insert(0, 1, 1)]) == replies and state.size() == 1
}

test "a posting is never served once its caller has left, and leaves nothing behind" {
  var state = Store.new()
  _ = state.enroll(0)
  _ = state.enroll(1)
  was_served = each(false, true)
  if was_served { _ = state.must_serve(1, [insert(0, 5, 1)]) }
  state.retire(0, 5)
  expect state.must_serve(1, [insert(0, 5, 1)]).is_empty() and state.size() == Int(was_served)
  expect state.receipts.by_slot.keys() == [1]

  // The callers that were here, and those that come, are still served.
  expect state.enroll(0) == 5
  replies = state.must_serve(1, [insert(0, 5, 1), insert(1, 1, 2), insert(0, 6, 3)])
  expect replies.map(reply => reply.serial) == [6, 1, 6] and state.size() == Int(was_served) + 2
}

test "two postings from one slot both take effect, and only the later is answered" {
  var state = Store.new()
  replies = state.must_serve(1, [insert(0, 1, 1), insert(1, 1, 2), remove(1, 2)])
  expect replies[1..].all(reply => {
    reply == Reply { slot: 1, serial: 2, answer: :removed(Item { priority: 1, value: 10 }) }
  })

  expect state.size() == 1
}

test "a removal is refused once the heap has nothing up to the floor" {
  var state = Store.new()
  _ = state.serve(1, [insert(0, 1, 1), insert(1, 1, 3)])
  permit = state.grant_permit(7, 4) else panic("there's no recall")
  expect permit.floor == 1 and state.serve_solo(:remove) is not none
  expect state.serve_solo(:remove) is none and state.size() is none

  held = Item { priority: 2, value: 20 }
  for _ in 0..2 {
    state.accept(7, Bundle {
      number: permit.cells.first_serial,
      items: Frozen.of([Arrival.of(held)]),
    })
  }

  expect state.serve_solo(:remove) == Answer.removed(held) and state.size() == 1
}

test "a withdrawal is refused while its item is in a tray, and takes effect once" {
  var state = Store.new()
  permit = state.grant_permit(7, 4) else panic("there's no recall")
  held = Arrival { item: Item { priority: 2, value: 20 }, first_priority: 8 }
  posting = Posting { slot: 0, serial: 1, request: :withdraw(held.ticket(permit.cells.tag(0))) }
  expect state.serve_solo(posting.request) is none and state.serve(1, [posting]) is none

  state.accept(7, Bundle { number: permit.cells.first_serial, items: Frozen.of([held]) })
  for _ in 0..2 {
    expect state.must_serve(1, [posting])[0].answer == :withdrawn(held.item)
  }

  expect state.size() == 0 and state.batch_stats.batched_requests() == 1
}

test "a tray that comes late isn't taken for the slot's next one" {
  var state = Store.new(), late = List<Bundle>()
  for _ in 0..3 {
    number = state.grant_permit(7, 4)?.cells.first_serial else panic("there's no recall")
    for bundle in late {
      state.accept(7, bundle)
      expect bundle.number < number and state.permit_number(7) == number
    }

    late.push(Bundle { number, items: Frozen.of([Arrival.of(Item { priority: 1, value: 10 })]) })
    state.accept(7, late[late.size - 1])
    expect state.remove_solo() is not none and state.size() == 0
  }
}

test "there are no permits until every recall has ended" {
  var state = Store.new()
  ids = [state.new_recall_id(), state.new_recall_id()]
  for id in ids { expect state.begin_recall(id).is_empty() }
  for id in ids {
    expect state.grant_permit(7, 4) is none
    state.end_recall(id)
  }

  expect state.grant_permit(7, 4) is not none
}

test "a batch is refused if a held item could outrank an insert that it would match" {
  var state = Store.new()
  _ = state.serve(1, [insert(0, 1, 1)])
  expect state.grant_permit(7, 4)?.floor == 1
  expect state.serve(2, [remove(1, 1), remove(2, 1), insert(3, 1, 9)]) is none
  expect state.serve(2, [remove(1, 1), insert(3, 1, 9)]) is not none
}

test "only the permits whose floors have been reached are overdue" {
  var state = Store.new()
  _ = state.serve(1, [insert(0, 1, 1), insert(1, 1, 3)])
  number = state.grant_permit(7, 4)?.cells.first_serial else panic("there's no recall")
  expect state.serve_solo(:remove) is not none and state.grant_permit(8, 4)?.floor == 3
  expect state.overdue_permits() == [(7, number)] and state.remove_solo() is none
  state.accept(7, Bundle { number, items: Frozen.of([]) })
  expect state.remove_solo()?.priority == 3
}

// Returns a store with the priorities up to `size`, whose removals have come within `left` items of
// the floor of slot 7's permit. There are enough items for the best of them to be in a run.
fn store_near_floor(size: Size, left: Size) -> Store {
  var state = Store.new()
  for priority in 0..size { _ = state.serve_solo(:insert(Item { priority, value: 0 })) }
  floor = state.grant_permit(7, 4)?.floor else panic("there's no recall")
  for _ in 0..floor + 1 - left { expect state.remove_solo() is not none }
  state
}

test "a batch is served only if each of its removers can have an item up to the floor" {
  (left, removers) = (each(0..6), each(1..7))
  var state = store_near_floor(300, left)
  replies = state.serve(1, List.filled_by(removers, slot => remove(slot, 1)))
  expect (replies is not none) == (removers <= left)
}

test "the floor is that of the lowest permit that's still out" {
  var state = Store.new()
  _ = state.serve_solo(:insert(Item { priority: 4, value: 0 }))

  // Each slot's floor is its own number.
  for slot in [3, 2, 1] {
    _ = state.serve_solo(:insert(Item { priority: slot, value: 0 }))
    expect state.grant_permit(slot, 4)?.floor == slot
  }

  (slot, lowest_left) = each((3, 1), (2, 1), (1, 2))
  number = state.permit_number(slot) else panic("it has a permit")
  state.accept(slot, Bundle { number, items: Frozen.of([]) })
  for priority in 1..=lowest_left { expect state.remove_solo()?.priority == priority }
  expect state.remove_solo() is none and state.serve_solo(:remove) is none
}

type Held { permit: Permit, items: List<Arrival> }

// A store, the trays of its permits, and a plain list of the items in all of them. An item's value
// is the position of its ticket.
type Trial {
  state: Store,
  trays: Map<Int, Held> = Map(),
  items: List<Item> = [],
  tickets: List<Ticket> = [],
  batches: Int = 0,
  requests: Int = 0,
}

// Held items are at the floor or just behind it, where a removal is likeliest to pass them over.
fn Trial.hold(edit self, slot: Int, behind_floor: Int) {
  if @state.grant_permit(slot, 64) is some(permit) { @trays[slot] = Held { permit, items: [] } }
  edit tray = @trays.get(slot) else panic("a permit is refused only if there's one out")
  if tray.items.size == 64 { return }
  item = Item { priority: max(tray.permit.floor, 0) + behind_floor, value: @tickets.size }
  @tickets.push(Arrival.of(item).ticket(tray.permit.cells.tag(tray.items.size)))
  tray.items.push(Arrival.of(item))
  @items.push(item)
  @requests += 1
}

fn Trial.collect(edit self, slot: Int) {
  Held { permit, items } = @trays.swap_remove(slot) else return
  @state.accept(slot, Bundle { number: permit.cells.first_serial, items: Frozen.of(items) })
}

fn Trial.try_batch(edit self, requests: [Request]) -> List<Answer>? {
  @batches += 1
  postings = List.filled_by(requests.size, slot => {
    Posting { slot, serial: @batches, request: requests[slot] }
  })

  (try @state.serve(1, postings)).map(reply => reply.answer)
}

// Collects one tray at a time, until the store serves the batch. Then it checks the answers.
fn Trial.serve(edit self, requests: [Request], edit rng: random.Rng) {
  var served = @try_batch(requests)
  while served is none {
    @collect(rng.choice(@trays.keys()) else panic("a batch was refused with no tray out"))
    served = @try_batch(requests)
  }

  answers = served else return
  @requests += requests.size
  for at, request in requests {
    if (request, answers[at]) is (:insert(item), :inserted(ticket)) {
      @items.push(item)
      @tickets.push(ticket)
    }
  }

  for answer in answers {
    :removed(got) = answer else continue
    expect got?.priority == @items.min_by(item => item.priority)?.priority
    if got is some(item) {
      @items.remove(@items.find(item) else panic("it isn't in the list"))
    }
  }

  for at, request in requests {
    :change(ticket, priority) = request else continue
    value = @tickets.find(ticket)
    found = @items.find_where(item => item.value == value)
    expect answers[at] == :changed(found is not none)
    if found is some(index) { @items[index].priority = priority }
  }

  for at, request in requests {
    :withdraw(ticket) = request else continue
    value = @tickets.find(ticket)
    expect answers[at] == :withdrawn(@items.first_where(item => item.value == value))
    @items.retain(item => item.value != value)
  }
}

test "batches agree with a plain list that has the held items too" (seed: u64, is_large: Bool) {
  var trial = Trial { state: Store.new() }, rng = random.new(seed)
  start = List.filled_by(if is_large { 400 } else { 20 }, value => {
    Request.insert(Item { priority: 4 * rng.below(400), value })
  })

  trial.serve(start, edit rng)
  for _ in 0..100 {
    trial.hold(rng.below(4), rng.below(3))
    if rng.below(16) == 0 { trial.collect(rng.below(4)) }

    var requests = List.filled(rng.below(7), Request.remove)
    for n in 0..rng.below(3) {
      requests.push(:insert(Item { priority: rng.below(1600), value: trial.tickets.size + n }))
    }

    if rng.below(8) == 0 {
      ticket = trial.tickets[trial.tickets.size - 1 - rng.below(20)]
      requests.push(:change(ticket, rng.below(1600)))
    }

    // One of the best items is the likeliest to leave a removal short.
    if rng.below(8) == 0 {
      best = trial.items.min_by(item => item.priority)?.value
      recent = trial.tickets.size - 1 - rng.below(20)
      requests.push(
        :withdraw(trial.tickets[if rng.below(2) == 0 { best else recent } else { recent }])
      )
    }

    trial.serve(requests, edit rng)
  }

  for slot in 0..4 { trial.collect(slot) }
  expect trial.state.size() == trial.items.size
  expect trial.state.stats()?.requests() == trial.requests
}
