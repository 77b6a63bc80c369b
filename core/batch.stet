// Answers several requests at once. Each is named by its position in the batch.
//
// Every caller in a batch is still waiting, so the requests may take effect in any order. The order
// here is the removals, each just after any insert that it's matched with, then the other inserts,
// the changes of priority and the withdrawals. A closed queue refuses all of the inserts first.
import ./answers { Answers }
import ./heap { IndexedHeap, Item, Ticket, is_worth_rebuilding }

pub type Request = insert(Item) | remove | change(Ticket, Int) | withdraw(Ticket)
pub type Answer = inserted(Ticket) | refused | removed(Item?) | changed(Bool) | withdrawn(Item?)

// Answers one request, without the cost of sorting it into a batch.
pub fn serve_one(edit heap: IndexedHeap, is_closed: Bool, request: Request) -> Answer {
  proved require heap.is_sound()
  claim heap.is_sound() and (old heap).model().may_answer(is_closed, request, result, heap.model())
  claim if request is :remove { result == :removed((old heap).top()) }

  match request {
    :insert(item) => if is_closed { :refused } else { :inserted(heap.push(item)) }
    :remove => {
      top = heap.top()
      if top is not none { heap.drop_top() }
      :removed(top)
    }
    :change(ticket, priority) => :changed(heap.change(ticket, priority))
    :withdraw(ticket) => :withdrawn(heap.withdraw(ticket))
  }
}

// What it took to serve a batch. `matched` counts the inserts that went straight to a remover.
pub data Work { matched: Size, has_rebuilt: Bool }

type Insert { position: Int, item: Item }
type Change { position: Int, ticket: Ticket, priority: Int }
type Withdrawal { position: Int, ticket: Ticket }

// Serving a batch empties it and keeps its memory, so one can be used again without allocating.
pub type Batch {
  inserts: List<Insert> = [],
  removers: List<Int> = [],
  changes: List<Change> = [],
  withdrawals: List<Withdrawal> = [],
  // The request at each position.
  pub readonly requests: ProofOnly<SpecMap<Int, Request>> = proof_only(SpecMap()),
}
  claim @inserts.size + @removers.size + @changes.size + @withdrawals.size == @requests.size()
  claim are_inserts(@inserts, @requests) and are_removers(@removers, @requests)
  claim are_changes(@changes, @requests) and are_withdrawals(@withdrawals, @requests)
  claim every position: Int {
    @inserts.count(insert => insert.position == position)
        + @removers.count_of(position)
        + @changes.count(change => change.position == position)
        + @withdrawals.count(withdrawal => withdrawal.position == position)
      == Int(@requests.has(position))
  }

spec fn are_inserts(inserts: [Insert], requests: SpecMap<Int, Request>) -> Bool {
  every insert in inserts { requests.get(insert.position) == Request.insert(insert.item) }
}

spec fn are_removers(removers: [Int], requests: SpecMap<Int, Request>) -> Bool {
  every position in removers { requests.get(position) == Request.remove }
}

spec fn are_changes(changes: [Change], requests: SpecMap<Int, Request>) -> Bool {
  every change in changes {
    requests.get(change.position) == Request.change(change.ticket, change.priority)
  }
}

spec fn are_withdrawals(withdrawals: [Withdrawal], requests: SpecMap<Int, Request>) -> Bool {
  every withdrawal in withdrawals {
    requests.get(withdrawal.position) == Request.withdraw(withdrawal.ticket)
  }
}

pub spec fn Batch.removals(self) -> Int { @removers.size }

pub fn Batch.new() -> Batch {
  claim result.requests.is_empty()

  Batch {}
}

pub fn Batch.size(self) -> Int {
  claim result == @requests.size()

  @inserts.size + @removers.size + @changes.size + @withdrawals.size
}

pub fn Batch.add(edit self, position: Int, request: Request) {
  proved require not @requests.has(position)
  claim identical(@requests, (old @requests).with_entry(position, request))
  claim @removals() == (old self).removals() + Int(request is :remove)

  @requests = proof_only(@requests.with_entry(position, request))
  match request {
    :insert(item) => @inserts.push(Insert { position, item })
    :remove => @removers.push(position)
    :change(ticket, priority) => @changes.push(Change { position, ticket, priority })
    :withdraw(ticket) => @withdrawals.push(Withdrawal { position, ticket })
  }
}

// Applies the requests to the heap, and replaces `answers` with theirs.
pub fn Batch.serve(
  edit self,
  edit heap: IndexedHeap,
  edit answers: Answers,
  is_closed: Bool = false,
) -> Work {
  proved require heap.is_sound()
  claim heap.is_sound() and @requests.is_empty()
  claim result.matched == hand_over.calls.size
  claim result.has_rebuilt == (IndexedHeap.rebuild called)

  // Each request is answered once, and between them they make all of the change to the heap.
  claim identical(answers.requests, old @requests) and answers.is_complete()
  claim answers.is_closed == is_closed
  claim identical(answers.start, (old heap).model()) and identical(answers.end(), heap.model())
  claim every floor: Int {
    if (old heap).can_give((old self).removals(), floor) { answers.removed_only_up_to(floor) }
  }

  answers.begin(proof_only(heap.model()), proof_only(is_closed), @requests)
  if @removers.size > 0 and @inserts.size > 1 { @inserts.sort_by(insert => insert.item.priority) }
  refused = if is_closed { @inserts.size } else { 0 }
  refuse(@inserts[..refused], edit answers)
  accepted = @inserts[refused..]
  matched = serve_removers(@removers, accepted, edit heap, edit answers)
  unmatched = accepted[matched..]
  has_rebuilt = is_worth_rebuilding(unmatched.size + @changes.size, heap.size() + unmatched.size)
  serve_inserts(unmatched, has_rebuilt, edit heap, edit answers)
  serve_changes(@changes, has_rebuilt, edit heap, edit answers)
  if has_rebuilt { heap.rebuild() }
  serve_withdrawals(@withdrawals, edit heap, edit answers)

  @inserts.clear()
  @removers.clear()
  @changes.clear()
  @withdrawals.clear()
  @requests = proof_only(SpecMap())
  Work { matched, has_rebuilt }
}

fn refuse(inserts: [Insert], edit answers: Answers) {
  proved require answers.list.is_empty() and (answers.is_closed or inserts.is_empty())
  proved require are_inserts(inserts, answers.requests)
  claim identical(answers.end(), (old answers).end())
  claim every floor: Int { answers.removed_only_up_to(floor) }
  claim every position: Int {
    answers.count_for(position) == inserts.count(insert => insert.position == position)
  }

  for insert in inserts {
    answers.add(insert.position, :refused, proof_only(answers.end()))
  }
}

spec fn are_accepted(inserts: [Insert], answers: Answers) -> Bool {
  are_inserts(inserts, answers.requests) and (inserts.is_empty() or not answers.is_closed)
}

// Gives each remover the best item that's left, whether that's in the heap or among the inserts.
// Returns the number that came from the inserts. Those after that many are still to be answered.
fn serve_removers(
  removers: [Int],
  inserts: [Insert],
  edit heap: IndexedHeap,
  edit answers: Answers,
) -> Size {
  proved require heap.is_sound()
    and identical(answers.end(), heap.model())
    and every floor: Int { answers.removed_only_up_to(floor) }
  proved require are_removers(removers, answers.requests) and are_accepted(inserts, answers)
  claim heap.is_sound() and identical(answers.end(), heap.model()) and result <= inserts.size
  claim result == hand_over.calls.size
  claim every position: Int {
    answers.count_for(position)
      == (old answers).count_for(position)
        + removers.count_of(position)
        + inserts[..result].count(insert => insert.position == position)
  }

  claim every floor: Int {
    if (old heap).can_give(removers.size, floor) { answers.removed_only_up_to(floor) }
  }

  var matched: Size = 0
  for at, remover in removers {
    invariant heap.is_sound() and identical(answers.end(), heap.model()) and matched <= inserts.size
    invariant matched == hand_over.calls.size
    invariant every position: Int {
      answers.count_for(position)
        == (old answers).count_for(position)
          + removers[..at].count_of(position)
          + inserts[..matched].count(insert => insert.position == position)
    }

    invariant every floor: Int {
      if (old heap).can_give(removers.size, floor) {
        answers.removed_only_up_to(floor) and heap.can_give(removers.size - at, floor)
      }
    }

    if inserts.get(matched) is some(best) and not heap.outranks(best.item.priority) {
      hand_over(best, remover, edit heap, edit answers)
      matched += 1
    } else {
      serve_from_heap(remover, edit heap, edit answers)
    }
  }

  matched
}

// Gives an insert's item straight to a remover.
fn hand_over(insert: Insert, remover: Int, edit heap: IndexedHeap, edit answers: Answers) {
  // This is the spec's rule for matching.
  proved require heap.model().has_none_above(insert.item.priority)
  proved require heap.is_sound() and identical(answers.end(), heap.model())
  proved require are_accepted([insert], answers) and are_removers([remover], answers.requests)
  claim heap.is_sound() and identical(answers.end(), heap.model())
  claim every position: Int {
    answers.count_for(position)
      == (old answers).count_for(position)
        + Int(position == remover)
        + Int(position == insert.position)
  }

  claim keeps_to_floors(old heap, old answers, heap, answers)

  proof heap.removals_are_in_order(insert.item.priority)
  spec before = heap.model()
  ticket = heap.spent_ticket(insert.item)
  spec between = before.with_item(ticket, insert.item.priority)
  answers.add(insert.position, :inserted(ticket), proof_only(between))
  prove between.holds(ticket, insert.item) and between.has_none_above(insert.item.priority)
  answers.add(remover, :removed(insert.item), proof_only(heap.model()))
}

fn serve_from_heap(remover: Int, edit heap: IndexedHeap, edit answers: Answers) {
  proved require heap.is_sound() and identical(answers.end(), heap.model())
  proved require are_removers([remover], answers.requests)
  claim heap.is_sound() and identical(answers.end(), heap.model())
  claim every position: Int {
    answers.count_for(position) == (old answers).count_for(position) + Int(position == remover)
  }

  claim keeps_to_floors(old heap, old answers, heap, answers)

  top = heap.top()
  if top is not none { heap.drop_top() }
  answers.add(remover, :removed(top), proof_only(heap.model()))
}

// Whether one more removal has kept to each floor that the heap had enough items for.
spec fn keeps_to_floors(
  heap_before: IndexedHeap,
  answers_before: Answers,
  heap: IndexedHeap,
  answers: Answers,
) -> Bool {
  every count: Size {
    every floor: Int {
      if count > 0
          and heap_before.can_give(count, floor)
          and answers_before.removed_only_up_to(floor) {
        heap.can_give(count - 1, floor) and answers.removed_only_up_to(floor)
      }
    }
  }
}

// Whether the heap and the answers agree, and no removal has been answered since `before`.
spec fn has_only_edited(
  heap: IndexedHeap,
  will_rebuild: Bool,
  before: Answers,
  answers: Answers,
) -> Bool {
  (if will_rebuild { heap.is_complete() } else { heap.is_sound() })
    and identical(answers.end(), heap.model())
    and every floor: Int {
      if before.removed_only_up_to(floor) { answers.removed_only_up_to(floor) }
    }
}

fn serve_inserts(
  inserts: [Insert],
  will_rebuild: Bool,
  edit heap: IndexedHeap,
  edit answers: Answers,
) {
  proved require has_only_edited(heap, will_rebuild, answers, answers)
  proved require are_accepted(inserts, answers)
  claim has_only_edited(heap, will_rebuild, old answers, answers)
  claim every position: Int {
    answers.count_for(position)
      == (old answers).count_for(position) + inserts.count(insert => insert.position == position)
  }

  for insert in inserts {
    ticket = if will_rebuild { heap.push_unordered(insert.item) } else { heap.push(insert.item) }
    answers.add(insert.position, :inserted(ticket), proof_only(heap.model()))
  }
}

fn serve_changes(
  changes: [Change],
  will_rebuild: Bool,
  edit heap: IndexedHeap,
  edit answers: Answers,
) {
  proved require has_only_edited(heap, will_rebuild, answers, answers)
  proved require are_changes(changes, answers.requests)
  claim has_only_edited(heap, will_rebuild, old answers, answers)
  claim every position: Int {
    answers.count_for(position)
      == (old answers).count_for(position) + changes.count(change => change.position == position)
  }

  for change in changes {
    invariant has_only_edited(heap, will_rebuild, old answers, answers)

    was_found = if will_rebuild {
      heap.change_unordered(change.ticket, change.priority)
    } else {
      heap.change(change.ticket, change.priority)
    }

    answers.add(change.position, :changed(was_found), proof_only(heap.model()))
  }
}

// These come after the removals, which the store has let in by counting on the items that it had.
fn serve_withdrawals(withdrawals: [Withdrawal], edit heap: IndexedHeap, edit answers: Answers) {
  proved require has_only_edited(heap, false, answers, answers)
  proved require are_withdrawals(withdrawals, answers.requests)
  claim has_only_edited(heap, false, old answers, answers)
  claim every position: Int {
    answers.count_for(position)
      == (old answers).count_for(position)
        + withdrawals.count(withdrawal => withdrawal.position == position)
  }

  for withdrawal in withdrawals {
    item = heap.withdraw(withdrawal.ticket)
    answers.add(withdrawal.position, :withdrawn(item), proof_only(heap.model()))
  }
}
