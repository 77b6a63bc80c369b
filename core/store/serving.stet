// How the store serves requests, alone or in a batch, and which it refuses until it has the trays.

part of store

// Serves a request that's in no slot. Returns none, and changes nothing, if the answer could depend
// on what's in a tray.
pub fn Store.serve_solo(edit self, request: Request) -> Answer? {
  claim if result is some(answer) {
    (old self).model().may_answer(@is_closed, request, answer, @model())
      and @trays_allow(request, answer)
      and @solo_calls == old @solo_calls + 1
      and @batch_stats == old @batch_stats
  } else {
    identical(self, old self) and not @permits.is_empty()
  }

  if @needs_trays(request, 0) { return none }
  @solo_calls += 1
  answer = serve_one(edit @heap, @is_closed, request)
  wake_for_items(edit @waiters, @heap)
  answer
}

// Serves the usual solo removal more quickly. Returns none, and changes nothing, for any other.
pub inline fn Store.remove_solo(edit self) -> Item? {
  claim if result is some(item) {
    (old self).model().may_remove(item, @model())
      and @trays_allow(:remove, :removed(item))
      and @solo_calls == old @solo_calls + 1
      and @batch_stats == old @batch_stats
  } else {
    identical(self, old self)
  }

  item = try @heap.pop_up_to(@floor else Int.max_value())
  @solo_calls += 1
  item
}

// Serves the postings as the given batch of a turn, counting from 1. One that has been served
// before changes nothing, and gets the same reply again unless its caller has left. It may refuse,
// as `serve_solo` does.
pub fn Store.serve(edit self, number_in_turn: Size, postings: [Posting]) -> List<Reply>? {
  // A batch that's refused changes nothing, and none is refused unless a tray is out.
  claim if result is none { identical(self, old self) and not @permits.is_empty() }

  // Each new posting takes effect once, in an order that a one-at-a-time queue could have had.
  claim if result is not none {
    are_the_new_ones(@answers.requests, postings, old @receipts)
      and @answers.is_complete()
      and @answers.is_closed == @is_closed
      and identical(@answers.start, (old self).model())
      and identical(@answers.end(), @model())
  }

  // No held item could have changed an answer.
  claim if result is not none {
    every answered in @answers.list {
      postings.get(answered.position) is some(posting)
        and @trays_allow(posting.request, answered.answer)
    }
  }

  // Each reply is its slot's receipt, and the receipts have the answers.
  claim if result is some(replies) {
    are_filed(@answers.list, postings, old @receipts, @receipts)
      and replies == postings.filter_map(posting => latest_reply(@receipts, posting.slot))
  }

  // None of these postings is new any more, and only a new one has given its slot a receipt.
  claim if result is not none {
    (every posting in postings { receipt_of(@receipts, posting.slot).serial >= posting.serial })
      and adds_only_for_new(@receipts, old @receipts, postings)
  }

  // The batch is counted once, with just its new postings.
  claim if result is not none {
    size = @answers.requests.size()
    @requests_counted() == (old self).requests_counted() + size
      and @batch_stats.batch_sizes.sum() == (old @batch_stats.batch_sizes).sum() + Int(size > 0)
      and @batch_stats.turns == old @batch_stats.turns + Int(number_in_turn == 1)
      and @batch_stats.longest_turn == max(old @batch_stats.longest_turn, number_in_turn)
  }

  claim if result is not none and @answers.requests.size() > 0 {
    last Batch.serve returned work
      and @batch_stats.matched == old @batch_stats.matched + work.matched
      and @batch_stats.rebuilds == old @batch_stats.rebuilds + Int(work.has_rebuilt)
  }

  if @must_refuse(postings) { return none }

  count_turn(edit @batch_stats, number_in_turn)
  add_new_postings(postings, edit @batch, edit @receipts)
  proof if @floor is some(floor) {
    @heap.can_give_fewer(removals_in(postings), @batch.removals(), floor)
  }

  size = @batch.size()
  work = @batch.serve(edit @heap, edit @answers, @is_closed)
  if size > 0 { count_batch(edit @batch_stats, size, work) }
  wake_for_items(edit @waiters, @heap)

  proof @answers.are_of_the_right_kinds()
  file_answers(@answers, postings, edit @receipts, proof_only(old @receipts))
  postings.filter_map(posting => latest_reply(@receipts, posting.slot))
}

// `earlier_removals` counts those that come before this request in its batch.
fn Store.needs_trays(self, request: Request, earlier_removals: Size) -> Bool {
  claim if @floor is some(floor) {
    result or match request {
      :insert(_) => true
      :remove => @heap.can_give(earlier_removals + 1, floor)
      :change(ticket, _) | :withdraw(ticket) => every _, permit in @permits {
        not permit.cells.has(ticket.tag)
      }
    }
  } else {
    not result
  }

  floor = @floor else return false
  match request {
    :insert(_) => false
    :remove => not @heap.surely_has(earlier_removals + 1, floor)
    :change(ticket, _) | :withdraw(ticket) => @heap.is_reserved(ticket)
  }
}

fn Store.must_refuse(self, postings: [Posting]) -> Bool {
  claim if @floor is some(floor) {
    result or (@heap.can_give(removals_in(postings), floor) and @names_no_held_item(postings))
  } else {
    not result
  }

  var removals: Size = 0
  for at, posting in postings {
    invariant removals == removals_in(postings[..at]) and @names_no_held_item(postings[..at])
    invariant if @floor is some(floor) { @heap.can_give(removals, floor) }

    if @needs_trays(posting.request, removals) { return true }
    removals += Int(posting.request is :remove)
  }

  false
}

spec fn Store.names_no_held_item(self, postings: [Posting]) -> Bool {
  every posting in postings {
    if posting.request is :change(ticket, _) | :withdraw(ticket) {
      every _, permit in @permits { not permit.cells.has(ticket.tag) }
    }
  }
}

// Whether a request would get this answer, whatever the trays hold at or behind their floors.
spec fn Store.trays_allow(self, request: Request, answer: Answer) -> Bool {
  every _, permit in @permits {
    match request {
      :insert(_) => true
      :remove => answer is :removed(some(item)) and item.priority <= permit.floor
      :change(ticket, _) | :withdraw(ticket) => not permit.cells.has(ticket.tag)
    }
  }
}
