import ./heap { Item }

fn insert(slot: Int, serial: Int, priority: Int) -> Posting {
  Posting { slot, serial, request: :insert(Item { priority, value: priority * 10 }) }
}

fn remove(slot: Int, serial: Int) -> Posting { Posting { slot, serial, request: :remove } }

fn Store.must_serve(edit self, number_in_turn: Size, postings: [Posting]) -> List<Reply> {
  @serve(number_in_turn, postings) else panic("the batch was refused")
}

test "one batch answers every request, and is counted" {
  var state = Store.new()
  replies = state.must_serve(1, [remove(0, 1), insert(1, 1, 7), insert(3, 1, 3)])
  expect replies.map(reply => reply.slot) == [0, 1, 3] and state.size() == 1
  expect replies[0].answer == :removed(Item { priority: 3, value: 30 })
  expect replies[1].answer is :inserted(_) and replies[2].answer is :inserted(_)
  expect state.counts()
    == Stats { batch_sizes: [0, 0, 0, 1], matched: 1, turns: 1, longest_turn: 1 }
}

test "a batch that rebuilds the heap is counted as one" {
  var state = Store.new()
  _ = state.serve(1, List.filled_by(16, n => insert(n, 1, -n)))
  expect state.stats.rebuilds == 1 and state.stats.largest_batch() == 16
}

test "a posting that's brought again gets the same reply, and takes effect once" {
  var state = Store.new()
  postings = [insert(0, 1, 1), insert(1, 1, 2), remove(2, 1), remove(2, 1)]
  replies = state.must_serve(1, postings)
  expect replies[2] == replies[3] and state.serve(1, postings) == replies
  expect state.size() == 1 and state.stats.batch_sizes == [0, 0, 0, 1]
}

test "two postings from one slot both take effect, and only the later is answered" {
  var state = Store.new()
  replies = state.must_serve(1, [insert(0, 1, 1), insert(1, 1, 2), remove(1, 2)])
  expect replies[1..].all(reply => {
    reply == Reply { slot: 1, serial: 2, answer: :removed(Item { priority: 1, value: 10 }) }
  })

  expect state.size() == 1
}

test "a removal is refused once the heap has nothing up to the floor" {
  var state = Store.new()
  _ = state.serve(1, [insert(0, 1, 1), insert(1, 1, 3)])
  permit = state.grant_permit(7, 4) else panic("there's no recall")
  expect permit.floor == 1 and state.serve_solo(:remove) is not none
  expect state.serve_solo(:remove) is none and state.size() is none

  held = Item { priority: 2, value: 20 }
  for _ in 0..2 {
    state.accept(7, Bundle { number: permit.cells.first_serial, items: Frozen.of([held]) })
  }

  expect state.serve_solo(:remove) == Answer.removed(held) and state.size() == 1
}

test "there are no permits until every recall has ended" {
  var state = Store.new()
  ids = [state.new_recall_id(), state.new_recall_id()]
  for id in ids { expect state.begin_recall(id).is_empty() }
  for id in ids {
    expect state.grant_permit(7, 4) is none
    state.end_recall(id)
  }

  expect state.grant_permit(7, 4) is not none
}

test "a batch is refused if a held item could outrank an insert that it would match" {
  var state = Store.new()
  _ = state.serve(1, [insert(0, 1, 1)])
  expect state.grant_permit(7, 4)?.floor == 1
  expect state.serve(2, [remove(1, 1), remove(2, 1), insert(3, 1, 9)]) is none
  expect state.serve(2, [remove(1, 1), insert(3, 1, 9)]) is not none
}

test "only the permits whose floors have been reached are overdue" {
  var state = Store.new()
  _ = state.serve(1, [insert(0, 1, 1), insert(1, 1, 3)])
  number = state.grant_permit(7, 4)?.cells.first_serial else panic("there's no recall")
  expect state.serve_solo(:remove) is not none and state.grant_permit(8, 4)?.floor == 3
  expect state.overdue_permits() == [(7, number)] and state.remove_solo() is none
  state.accept(7, Bundle { number, items: Frozen.of([]) })
  expect state.remove_solo()?.priority == 3
}
