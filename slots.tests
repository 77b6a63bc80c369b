// A request takes effect once at most, and its answer reaches only its own caller.
import sim
import /test/support { insert_as_new_caller }

with Pool = new_pool()

// Callers that leave.

fn post_and_leave(queue: Queue) { queue.join().post(:insert(Item { priority: 1, value: 1 })) }

test "a request that a stopped caller left behind is never served" {
  (queue, other) = (Queue.new(), Queue.new())
  var caller = queue.join()
  post_and_leave(queue)

  // This caller gets the same locker, and its request is for the other queue.
  successor = other.join()
  successor.post(:insert(Item { priority: 2, value: 2 }))
  expect caller.remove() is none and Pool.answer(successor.slot) is none
}

test "a slot that's announced twice is served once" {
  queue = Queue.new()
  var caller = queue.join()
  post_and_leave(queue)
  successor = queue.join()
  successor.post(:insert(Item { priority: 2, value: 2 }))
  expect caller.remove() == Item { priority: 2, value: 2 } and caller.remove() is none
}

// Returns its posting, and the reply that was never delivered.
fn serve_caller_that_leaves(queue: Queue, request: Request) -> (Posting, Reply) {
  caller = queue.join()
  caller.post(request)
  posting = Pool.posting(caller.slot, queue.key) else panic("it has just been posted")
  (posting, queue.serve([posting])[0])
}

test "a request takes effect once, whoever comes and goes before it's brought again" {
  queue = Queue.new()
  (posting, _) = serve_caller_that_leaves(queue, :insert(Item { priority: 1, value: 10 }))
  successors = List.filled_by(each(0, 1, 2), _ => queue.join())
  for value in 0..3 { insert_as_new_caller(queue, value) }
  _ = queue.serve([posting])
  expect queue.size() == 4 and successors.all(caller => Pool.answer(caller.slot) is none)
}

test "a caller is served, however many requests were posted by those that have left" {
  queue = Queue.new(Options { max_solo_calls: 0 })
  var early = queue.join()
  _ = take_turns(queue, 20)
  late = List.filled_by(3, _ => queue.join())
  for caller in late { caller.post(:remove) }
  expect early.remove() is none and late.all(caller => Pool.answer(caller.slot) is not none)
}

test "a reply to a caller that has left doesn't reach the next one in its slot" {
  queue = Queue.new()
  (posting, late_reply) = serve_caller_that_leaves(queue, :remove)
  successor = queue.join()
  successor.post(:insert(Item { priority: 2, value: 2 }))
  deliver([late_reply])
  deliver(queue.serve([posting]))
  expect successor.slot == posting.slot and Pool.answer(successor.slot) is none
}

// Combiners that are stopped before they've delivered every reply.

test "a batch takes effect once, wherever its combiner is stopped" {
  sim.allow_panics(1)
  queue = Queue.new()
  for value in 1..=3 { insert_as_new_caller(queue, value) }
  (first, second) = (queue.join(), queue.join())
  first.post(:remove)
  second.post(:remove)
  deliveries = each(0, 1, 2)
  tasks.isolated(() => {
    doomed = queue.join()
    deliver(doomed.serve_undelivered()[..deliveries])
    panic("on purpose")
  }) catch tasks.StopReport(_) {}

  var caller = queue.join()
  last = caller.remove()
  expect sim.panic_count() == 1 and queue.stats().requests() == 6
  expect Pool.answer(first.slot) is some(:removed(one))
    and Pool.answer(second.slot) is some(:removed(other))
    and [one, other, last].filter_map(item => item?.value).sorted() == [1, 2, 3]
}

test "a request takes effect once, however many combiners in a row are stopped" (
  deliveries: [u8; 4],
) {
  queue = Queue.new()
  waiters = List.filled_by(2 * deliveries.size, _ => queue.join())
  for at, waiter in waiters {
    waiter.post(:insert(Item { priority: at, value: at }))
    if at % 2 == 1 { abandon_batch(queue, deliveries[at / 2] % 4) }
  }

  var caller = queue.join()
  for at in 0..waiters.size { expect caller.remove()?.value == at }
  expect caller.remove() is none and waiters.all(waiter => Pool.answer(waiter.slot) is not none)
}

test "a withdrawal takes effect once, and keeps its answer, if its combiner is stopped" {
  queue = Queue.new()
  var caller = queue.join()
  ticket = caller.insert(1, 10).ticket else panic("the queue is open")
  Pool.give_up_role(queue.desk, caller.slot)
  withdrawer = queue.join()
  withdrawer.post(:withdraw(ticket))
  for _ in 0..2 { abandon_batch(queue, 0) }
  insert_as_new_caller(queue, 2)
  expect Pool.answer(withdrawer.slot) == Answer.withdrawn(Item { priority: 1, value: 10 })
  expect queue.size() == 1 and queue.stats().requests() == 3
}

// Inserts that cross with a close.

test "an insert that was posted before a close is refused, and goes to no remover" {
  queue = Queue.new()
  inserter = queue.join()
  inserter.post(:insert(Item { priority: 1, value: 10 }))
  queue.close()
  var remover = queue.join()
  expect remover.remove() is none and Pool.answer(inserter.slot) == Answer.refused
  expect queue.stats() == Stats { batch_sizes: [0, 0, 1], turns: 1, longest_turn: 1 }
}

test "an insert that was served before a close is accepted, though its reply comes after" {
  queue = Queue.new()
  inserter = queue.join()
  inserter.post(:insert(Item { priority: 1, value: 10 }))
  abandon_batch(queue, 0)
  queue.close()
  var remover = queue.join()
  expect remover.remove()?.value == 10 and Pool.answer(inserter.slot) is some(:inserted(_))
}
