// Inserts that are held in a caller's tray.
import sim

with Pool = new_pool()

const small_trays = Options { max_held_inserts: 4 }
const held_item = Item { priority: 20, value: 2 }

// Returns a caller whose tray holds an item of priority 20, behind one of 10 that's in the heap.
fn holder(queue: Queue) -> (Caller, Handle) {
  var caller = queue.join()
  caller.insert(10, 1)
  handle = caller.insert(20, 2)
  expect caller.holding.permit?.floor == 10 and caller.holding.inserts_since_permit == 1
  (caller, handle)
}

test "a held insert is in the queue, though its caller never calls again" {
  queue = Queue.new(small_trays)

  // This caller has solo calls left, so it reaches the store without a batch.
  var other = queue.join()
  for _ in 0..2 { expect other.remove() is none }
  (_idle, handle) = holder(queue)
  match each(0..4) {
    0 => expect queue.size() == 2
    1 => expect queue.stats().requests() == 4
    2 => expect other.remove()?.value == 1 and other.remove() == held_item
    else => expect other.change_priority(handle, 5) and other.remove()?.value == 2
  }

  expect queue.stats().batches() == 2
}

test "a held insert can be changed to either side of the floor, whether or not it's recalled" {
  queue = Queue.new(small_trays)
  var (caller, handle) = holder(queue)
  if each(false, true) { expect queue.size() == 2 }
  priority = each(9, 11)
  expect caller.change_priority(handle, priority)
  expect caller.remove()?.priority == min(priority, 10)
  expect caller.remove()?.priority == max(priority, 10)
  expect not caller.change_priority(handle, 30) and caller.remove() is none
}

test "a held insert is withdrawn at its latest priority by anyone, alone or in a batch" {
  queue = Queue.new(small_trays)
  var other = queue.join()
  if each(false, true) {
    for _ in 0..2 { expect other.remove() is none }
  }

  var (caller, handle) = holder(queue)
  priorities = each([20, 20], [30, 11], [30, 20], [30, 9], [9, 20])
  for priority in priorities { expect caller.change_priority(handle, priority) }
  edit withdrawer = if each(false, true) { caller } else { other }
  expect withdrawer.withdraw(handle) == Item { priority: priorities[1], value: 2 }
  expect caller.withdraw(handle) is none and caller.remove()?.value == 1 and caller.remove() is none
}

test "withdrawing a caller's own held insert recalls no other tray" {
  queue = Queue.new(small_trays)
  var (caller, handle) = holder(queue)
  if each(false, true) { caller.forgo_solo_calls() }
  expect caller.withdraw(handle) == held_item and Pool.overdue_permits never called
}

test "each handle in a full tray changes its own item, whoever uses it" {
  queue = Queue.new()
  var owner = queue.join(), other = queue.join()
  handles = List.filled_by(1 + 32 + 1024, value => owner.insert(value, value))
  expect owner.holding.permit is not none and owner.holding.inserts_since_permit == 1024

  edit changer = if each(false, true) { owner } else { other }
  for value, handle in reverse handles { expect changer.change_priority(handle, 5000 - value) }
  for value in reverse 0..handles.size {
    expect other.remove() == Item { priority: 5000 - value, value }
  }

  expect other.remove() is none and queue.stats().requests() == 3 * handles.size + 1
}

test "closing keeps a held insert, and its caller can hold no more" {
  queue = Queue.new(small_trays)
  var (caller, handle) = holder(queue)
  queue.close()
  for _ in 0..10 { expect caller.insert(30, 3).is_refused() }
  expect caller.change_priority(handle, 5) and queue.size() == 2
  expect caller.remove()?.value == 2 and caller.remove()?.value == 1 and caller.remove() is none
}

// Trays whose collectors are stopped or late.

test "a held insert comes out once, wherever its caller is stopped in a recall" {
  sim.allow_panics(1)
  queue = Queue.new(small_trays)
  steps = each(0..4)
  tasks.isolated(() => {
    (doomed, _) = holder(queue)
    number = doomed.holding.permit?.cells.first_serial else return
    recall = Recall { store: queue.store, id: Pool.new_recall_id(queue.store) }
    if steps > 0 { _ = Pool.begin_recall(queue.store, recall.id) }
    if steps > 1 { _ = Pool.close_tray(doomed.slot, queue.key, number) }
    if steps > 2 { collect_tray(queue.store, queue.key, doomed.slot, number) }
    panic("on purpose")
  }) catch tasks.StopReport(_) {}

  var caller = queue.join()
  expect sim.panic_count() == 1 and caller.remove()?.value == 1
  expect caller.remove() == held_item and caller.remove() is none

  // The recall has ended, so there are permits again.
  _ = holder(queue)
}

test "a tray that was closed and never accepted isn't replaced" {
  queue = Queue.new(small_trays)
  var (caller, _) = holder(queue)
  number = caller.holding.permit?.cells.first_serial else panic("it has a permit")
  _ = Pool.close_tray(caller.slot, queue.key, number)
  for value in 3..=5 { caller.insert(10 * value, value) }
  for value in 1..=5 { expect caller.remove()?.value == value }
}

fn slot_of_caller_that_leaves(queue: Queue) -> Int { queue.join().slot }

test "a collector that's late leaves the tray of another queue's caller alone" {
  (queue, other) = (Queue.new(), Queue.new(small_trays))
  slot = slot_of_caller_that_leaves(queue)
  var (successor, _) = holder(other)
  collect_tray(queue.store, queue.key, slot, 1_000_000)
  expect successor.slot == slot and successor.remove()?.value == 1
  expect successor.remove() == held_item
}
