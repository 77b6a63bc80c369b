// How queues and callers share the places of a pool.
import flatqueue { Handle, Item, Pool, PoolFull, Queue }
import /test/support { insert_as_new_caller }

with Pool = flatqueue.new_pool()

test "the default pool holds one queue and 510 callers" {
  queue = Queue.new()
  var callers = List.filled_by(510, _ => queue.join())
  expect queue.join() fails PoolFull {}
  callers.truncate(509)
  expect Queue.new() fails PoolFull {}
  expect queue.join() succeeds
}

test "a pool of under two places holds no queue" {
  with Pool = flatqueue.new_pool(each(0, 1)) { expect Queue.new() fails PoolFull {} }
}

test "a pool of two places holds a queue that nobody can join" with Pool = flatqueue.new_pool(2) {
  queue = Queue.new()
  expect queue.join() fails PoolFull {}
  queue.close()
  expect queue.size() == 0
  expect queue.join() fails PoolFull {}
}

test "a caller is refused only while every place is taken" with Pool = flatqueue.new_pool(4) {
  queue = Queue.new()
  var first = queue.join()
  for value in 0..5 { insert_as_new_caller(queue, value) }
  var second = queue.join()
  expect queue.join() fails PoolFull {}
  expect first.remove() is not none and second.remove() is not none and queue.size() == 3
}

test "a queue that doesn't fit takes no place" with Pool = flatqueue.new_pool(3) {
  queue = Queue.new()
  expect Queue.new() fails PoolFull {}
  expect queue.join() succeeds
}

fn size_of_new_queue_after_insert() -> Size {
  queue = Queue.new()
  insert_as_new_caller(queue, 1)
  queue.size()
}

test "dropping a queue frees its places and its items" with Pool = flatqueue.new_pool(3) {
  for _ in 0..3 { expect size_of_new_queue_after_insert() == 1 }
}

fn handle_from_dropped_queue() -> Handle {
  queue = Queue.new()
  var caller = queue.join()
  caller.insert(1, 10)
}

test "a dropped queue's handle does nothing to the next queue in its places"
    with Pool = flatqueue.new_pool(3) {
  stale = handle_from_dropped_queue()
  queue = Queue.new()
  var caller = queue.join()
  caller.insert(1, 10)
  expect not caller.change_priority(stale, 0) and caller.withdraw(stale) is none
  expect not stale.is_refused() and queue.stats().requests() == 1
  expect caller.remove() == Item { priority: 1, value: 10 }
}

expect "{PoolFull {}}" == "the pool is full, so give new_pool more places"
