// Lockers that change hands, and queues that are used in the wrong pool.
import sim
import /test/support { insert_as_new_caller }

with Pool = new_pool()

fn lease_of_caller_that_leaves(queue: Queue) -> Key { queue.join().lease.id }

test "a cleanup that's repeated leaves the slot's next caller alone" with Pool = new_pool(3) {
  queue = Queue.new()
  ended = lease_of_caller_that_leaves(queue)
  var successor = queue.join()
  return_locker(ended)
  expect queue.join() fails PoolFull {}
  successor.insert(1, 10)
  expect successor.remove() == Item { priority: 1, value: 10 }
}

test "a queue can't reach into another pool" {
  sim.allow_panics(1)
  queue = Queue.new()
  with Pool = new_pool() {
    other = Queue.new()
    expect tasks.isolated(() => insert_as_new_caller(queue, 1)) fails tasks.StopReport { .. }
    expect other.desk == queue.desk and other.size() == 0
  }
}

test "a combiner's solo calls can't reach into another pool" {
  queue = Queue.new()
  var caller = queue.join()
  caller.insert(1, 1)
  with Pool = new_pool() {
    other = Queue.new()
    insert_as_new_caller(other, 2)
    expect Pool.allow_solo_calls(caller.desk, caller.key, caller.slot, true) is none
    expect Pool.serve_solo(caller.store, caller.key, :remove) is none
    expect other.store == caller.store and other.size() == 1
  }
}

test "closing can't reach into another pool" {
  sim.allow_panics(1)
  queue = Queue.new()
  with Pool = new_pool() {
    other = Queue.new()
    expect tasks.isolated(() => queue.close()) fails tasks.StopReport { .. }
    insert_as_new_caller(other, 1)
    expect other.store == queue.store and other.size() == 1
  }
}
