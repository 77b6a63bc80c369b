// What a queue allocates depends on its own items and callers, and not on the rest of its pool.
import flatqueue { Pool, Queue }
import sim

fn use_new_queue() {
  queue = Queue.new()
  var caller = queue.join()
  caller.insert(1, 10)
}

test "the thousandth queue in a pool costs no more than the first"
    with Pool = flatqueue.new_pool(3000) {
  first = sim.bytes_allocated(use_new_queue)
  others = List.filled_by(999, _ => Queue.new())
  expect sim.bytes_allocated(use_new_queue) <= first and others.size == 999
}
