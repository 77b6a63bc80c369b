// What a queue allocates depends on its own items and callers, and not on the rest of its pool.
import flatqueue { Caller, Handle, Options, Pool, Queue }
import sim

fn use_new_queue() {
  queue = Queue.new()
  var caller = queue.join()
  caller.insert(1, 10)
}

test "the thousandth queue in a pool costs no more than the first"
    with Pool = flatqueue.new_pool(3000) {
  first = sim.bytes_allocated(use_new_queue)
  others = List.filled_by(999, _ => Queue.new())
  expect sim.bytes_allocated(use_new_queue) <= first and others.size == 999
}

fn post_as_new_caller(queue: Queue) {
  var caller = queue.join()
  _ = caller.remove()
}

test "a queue keeps nothing for callers that have left, though each had another slot"
    with Pool = flatqueue.new_pool() {
  (queue, other) = (Queue.new(), Queue.new())

  // The pool's own record of its places grows to its full size here.
  _ = List.filled_by(110, _ => other.join())
  post_as_new_caller(queue)
  first = sim.bytes_allocated(() => post_as_new_caller(queue))
  var crowd = List<Caller>()
  for _ in 0..100 {
    crowd.push(other.join())
    expect sim.bytes_allocated(() => post_as_new_caller(queue)) <= first
  }
}

const places = 300

// Before a `rejoin`, one caller joins another queue, and then this many more do.
type Step = insert(i8) | remove | change(i8) | size | rejoin(u8)

// The bytes include the test runner's record of port calls, which it stops keeping after some
// thousands. Both runs have to end before that, to be charged alike.
type Steps = List<Step> where it.size <= 50

// Returns the bytes that a queue allocates for these steps. If the pool is crowded, its callers
// keep getting places that the earlier ones didn't have.
fn bytes_for(steps: [Step], options: Options, is_crowded: Bool) -> Int {
  with Pool = flatqueue.new_pool(places) {
    (queue, other) = (Queue.new(options), Queue.new())
    var caller = queue.join(), crowd = List<Caller>(), latest: Handle? = none, bytes = 0
    for step in steps {
      if step is :rejoin(count) {
        for _ in 0..=count {
          if is_crowded and crowd.size < places - 6 { crowd.push(other.join()) }
        }

        caller = queue.join()
      }

      bytes += sim.bytes_allocated(() => match step {
        :insert(priority) => latest = caller.insert(priority, 0)
        :remove | :rejoin(_) => _ = caller.remove()
        :change(priority) => if latest is some(handle) {
          _ = caller.change_priority(handle, priority)
        }
        :size => _ = queue.size()
      })
    }

    bytes
  }
}

test "a queue allocates the same, whatever else is in its pool" (
  steps: Steps,
  max_solo_calls: u8,
  max_held_inserts: u8,
) {
  options = Options { max_solo_calls, max_held_inserts }
  expect bytes_for(steps, options, is_crowded: true) == bytes_for(steps, options, is_crowded: false)
}
