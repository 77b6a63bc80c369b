// Has ten thousand real tasks share a queue, as in a server with a task for each connection.
import cores
import flatqueue { Pool, Queue }
import random
import tasks

const threads = 4
const tasks_per_thread = 2500

data Broken { rule: Text }

fn check(holds: Bool, rule: Str) {
  if not holds { fail Broken { rule } }
}

locked port Tally = Count { add, take_total }

type Count { total: Int = 0 }

fn Count.add(edit self, more: Int) { @total += more }

fn Count.take_total(edit self) -> Int { replace(edit @total, 0) }

// Tallies the calls that were slow.
fn call_now_and_then(queue: Queue, seed: Int) {
  var caller = queue.join(), rng = random.new(u64(seed))
  for call in 0..100 {
    _ = tasks.sleep(1ms * (1 + rng.below(60)))
    start = Clock.monotonic()
    if call % 2 == 0 {
      caller.insert(rng.below(1000), call)
    } else {
      check(caller.remove() is not none, "every removal gets an item")
    }

    if Clock.monotonic() - start > 100ms { Tally.add(1) }
  }
}

fn calls_stay_quick() {
  queue = Queue.new()
  cores.each(threads, thread => tasks.each_index(tasks_per_thread, task => {
    call_now_and_then(queue, thread * tasks_per_thread + task)
  }))

  slow_calls = Tally.take_total()
  Console.print("{slow_calls} calls took over 100 ms: {queue.stats()}")
  check(slow_calls <= 100, "a call's wait doesn't grow with the tasks")
  check(queue.size() == 0, "each item comes out")
  check(queue.stats().requests() == 1_000_000, "each call is one request")
}

fn main() {
  with Pool = flatqueue.new_pool(threads * tasks_per_thread + 3), Tally = Count {} {
    calls_stay_quick()
  }
}
