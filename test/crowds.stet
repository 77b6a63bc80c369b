// Has ten thousand real tasks share a queue, as in a server with a task for each connection.
import cores
import flatqueue { Pool, Queue }
import random
import tasks
import ./support { Results, Values, check, cpu_time }

const threads = 4
const tasks_per_thread = 2500

// Adds each call that was slow to the results.
fn call_now_and_then(queue: Queue, seed: Int) {
  var caller = queue.join(), rng = random.new(u64(seed))
  for call in 0..100 {
    _ = tasks.sleep(1ms * (1 + rng.below(60)))
    start = Clock.monotonic()
    if call % 2 == 0 {
      caller.insert(rng.below(1000), call)
    } else {
      check(caller.remove() is not none, "every removal gets an item")
    }

    if Clock.monotonic() - start > 100ms { Results.add([call]) }
  }
}

fn calls_stay_quick() {
  queue = Queue.new()
  cores.each(threads, thread => tasks.each_index(tasks_per_thread, task => {
    call_now_and_then(queue, thread * tasks_per_thread + task)
  }))

  slow_calls = Results.take_sorted().size
  Console.print("{slow_calls} calls took over 100 ms: {queue.stats()}")
  check(slow_calls <= 100, "a call's wait doesn't grow with the tasks")
  check(queue.size() == 0, "each item comes out")
  check(queue.stats().requests() == 1_000_000, "each call is one request")
}

fn work(queue: Queue) {
  var caller = queue.join()
  loop {
    removal = caller.remove_or_wait()
    :item(item) = removal else return check(removal == :finished, "every task is told to end")
    Results.add([item.value])
  }
}

fn a_trickle_leaves_waiters_idle() {
  before = cpu_time()
  queue = Queue.new()
  cores.each(threads + 1, thread => {
    if thread < threads { return tasks.each_index(tasks_per_thread, _ => work(queue)) }
    var caller = queue.join()
    for value in 0..250 {
      _ = tasks.sleep(20ms)
      caller.insert_or_fail(0, value)
    }

    queue.close()
  })

  check(Results.take_sorted() == List.filled_by(250, value => value), "each item comes out once")
  if (before, cpu_time()) is (some(start), some(end)) {
    Console.print("a trickle took {end - start} of CPU time")
    check(end - start < 1s, "idle waiters cost next to nothing")
  }
}

fn main() {
  with Pool = flatqueue.new_pool(threads * tasks_per_thread + 3), Results = Values {} {
    a_trickle_leaves_waiters_idle()
    calls_stay_quick()
  }
}
