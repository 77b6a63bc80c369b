// Times a withdrawal against a priority change, in queues of several sizes.
//
// Each pass inserts an item, and then withdraws or changes one that was inserted earlier. A change
// moves its item to the front, where a removal takes it, so the queue keeps its size either way.
import cores
import flatqueue { Pool, Queue }
import random

const passes = 2_000_000
const longest_delay = 1 << 30

// Which of a thread's items a pass picks.
type Pick = latest | oldest | random

fn run_thread(
  queue: Queue,
  thread: Int,
  threads: Int,
  size: Size,
  pick: Pick,
  withdraws: Bool,
) -> Duration {
  var caller = queue.join(), rng = random.new(u64(thread))
  var handles = List.filled_by(size / threads, _ => caller.insert(rng.below(longest_delay), 0))
  start = Clock.monotonic()
  for pass in 0..passes / threads {
    var handle = caller.insert(rng.below(longest_delay), 0)
    match pick {
      :latest => {}
      :oldest => swap(edit handle, edit handles[pass % handles.size])
      :random => swap(edit handle, edit handles[rng.below(handles.size)])
    }

    if withdraws {
      _ = caller.withdraw(handle)
    } else {
      _ = caller.change_priority(handle, -1)
      _ = caller.remove()
    }
  }

  Clock.monotonic() - start
}

fn nanoseconds_per_pass(threads: Int, size: Size, pick: Pick, withdraws: Bool) -> Int {
  queue = Queue.new()
  times = cores.map(List.filled_by(threads, n => n), thread => {
    run_thread(queue, thread, threads, size, pick, withdraws)
  })

  (times.max() else 0s).micros() * 1000 / passes
}

fn main() {
  Console.print("Nanoseconds for an insert and a withdrawal (an insert, a change and a removal)")
  with Pool = flatqueue.new_pool() {
    for threads in [1, 4] {
      for size in [100, 10_000, 1_000_000, 10_000_000] {
        cells = Pick.all.map(pick => {
          withdrawing = nanoseconds_per_pass(threads, size, pick, withdraws: true)
          changing = nanoseconds_per_pass(threads, size, pick, withdraws: false)
          "{pick.name} {withdrawing} ({changing})"
        })

        Console.print(
          "{threads.with_noun("thread", "threads")}, {size.with_commas()} items: {cells.join(", ")}"
        )
      }
    }
  }
}
