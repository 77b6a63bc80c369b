// Times a parallel event simulation, written as any caller of the package would write it.
//
// Of every 16 calls, 7 insert an item that's due a random time after the thread's latest removal, 7
// remove one, and 2 change the priority of a recent insert. Each thread first makes its calls with
// no break, and then makes a quarter as many more with about a microsecond of work after each.
//
// The arguments are optional: the threads, the items, the busy calls and the calls with work.
import cores
import flatqueue { Pool, Queue }
import random

const recent_inserts = 16
const longest_delay = 1 << 30

data Load { threads: Int, items: Int, busy_calls: Int, calls_with_work: Int }

fn fill(queue: Queue, items: Int) {
  var caller = queue.join(), rng = random.new(1000)
  for value in 0..items { caller.insert(rng.below(longest_delay), value) }
}

fn run_thread(queue: Queue, thread: Int, load: Load) {
  var caller = queue.join(), rng = random.new(u64(thread))
  var recent = List.filled_by(recent_inserts, _ => caller.insert(rng.below(longest_delay), thread))
  var now = 0, inserts = 0, noise: u64 = 3
  busy_calls = load.busy_calls / load.threads
  for call in 0..busy_calls + load.calls_with_work / load.threads {
    bits = rng.below(16 * recent_inserts * longest_delay)
    (kind, pick) = (bits % 16, bits / 16 % recent_inserts)
    due = now + bits / (16 * recent_inserts)
    if kind < 7 {
      recent[inserts % recent_inserts] = caller.insert(due, thread)
      inserts += 1
    } else if kind < 14 {
      if caller.remove() is some(item) { now = item.priority }
    } else {
      _ = caller.change_priority(recent[pick], due)
    }

    if call >= busy_calls {
      for _ in 0..700 { noise = noise *% noise +% 1 }
    }
  }

  // Using the noise keeps the compiler from skipping the work.
  if noise == 0 { Log.line("the noise has died") }
}

data NotANumber { argument: Text }

fn argument(at: Int, otherwise: Int) -> Int {
  text = Env.args().get(at) else return otherwise
  text.to_int() else fail NotANumber { argument: text.utf8_lossy() }
}

fn main() {
  load = Load {
    threads: argument(0, 32),
    items: argument(1, 1_000_000),
    busy_calls: argument(2, 20_000_000),
    calls_with_work: argument(3, 5_000_000),
  }

  with Pool = flatqueue.new_pool() {
    queue = Queue.new()
    start = Clock.monotonic()
    fill(queue, load.items)
    cores.each(load.threads, thread => run_thread(queue, thread, load))
    Console.print("{Clock.monotonic() - start}, {queue.size()} items left: {queue.stats()}")
  }
}
