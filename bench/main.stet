// Times the queue against the same heap behind a plain lock, for several numbers of threads.
//
// Each thread inserts and removes at random, in equal measure. One call in eight changes the
// priority of that thread's latest insert instead. Name workloads as arguments to run only those.
import cores
import flatqueue { Pool, Queue, Stats }
import random
import ../core/heap { IndexedHeap, Item }

const runs = 5
const thread_counts = [1, 4, 32, 256]

// With `hold`, an insert comes a random time after the thread's latest removal, as in an event
// simulation, so the heap stays hard to sift. With `uniform`, good items leave and bad ones pile
// up, so most inserts soon outrank the whole heap. `light` is `hold` with little contention, since
// a thread spends about a microsecond between its calls.
table Workload | calls_per_run: Int {
  hold         | 1_000_000
  uniform      | 1_000_000
  light        | 200_000
}

locked port Locked = LockedHeap { insert, remove, change }

type LockedHeap { items: IndexedHeap }
  claim @items.is_sound()

fn LockedHeap.insert(edit self, item: Item) -> heap.Ticket { @items.push(item) }

fn LockedHeap.remove(edit self) -> Item? {
  top = try @items.top()
  @items.drop_top()
  top
}

fn LockedHeap.change(edit self, ticket: heap.Ticket, priority: Int) -> Bool {
  @items.change(ticket, priority)
}

type Step = insert(Int) | remove | change(Int)

// Makes one thread's share of the calls. `perform` returns the item, if it removed one.
inline fn run_thread(thread: Int, threads: Int, workload: Workload, perform: fn(Step) -> Item?) {
  var rng = random.new(u64(thread)), now = 0, noise: u64 = 3
  for _ in 0..workload.calls_per_run / threads {
    bits = rng.below(1 << 34)
    priority = now + (bits >> 4)
    kind = bits % 16
    step: Step = if kind < 7 {
      :insert(priority)
    } else if kind < 14 {
      :remove
    } else {
      :change(priority)
    }

    if perform(step) is some(item) and workload is not :uniform { now = item.priority }
    if workload is :light {
      for _ in 0..600 { noise = noise *% noise +% 1 }
    }
  }

  // Using the noise keeps the compiler from skipping the work.
  if noise == 0 { Log.line("the noise has died") }
}

fn first_priorities(size: Size) -> List<Int> {
  var rng = random.new(1000)
  List.filled_by(size, _ => rng.below(1 << 30))
}

// Returns millions of calls a second, in the median run.
fn rate_of<E>(workload: Workload, run: fn() fails E) -> Text fails E {
  var times = List<Duration>()
  for _ in 0..runs {
    start = Clock.monotonic()
    run()
    times.push(Clock.monotonic() - start)
  }

  (F64(workload.calls_per_run) / times.sorted()[runs / 2].float_seconds() / 1e6).to_fixed(1)
}

fn time_lock(threads: Int, workload: Workload, size: Size) -> Text {
  var items = IndexedHeap.new()
  for priority in first_priorities(size) { _ = items.push(Item { priority, value: 0 }) }
  with Locked = LockedHeap { items } {
    rate_of(workload, () => cores.each(threads, thread => {
      var latest = Locked.insert(Item { priority: 0, value: 0 })
      run_thread(thread, threads, workload, step => {
        match step {
          :insert(priority) => latest = Locked.insert(Item { priority, value: thread })
          :remove => return Locked.remove()
          :change(priority) => _ = Locked.change(latest, priority)
        }

        none
      })
    }))
  }
}

fn fill(queue: Queue, size: Size) {
  var caller = queue.join()
  for priority in first_priorities(size) { caller.insert(priority, 0) }
}

// Returns the rate, and a description of the batches.
fn time_queue(threads: Int, workload: Workload, size: Size) -> (Text, Text) {
  queue = Queue.new()
  fill(queue, size)
  rate = rate_of(workload, () => cores.each(threads, thread => {
    var caller = queue.join()
    var latest = caller.insert(0, 0)
    run_thread(thread, threads, workload, step => {
      match step {
        :insert(priority) => latest = caller.insert(priority, thread)
        :remove => return caller.remove()
        :change(priority) => _ = caller.change_priority(latest, priority)
      }

      none
    })
  }))

  (rate, describe_batches(queue.stats(), size))
}

// The first `size` calls filled the queue.
fn describe_batches(stats: Stats, size: Size) -> Text {
  share = 100.0 * F64(stats.batched_requests()) / F64(stats.requests() - size)
  "{share.to_fixed(1)}% of calls, mean {stats.mean_batch().to_fixed(1)}, "
    + "largest {stats.largest_batch()}"
}

fn workload_named(name: Str) -> Workload { Workload.from_name(name) else fail UnknownWorkload {} }

data UnknownWorkload {}

UnknownWorkload is Shown {
  fn text(self) -> Text { "the workloads are hold, uniform and light" }
}

fn main() {
  named = Env.args().map(arg => workload_named(arg.utf8_lossy()))
  Console.print("Millions of calls a second, on {cores.count()} cores")
  with Pool = flatqueue.new_pool() {
    for workload in Workload.all {
      if not named.is_empty() and not named.has(workload) { continue }
      for size in [10_000, 1_000_000] {
        Console.print("\n{workload.name}, {size.with_commas()} items")
        Console.print("threads   lock  queue  batches")
        for threads in thread_counts {
          lock = time_lock(threads, workload, size)
          (rate, batches) = time_queue(threads, workload, size)
          Console.print(
            "{"{threads}".pad_start(7)}{lock.pad_start(7)}{rate.pad_start(7)}  {batches}"
          )
        }
      }
    }
  }
}
