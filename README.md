# flatqueue
A priority queue that many threads share by flat combining. Each thread posts requests in its own slot. One of them, the combiner, answers the whole batch: it matches inserts with removals, and sifts or rebuilds the heap.

Add it with `stet add PATH acme/flatqueue`, where `acme` is any scope you like. A waiting caller naps, so put `  may use tasks` below the package's line in your package.stet.

```stet
import acme/flatqueue { Pool, Queue }
import cores

fn main() {
  with Pool = flatqueue.new_pool() {
    queue = Queue.new()
    cores.each(8, thread => {
      var caller = queue.join()
      handle = caller.insert(priority: 10 + thread, value: thread)
      if thread == 5 { _ = caller.change_priority(handle, 0) }
    })

    var caller = queue.join()
    while caller.remove() is some(item) { Console.print("{item.value}") }  // 5, and then the rest
  }
}
```

- Run all the threads under one `with Pool`. A queue takes two of its 512 places and a caller takes one, and `new_pool(places)` makes more.
- Each thread or task calls `join()` once, and keeps its caller.
- Priorities and values are `Int`s. The smallest priority leaves first, and ties leave in no set order. `remove()` returns none if the queue is empty.
- `queue.stats()` gives the batch sizes, matches, rebuilds and turns. demo/main.stet prints them.

## How it's fast
- **The combiner keeps the heap in one core's cache.** Between batches it serves up to 256 of its own calls alone, while the others nap. So 1% of calls or fewer are in a batch, and the mean batch is 2 to 3. A call that naps takes about 0.1 ms for each thread that's napping. If calls are far apart and nobody is waiting, callers serve themselves.
- **Most inserts stay in the caller's own slot,** up to `max_held_inserts` (1,024), and go to the heap in bulk. They're in the queue at once, since any call whose answer could depend on them collects them first. That takes 16 KB for each busy caller.
- **Most of a large queue isn't sifted.** Items wait in radix buckets, at 24 bytes each, and are sorted as they come due. Now and then one call moves many of them, which can take milliseconds with a million items.

## Speed
These are from 4 cores of a noisy machine, and more haven't been measured.

bench/simulation.stet has 32 threads share a million items, for 20 million calls with no break and 5 million with about a microsecond of work after each. It takes about 3.5 s and 34 MB, and over a second of that is the threads' own work.

bench/main.stet gives millions of calls a second, for the queue and, in brackets, the same heap behind a plain lock.

| Workload | Items | 1 thread | 4 | 32 | 256 |
|---|---|---|---|---|---|
| Event simulation | 10,000 | 13.1 (15.2) | 8.4 (5.3) | 7.6 (5.2) | 4.2 (4.8) |
| | 1,000,000 | 17.0 (11.4) | 10.4 (4.4) | 9.1 (4.6) | 4.6 (4.3) |
| Uniform priorities | 10,000 | 11.0 (13.8) | 7.4 (6.9) | 9.7 (6.5) | 5.7 (8.4) |
| | 1,000,000 | 11.4 (17.7) | 6.9 (6.2) | 6.1 (5.7) | 3.7 (5.6) |
| 1 µs between calls | 10,000 | 1.3 (1.3) | 2.2 (1.6) | 2.1 (1.5) | 1.6 (1.5) |
| | 1,000,000 | 1.3 (1.3) | 3.2 (1.6) | 3.0 (1.6) | 2.5 (1.6) |

Changing an item that has left its caller's slot costs two or three times what other calls do, and that item then takes about three times the memory.

`Queue.new(Options { max_solo_calls: 0, max_polls: 1024 })` is the textbook algorithm. Most contended calls are then in a batch, but on 4 cores it makes under a million a second.

## What's checked
**Proved:** a call serves at most one batch. When the desk, which gives out the combiner's role, is asked for a batch, it refuses if one is under way, and otherwise includes every slot that's waiting. If the combiner has served `max_batches` and another caller is waiting, it hands the role over instead.

**Only tested:** that callers do as the desk says, that answers agree with a one-at-a-time order, that no item is lost or repeated, matching, handles, held inserts, the heap and its buckets, the limit on solo calls, that waiters get answers, callers that are stopped partway, and the statistics. The tests use plain models, simulated races and real threads, with up to ten million items.

**Checked at run time:** some indexes and counters, and that a queue is used in its own pool.
