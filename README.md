# flatqueue
A priority queue that many threads share by flat combining. Each thread posts requests in its own slot. One of them, the combiner, answers the whole batch: it matches inserts with removals, and sifts or rebuilds the heap.

Add it with `stet add PATH acme/flatqueue`, where `acme` is any scope you like. A waiting caller naps, so put `  may use tasks` below the package's line in your package.stet.

```stet
import acme/flatqueue { Pool, Queue }
import cores

fn main() {
  with Pool = flatqueue.new_pool() {
    queue = Queue.new()
    cores.each(8, thread => {
      var caller = queue.join()
      handle = caller.insert(priority: 10 + thread, value: thread)
      if thread == 5 { _ = caller.change_priority(handle, 0) }
    })

    var caller = queue.join()
    while caller.remove() is some(item) { Console.print("{item.value}") }  // 5, and then the rest
  }
}
```

- Run all the threads under one `with Pool`. A queue takes two of its 512 places and a caller takes one, and `new_pool(places)` makes more.
- Each thread or task calls `join()` once, and keeps its caller.
- Priorities and values are `Int`s. The smallest priority leaves first, and ties leave in no set order. `remove()` returns none if the queue is empty.
- `queue.stats()` gives the batch sizes, matches, rebuilds and turns. demo/main.stet prints them.

## Speed
Millions of calls a second from bench/main.stet, for the queue and, in brackets, the same heap behind a plain lock. They're from 4 cores, and more haven't been measured.

| Workload | Items | 1 thread | 4 | 32 | 256 |
|---|---|---|---|---|---|
| Event simulation | 10,000 | 9.8 (13.0) | 6.6 (3.5) | 5.6 (3.3) | 3.3 (3.0) |
| | 1,000,000 | 3.1 (3.5) | 2.2 (1.9) | 2.1 (1.9) | 1.6 (1.7) |
| Uniform priorities | 10,000 | 9.1 (11.7) | 6.4 (5.7) | 5.8 (5.4) | 3.3 (4.5) |
| | 1,000,000 | 4.1 (5.1) | 3.4 (2.8) | 3.0 (2.7) | 2.1 (2.1) |
| 1 µs between calls | 10,000 | 1.1 (1.1) | 0.9 (1.1) | 0.8 (1.1) | 0.6 (1.0) |

So it pays when threads call without a break, and a lock is better when they don't. The gain comes from keeping the heap in one core's cache: between batches the combiner serves up to 256 of its own calls alone, while the others nap. In the busy workloads 1% of calls or fewer are in a batch, and the mean batch is 2 to 3. A call that naps takes about 0.1 ms for each thread that's napping.

`Queue.new(Options { max_solo_calls: 0, max_polls: 1024 })` is the textbook algorithm. Most contended calls are then in a batch, but on 4 cores it makes about 0.5 million a second.

## What's checked
**Proved:** a call serves at most one batch. When the desk, which gives out the combiner's role, is asked for a batch, it refuses if one is under way, and otherwise includes every slot that's waiting. If the combiner has served `max_batches` and another caller is waiting, it hands the role over instead.

**Only tested:** that callers do as the desk says, that answers agree with a one-at-a-time order, that no item is lost or repeated, matching, handles, the limit on solo calls, that waiters get answers, callers that are stopped partway, and the statistics. The tests use plain models, simulated races and real threads, with up to ten million items.

**Checked at run time:** some indexes and counters, and that a queue is used in its own pool.
