# flatqueue
A priority queue that many threads share by flat combining. Each thread posts requests in its own slot. One of them answers the whole batch, matches inserts with removals, and sifts or rebuilds the heap.

Add it with `stet add PATH SCOPE/flatqueue`. It needs the grant `may use tasks`, since a waiting caller naps. demo/main.stet is a whole program to start from.

- Run your threads under one `with Pool = flatqueue.new_pool()`, and make a `Queue.new()` there.
- Each thread calls `queue.join()` once. Its caller has `insert(priority, value)`, which returns a handle, `remove()` and `change_priority(handle, priority)`.
- Priorities and values are `Int`s. The smallest priority leaves first, and ties leave in no set order.
- `queue.stats()` gives the batch sizes. `Options` in flatqueue.stet trades fairness for speed.

## Speed
Millions of calls a second from bench/main.stet, with 10,000 items on 4 cores, beside the same heap behind a plain lock. More cores haven't been measured.

| Threads | Lock | Queue |
|---|---|---|
| 1 | 15.5 | 8.6 |
| 4 | 4.2 | 6.2 |
| 32 | 4.2 | 4.7 |
| 256 | 3.9 | 2.0 |

That's the queue's best workload. In most of the benchmark's other cases the lock is faster.

## What's checked
**Proved:** a call serves at most one batch. The desk, which gives out the combiner's role, allows one batch at a time, and hands the role over after `max_batches` of them if another caller is waiting.

**Only tested:** that answers agree with a one-at-a-time order, that no item is lost or repeated, matching, handles, the limit on solo calls, that waiters get answers, and the statistics. The tests use plain models, simulated races and real threads.

**Checked at run time:** some indexes and counters, and that a queue is used in its own pool.
