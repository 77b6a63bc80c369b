# Reviews
Both of the bugs below have since been fixed, and the owner has settled the questions. README.md and NOTES.md say what holds today.

## 2027-01-07, of a948cfd
One bug was found. No call gave a wrong answer.

### Bug: a stopped caller can freeze the whole queue, and withdrawals made in cleanups are lost
**Input.** A request inserts a timeout, and a cleanup withdraws it however the request ends. Four threads each run one such request, until a limit on CPU time stops it.

```stet
import cores
import flatqueue { Handle, Options, Pool, Queue }
import tasks

port Timeouts {
  cancel(handle: Handle) within forever -> done
}

type Timers { queue: read Queue }

Timers is Timeouts {
  fn cancel(self, handle: Handle) -> Timeouts.cancel {
    var caller = @queue.join() catch _ { panic("the pool has room") }
    _ = caller.withdraw(handle)
    :done
  }
}

unique type Timeout { handle: Handle } cleanup Timeouts.cancel(handle)

fn request(queue: Queue) {
  var caller = queue.join()
  _timeout = Timeout { handle: caller.insert(1000, 0) }
  loop { _ = caller.withdraw(caller.insert(1, 1)) }
}

fn main() {
  with Pool = flatqueue.new_pool() {
    for _ in 0..10 {
      queue = Queue.new(Options { max_solo_calls: 0, max_polls: 1024 })
      start = Clock.monotonic()
      with Timeouts = Timers { queue } {
        cores.each(4, _ => {
          tasks.isolated(tasks.Limits { cpu: :total(50ms) }, f: () => request(queue)) catch _ {}
        })
      }

      var caller = queue.join(), left = 0
      while caller.remove() is some(item) { left += Int(item.value == 0) }
      Console.print("{Clock.monotonic() - start}, {left} timeouts left")
    }
  }
}
```

**Right answer.** Each round takes about 50 ms, and leaves 0 timeouts. NOTES.md says that when a call's task is stopped, "no other call is affected", and its rule 6 says that a posted request gets its answer.

**What it did.** Built with `stet build` and run on 4 cores, 5 rounds of the 10 took 6.7 to 9.3 s, and left 3 or 4 timeouts in the queue. Those withdrawals never returned. Stet stopped them in the end, and logged "cleanup failed". With `Options {}`, 6 rounds of 300 took 5.5 to 10.2 s, and left 1 or 2.
- Threads that are never stopped are frozen too. When only one thread ran such requests, the plain inserts and removals of the other three stood still for 4.8 s, even with the default options. With a CPU limit of 500 ms, it was 10.3 s.
- The cleanup needn't use the queue. One that only sleeps for 2 s held up all of the other threads for 2 s.
- All of 100 rounds were right when the loop used a second caller, which joined after `_timeout` was made.

### For the owner to decide
README.md or NOTES.md allows each of these, but they could hurt a user.
1. **Is it all right that many late threads are 60 to 110 times slower?** Callers that are over 5 s past a deadline poll instead of napping. 256 such threads took 37 s to drain 5 million items, or 54 s from within `tasks.isolated`, and kept logging "cleanup failed". On time, they took 0.5 s. With 64 threads it was 3.1 s, and with 32 it was 1 s.
2. **Should a deadline end a worker that has work?** `remove_or_wait` gives an item even when it's canceled, so the README's worker loop ends only once the queue is empty. A worker whose jobs each add another did 10 million of them under a deadline of 10 ms, until the trial ended it at 2 s.
3. **May a job go with a stopped worker?** An item that's taken for a stopped removal counts as handed out, and nobody is told which it was. In test/stops.stet, 800 stops lost 266 items, or 96 with its other options. That includes stops just after a call. Only NOTES.md mentions this.
4. **Is "about as long as a priority change, however large the queue is" meant of each withdrawal?** It holds on average. The slowest took 2 ms with 100,000 items, 14 ms with a million and 157 ms with ten million, all under the lock that other callers need.

### What was tried, and was right
- 460 million calls of every kind against a plain model, by up to four callers that took turns. They had ties, both ends of `Int`, rising and falling priorities, old handles, closing, and options from the least to the largest. Every answer, size and count of requests agreed.
- 1,400 rounds of up to 32 real threads that changed and withdrew each other's items, while they waited, rejoined and closed. Each accepted item came out once.
- 250,000 round trips between two waiters, with no wake missed. Limits that were negative, huge or under a millisecond, with no early timeout.
- Up to 40,000 tasks on one queue, a join for each call, and 256 busy threads, whose slowest sampled call took 54 ms.
- `size()` under a small memory limit with many inserts held, and the README's three examples in a fresh importer.

## 2027-01-07, of 74f295c
A second look at the same code, so the bug above is still open. This one looked mostly at several tasks on each core, and found one more bug. No call gave a wrong answer.

### Bug: a job is stuck with a worker whose core is busy, so the most urgent jobs can run last
**Input.** The README's worker loop with the default options, and two workers on each of 4 cores. One of 100,000 jobs computes for 2 s, and the rest take no time.

```stet
import acme/flatqueue { Pool, Queue }
import cores
import tasks

// A job's value is how many milliseconds it computes for.
fn work(queue: Queue, start: MonotonicTime) {
  var caller = queue.join()
  while caller.remove_or_wait() is :item(job) {
    began = Clock.monotonic()
    if began - start > 1s { Console.print("job {job.priority} began after {began - start}") }
    while (Clock.monotonic() - began).ms() < job.value {}
  }
}

fn main() {
  with Pool = flatqueue.new_pool() {
    queue = Queue.new()
    var caller = queue.join()
    for n in 0..100_000 { caller.insert(n, if n == 50_000 { 2000 } else { 0 }) }
    start = Clock.monotonic()
    _ = tasks.within(3s, () => cores.each(4, _ => tasks.each_index(2, _ => work(queue, start))))
  }
}
```

**Right answer.** It prints nothing, since six workers on three free cores are waiting for nearly all of the 2 s. README.md says of a waiter: "If that one's core is busy with another task, another waiter takes the item within 50 ms."

**What it did.** All of 20 runs printed a line such as `job 28023 began after 2.011652s`. That job outranked the slow one, and began after every other job. With eight workers on each core, 7 jobs were that late in each round. With one on each core, none was.
- **No job has to be long.** The same eight workers drained a closed queue that had 100,000 instant jobs at priority 0, and 1,000 jobs of 10 ms at priority 1. In each of 10 rounds, 2 to 4 of the urgent jobs began 2.5 s late, after 999 or all 1,000 of the others.
- **It can be an item that's inserted long after the core became busy.** This was with `Options { max_polls: 0 }`, and happened in all of 6 runs. Worker A has a core to itself, and calls `remove_or_wait(1500ms)` at the start. A third core makes two callers, and one of them calls `remove()` at 100 ms. Worker B calls `remove_or_wait(10ms)` at 200 ms, and another task then keeps B's core until 2 s. The third core's other caller inserts an item at 500 ms. A should get it, but A timed out at 1.5 s, and B returned it at 2 s.

Each answer still fits a one-at-a-time order, so a test of that order alone won't show this.

### For the owner to decide
1. **May a slow trickle of items keep every waiter busy?** README.md says that an idle waiter uses no CPU, and that after the first item they wake one at a time. But NOTES.md's doze lets them all be woken again every 50 ms. A steady 50 items a second took 2% of a core with 3 waiters, 45% with 255 threads, 70% with 10,000 tasks and 2.7 cores with 40,000. A producer that shared 4 cores with those 40,000 took 21 s to insert 2,000 items 1 ms apart, where 2.3 s would do.
2. **May a plain insert or removal take seconds when there are many tasks?** README.md gives a nap's length for each thread, but each task counts too. Tasks on 4 cores slept between calls, and made 200,000 to 400,000 a second between them. The median call took under a microsecond. With 10,000 tasks the slowest took 0.3 s. With 40,000, one call in a hundred took over 1.2 s, and the slowest took 2.4 s.

### What was tried, and was right
- 37 million calls on real threads with up to three tasks each, under 230 draws of options, sizes and ties. 30 of those ran on a single CPU. No removal passed over an item that was surely there, each `size()` was possible, and a change or withdrawal missed only an item that could have left.
- Searches of a known size that close their own queue, with 1 to 40,000 workers, and on the threads of `cores.with_threads`. Each did all of its work and ended.
- Memory through 4.8 million waits that each joined anew, 7.2 million canceled waits and 12,000 stopped callers. It stayed level. 10,000 waiters on a quiet queue used 10 ms of CPU in 4 s.
- Twelve shapes of priority, such as all equal, falling, powers of two and both ends of `Int`, under eight mixes of calls. With 2 million items, the mean call took at most 2.4 times as long as with 20,000.
- Programs that never withdraw, on one thread, against 802c82c from before the ticket. Dijkstra's search of a million nodes gave the same total distance in the same time. Event simulations were 6 to 8% slower in the median of 21 noisy runs.
- `stet release` of a fresh importer, with only the grant that README.md names.
