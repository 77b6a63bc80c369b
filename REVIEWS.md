# Reviews

## 2027-01-07, of a948cfd
One bug was found. No call gave a wrong answer.

### Bug: a stopped caller can freeze the whole queue, and withdrawals made in cleanups are lost
**Input.** A request inserts a timeout, and a cleanup withdraws it however the request ends. Four threads each run one such request, until a limit on CPU time stops it.

```stet
import cores
import flatqueue { Handle, Options, Pool, Queue }
import tasks

port Timeouts {
  cancel(handle: Handle) within forever -> done
}

type Timers { queue: read Queue }

Timers is Timeouts {
  fn cancel(self, handle: Handle) -> Timeouts.cancel {
    var caller = @queue.join() catch _ { panic("the pool has room") }
    _ = caller.withdraw(handle)
    :done
  }
}

unique type Timeout { handle: Handle } cleanup Timeouts.cancel(handle)

fn request(queue: Queue) {
  var caller = queue.join()
  _timeout = Timeout { handle: caller.insert(1000, 0) }
  loop { _ = caller.withdraw(caller.insert(1, 1)) }
}

fn main() {
  with Pool = flatqueue.new_pool() {
    for _ in 0..10 {
      queue = Queue.new(Options { max_solo_calls: 0, max_polls: 1024 })
      start = Clock.monotonic()
      with Timeouts = Timers { queue } {
        cores.each(4, _ => {
          tasks.isolated(tasks.Limits { cpu: :total(50ms) }, f: () => request(queue)) catch _ {}
        })
      }

      var caller = queue.join(), left = 0
      while caller.remove() is some(item) { left += Int(item.value == 0) }
      Console.print("{Clock.monotonic() - start}, {left} timeouts left")
    }
  }
}
```

**Right answer.** Each round takes about 50 ms, and leaves 0 timeouts. NOTES.md says that when a call's task is stopped, "no other call is affected", and its rule 6 says that a posted request gets its answer.

**What it did.** Built with `stet build` and run on 4 cores, 5 rounds of the 10 took 6.7 to 9.3 s, and left 3 or 4 timeouts in the queue. Those withdrawals never returned. Stet stopped them in the end, and logged "cleanup failed". With `Options {}`, 6 rounds of 300 took 5.5 to 10.2 s, and left 1 or 2.
- Threads that are never stopped are frozen too. When only one thread ran such requests, the plain inserts and removals of the other three stood still for 4.8 s, even with the default options. With a CPU limit of 500 ms, it was 10.3 s.
- The cleanup needn't use the queue. One that only sleeps for 2 s held up all of the other threads for 2 s.
- All of 100 rounds were right when the loop used a second caller, which joined after `_timeout` was made.

### For the owner to decide
README.md or NOTES.md allows each of these, but they could hurt a user.
1. **Is it all right that many late threads are 60 to 110 times slower?** Callers that are over 5 s past a deadline poll instead of napping. 256 such threads took 37 s to drain 5 million items, or 54 s from within `tasks.isolated`, and kept logging "cleanup failed". On time, they took 0.5 s. With 64 threads it was 3.1 s, and with 32 it was 1 s.
2. **Should a deadline end a worker that has work?** `remove_or_wait` gives an item even when it's canceled, so the README's worker loop ends only once the queue is empty. A worker whose jobs each add another did 10 million of them under a deadline of 10 ms, until the trial ended it at 2 s.
3. **May a job go with a stopped worker?** An item that's taken for a stopped removal counts as handed out, and nobody is told which it was. In test/stops.stet, 800 stops lost 266 items, or 96 with its other options. That includes stops just after a call. Only NOTES.md mentions this.
4. **Is "about as long as a priority change, however large the queue is" meant of each withdrawal?** It holds on average. The slowest took 2 ms with 100,000 items, 14 ms with a million and 157 ms with ten million, all under the lock that other callers need.

### What was tried, and was right
- 460 million calls of every kind against a plain model, by up to four callers that took turns. They had ties, both ends of `Int`, rising and falling priorities, old handles, closing, and options from the least to the largest. Every answer, size and count of requests agreed.
- 1,400 rounds of up to 32 real threads that changed and withdrew each other's items, while they waited, rejoined and closed. Each accepted item came out once.
- 250,000 round trips between two waiters, with no wake missed. Limits that were negative, huge or under a millisecond, with no early timeout.
- Up to 40,000 tasks on one queue, a join for each call, and 256 busy threads, whose slowest sampled call took 54 ms.
- `size()` under a small memory limit with many inserts held, and the README's three examples in a fresh importer.
