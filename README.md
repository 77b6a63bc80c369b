# flatqueue
flatqueue is a priority queue for Stet programs in which many threads insert and remove items at once, such as a job scheduler, an event simulation or a parallel search. A removal always gets the most urgent item. You can also change an item's priority, take an item back, and have workers sleep until there's work.

It's meant for a queue that's so busy that its lock would hold the threads up. In our measurements with 4 to 32 threads, it makes between about as many and twice as many calls a second as the same heap behind a plain lock. With one thread, or far more threads than cores, the plain lock is often faster.

## Getting started
In your program's folder, run `stet add PATH acme/flatqueue`, where PATH is this folder and `acme` is any scope you like. The queue sometimes puts its caller to sleep, so add the line `  may use tasks` below the package's line in your package.stet. Your first `stet prove` also checks the queue's proofs, which takes a minute or two on 4 cores.

In this program, eight threads each insert an item, and one of them moves its item to the front. Save it as src/main.stet, and run it with `stet run src/main.stet`.

```stet
import acme/flatqueue { Pool, Queue }
import cores

fn main() {
  with Pool = flatqueue.new_pool() {
    queue = Queue.new()
    cores.each(8, thread => {
      var caller = queue.join()
      handle = caller.insert(priority: 10 + thread, value: thread)
      if thread == 5 { _ = caller.change_priority(handle, 0) }
    })

    var caller = queue.join()
    while caller.remove() is some(item) { Console.print("{item.value}") }
  }
}
```

It prints 5, 0, 1, 2, 3, 4, 6 and 7, each on a line of its own.

- The *pool* holds what the threads share, so run them all under one `with Pool`. A queue takes two of its 512 places and a caller takes one, and `new_pool(places)` makes more.
- Each thread or task calls `join()` once, and keeps the *caller* that it gets.
- Priorities and values are `Int`s. The smallest priority *outranks* the rest and leaves first, and ties leave in no set order. `remove()` returns none if the queue is empty.
- An insert returns a *handle*, by which any caller of the queue can change that item's priority. A change returns false if the item has left, or if the handle is from another queue or a refused insert.
- `queue.size()` counts the items, and `queue.stats()` tells how the calls were served. demo/main.stet prints both.

## Taking an item back
`withdraw(handle)` takes an item out, wherever it stands, and returns it with the priority that it has then. It returns none if the item has already left, so either a worker gets an item or you do, and never both.

```stet
import acme/flatqueue { Pool, Queue }

fn main() {
  with Pool = flatqueue.new_pool() {
    queue = Queue.new()
    var caller = queue.join()
    timeout = caller.insert(priority: 500, value: 7)
    caller.insert(priority: 100, value: 8)

    // The reply has come, so its timeout isn't wanted.
    if caller.withdraw(timeout) is some(item) { Console.print("took back {item.value}") }  // 7
    Console.print("{queue.size()} left")  // 1
  }
}
```

Any caller of the queue may use the handle, even once the queue is closed. A handle from another queue, or from a refused insert, gives none.

## A worker pool
`remove_or_wait()` sleeps until there's an item. `close()` refuses every later insert, and the workers are told *finished* once they've taken what's left.

```stet
import acme/flatqueue { Pool, Queue }
import cores

fn submit_jobs(queue: Queue) {
  var caller = queue.join()
  for job in 0..200 { caller.insert_or_fail(priority: job % 10, value: job) }
  queue.close()
}

fn work(queue: Queue) {
  var caller = queue.join()
  while caller.remove_or_wait() is :item(job) { Console.print("doing {job.value}") }
}

fn main() {
  with Pool = flatqueue.new_pool() {
    queue = Queue.new()
    cores.each(9, thread => if thread == 0 { submit_jobs(queue) } else { work(queue) })
  }
}
```

| `remove_or_wait(limit)` gives | When |
|---|---|
| `:item(item)` | It took an item that nothing outranked |
| `:finished` | The queue is closed and empty |
| `:canceled` | It's open and empty, and the task is canceled or past its deadline |
| `:timed_out` | It's open and empty, the task isn't canceled, and `limit` has passed. There's no limit by default, and with zero or less it looks once |

- **On a queue that may close, use `insert_or_fail`,** which fails with `Closed`. Plain `insert` is refused too, but only says so by its handle's `is_refused()`.
- **If the workers make the work,** as in a search, use `Queue.new(Options { workers: 8 })`. That queue closes itself when it's empty and 8 callers are waiting. Insert the first items before they start, and run all 8 at once, as `cores.each` does. If one leaves early, the rest wait until someone calls `close()`.
- **A deadline or a cancel doesn't end a worker while there are items,** since `remove_or_wait` gives an item whenever it can. To stop sooner, test `tasks.is_canceled()` in the loop.
- **A removal that's stopped may take its item with it,** as when a panic or a limit ends its request, and nobody is told which item that was. If jobs mustn't be lost, keep a record of each until it's done.
- A stopped caller holds up no other call, and its cleanups may use the queue.
- Several workers may share a core. No item is kept for one whose core is busy with another task, and a waiter on a free core takes it within 50 ms.
- Waiters use no CPU while no items come. An item may wake one on each thread, which looks again 50 ms later. "Speed" gives the cost.

## What you can rely on
Every answer agrees with some order in which the calls could have been made one at a time, and a call that had finished comes before any that began later. **For the queue as a whole, that's only tested.** Each proof is about one step under one lock, or about one caller's own call, and no proof says that the steps of many threads add up. So "proved" below means proved of each step.

**Items come out best first, and once.** It's proved that a removal gets an item that nothing outranks, that it gets none only if there are none, and that no item is lost or handed out twice. An insert goes straight to a remover only when nothing in the heap outranks it. That every such chance is taken is only tested.

**A handle reaches only its own item.** It's proved that a handle changes or withdraws its own item and no other, and does nothing once that item has left. A withdrawal gets its item whenever that's there, at its latest priority, and the item never comes out again. A handle from another queue, or from a refused insert, does nothing. Two things that this depends on are only tested: that each caller knows which queue is its own, and that inserts which were kept with their caller for a while, as most are, line up with their handles.

**A call takes effect once.** It's proved that a call never hands in its request again once that has been accepted, that no request is served twice, even after its caller has left, and that a reply reaches only the request that it's for. That a new request is never taken for an old one, and that a call never returns an earlier call's answer, are only tested.

**Closing is for good.** It's proved that a closed queue stays closed and refuses every insert, that an open one refuses none, and that the insert's caller is told which happened. A waiter is told *finished* just if the queue is closed and empty. A queue closes itself only when it's empty and at least `workers` callers are on record as waiting. That a stopped waiter doesn't count, and that the last worker does close the queue, are only tested.

**A waiter doesn't miss work.** It's proved that a waiter never drops an item that it found, and gives up only if it has just found the queue open and empty. It's also proved that while there's an item, a wake has been sent to every sleeping waiter or to one on each core, and that closing sends one to every waiter that's resting. It's only tested that a wake arrives, that a waiter which was lately woken for nothing is woken again, and that a waiter on a free core gets an item within 50 ms. So are the time at which a waiter gives up, whether it says *timed out* or *canceled*, and what idle waiters cost.

**Nobody is kept serving others, or kept waiting.** It's proved that a call serves at most one batch of other callers' requests, and that a caller hands that job over after `max_batches` batches if another is waiting. It may take the job back after a long wait, and that a running caller gets there first is only tested. It's also proved that a caller that has waited long for a silent one gets the job. So is the rule that, apart from a wait for an item, a call gives up its core once at most, and asks to sleep for 26 ms at most. That every call ends is only tested, and so are these:
- A caller that's stopped holds up no other call or waiter, its request takes no later item, and a call in its cleanup gets its answer.
- A caller that's canceled or late still gets its answer, and callers may join and leave at any time.
- No item is kept for a caller whose core is busy, and a caller that calls seldom doesn't give up its core.
- A caller that has lost the job of serving others passes a waiting request 7 times at most.

**The size and the statistics are exact.** It's proved that the size is the number of items, and that each request, batch, match and rebuild is counted once. The mean and largest batch, and the choice between sifting and rebuilding, are only tested.

**Memory doesn't grow with the number of calls,** or with the rest of the pool. That's only tested, though it's proved that the heap reuses an empty block before it takes a new one. It's also only tested that a withdrawal's average time doesn't grow with the queue. An occasional one is slower in a large queue, and took about 150 ms with ten million items.

How the parts fit together is only tested too: that each request, answer and option is passed on unchanged and to the right place, and that a caller fetches the inserts that other callers have kept whenever its answer needs them. The tests use plain models, simulated races and real threads, with up to ten million items, and one watches a process's memory through over 16 million calls.

Some things are checked at run time: that a queue is used in its own pool, that indexes and counters fit where that isn't proved, and that the parts agree on where an item is. A check that fails panics, and the proofs don't rule that out. **If that's during a change to what the threads share, it ends the whole process.**

## How it works
The method is called *flat combining*. Each caller posts its requests in a *slot* of its own. One caller at a time, the *combiner*, answers all that are posted as a *batch*. It matches inserts with removals, and then sifts or rebuilds the heap. Three more things make it fast.

- **The combiner keeps the heap in one core's cache.** Between batches it serves up to `max_solo_calls` (256) of its own calls alone, while the others nap. So 1% of calls or fewer are in a batch, and the mean batch is 2 to 3. Only a caller that calls often naps, once in a call, for about 0.1 ms for each that's napping and 26 ms at most. If another task takes its core meanwhile, the call waits for that too. If calls are far apart and nobody is waiting, callers serve themselves.
- **Most inserts stay in the caller's own slot,** up to `max_held_inserts` (1,024), and go to the heap in bulk. They're in the queue at once, since any call whose answer could depend on them collects them first. That takes 24 KB for each busy caller.
- **Most of a large queue isn't sifted.** Items wait in radix buckets, at 24 bytes each, and are sorted as they come due. Now and then one call moves many of them, which can take milliseconds with a million items, or 30 ms if it collects the slots of 40,000 callers.

## Speed
These are from 4 cores of a noisy machine, and more haven't been measured.

bench/simulation.stet has 32 threads share a million items, for 20 million calls with no break and 5 million with about a microsecond of work after each. It takes about 4 s and 42 MB, and over a second of that is the threads' own work. With `remove_or_wait` for every removal, it takes about 3% longer. In test/workers.stet, one thread feeds a million items to 255 waiting workers in about 0.6 s.

In test/crowds.stet, 10,000 tasks on 4 threads make a million calls between sleeps. The slowest takes about 2 ms, and so it does with 40,000 tasks.

This is what waiters cost, as a share of one core, while items come at a steady rate. It includes about 20 µs for each task to start and end, over 5 s.

| Threads | Waiting tasks | 50 items a second | 1,000 |
|---|---|---|---|
| 4 | 4 | 1% | 7% |
| 4 | 10,000 | 6% | 17% |
| 4 | 40,000 | 17% | 29% |
| 32 | 32 | 4% | 11% |
| 32 | 9,600 | 14% | 75% |
| 255 | 255 | 39% | 21% |

The cost goes by threads, and hardly by tasks, until the items a second times the threads is about 4,000. Beyond that, every waiting task looks once or twice in 50 ms. With over about 20,000 of them on 255 threads, that overloads 4 cores, and inserts slow to a crawl.

bench/main.stet gives millions of calls a second, for the queue and, in brackets, the same heap behind a plain lock. Each figure is the median of five runs of that program. Go by how the two in a cell compare, since both were about half as high again in an earlier measurement.

| Workload | Items | 1 thread | 4 | 32 | 256 |
|---|---|---|---|---|---|
| Event simulation | 10,000 | 11.7 (14.4) | 7.7 (5.1) | 6.2 (4.7) | 3.2 (3.9) |
| | 1,000,000 | 15.0 (12.6) | 9.5 (4.6) | 8.0 (4.2) | 3.6 (3.5) |
| Uniform priorities | 10,000 | 9.6 (13.8) | 7.2 (6.2) | 6.1 (6.0) | 3.2 (5.3) |
| | 1,000,000 | 8.5 (13.0) | 6.0 (5.3) | 4.8 (5.0) | 2.9 (4.7) |
| 1 µs between calls | 10,000 | 1.2 (1.2) | 1.9 (1.5) | 1.7 (1.4) | 1.1 (1.3) |
| | 1,000,000 | 1.2 (1.2) | 2.5 (1.4) | 2.2 (1.4) | 1.3 (1.3) |

Changing an item that has left its caller's slot costs two or three times what other calls do, and that item then takes about three times the memory. One that's changed in the slot takes about 30 bytes more.

A withdrawal costs about what that first kind of change does. In bench/withdrawal.stet, one thread inserts an item and withdraws another in 100 to 180 ns, with anything from a hundred items to ten million. If it picks them at random from a million or more, cache misses make that 300 to 400 ns.

`Queue.new(Options { max_solo_calls: 0, max_polls: 1024 })` is the textbook algorithm, in which the combiner serves everyone on every call. Most contended calls are then in a batch, but on 4 cores it makes under a million a second.

## Working on the package
Start with core/model.stet, which says what a queue that takes one call at a time may do. The proofs are in its terms, and `stet prove --list-claims` lists them.

- flatqueue.stet has all that a program calls. The files beside it are its parts, and each begins by saying what it's for.
- core/ has the plain values that the pool keeps behind locks. The *store* has a queue's items and its waiters, the *desk* decides who the combiner is, and a *tray* has the inserts that a caller keeps in its slot.
- A .tests file beside a source file tests it from the inside, and those in tests/ use the package as a program would. `stet test` runs both kinds, in simulated time.
- test/ has scripts, which are whole programs on real threads and real clocks. They're kept apart because they take minutes, and because test/ is the folder that `stet test --scripts` runs. test/support.stet has the helpers that the scripts and the tests share.

A change has to pass `stet prove --thorough` and `stet test --thorough --scripts`. NOTES.md has the rules that it has to keep.
