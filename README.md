# flatqueue
A priority queue that many threads share by flat combining. Each thread posts requests in its own slot. One of them, the combiner, answers the whole batch: it matches inserts with removals, and sifts or rebuilds the heap.

Add it with `stet add PATH acme/flatqueue`, where `acme` is any scope you like. A waiting caller naps, so put `  may use tasks` below the package's line in your package.stet. Your first `stet prove` also checks the proofs of its heap, which takes a minute or two on 4 cores.

```stet
import acme/flatqueue { Pool, Queue }
import cores

fn main() {
  with Pool = flatqueue.new_pool() {
    queue = Queue.new()
    cores.each(8, thread => {
      var caller = queue.join()
      handle = caller.insert(priority: 10 + thread, value: thread)
      if thread == 5 { _ = caller.change_priority(handle, 0) }
    })

    var caller = queue.join()
    while caller.remove() is some(item) { Console.print("{item.value}") }  // 5, and then the rest
  }
}
```

- Run all the threads under one `with Pool`. A queue takes two of its 512 places and a caller takes one, and `new_pool(places)` makes more.
- Each thread or task calls `join()` once, and keeps its caller.
- Priorities and values are `Int`s. The smallest priority leaves first, and ties leave in no set order. `remove()` returns none if the queue is empty.
- `queue.stats()` gives the batch sizes, matches, rebuilds and turns. demo/main.stet prints them.

## Taking an item back
`withdraw(handle)` takes an item out, wherever it stands, and returns it with the priority that it has then. It returns none if the item has already left, so either a worker gets an item or you do, and never both.

```stet
import acme/flatqueue { Pool, Queue }

fn main() {
  with Pool = flatqueue.new_pool() {
    queue = Queue.new()
    var caller = queue.join()
    timeout = caller.insert(priority: 500, value: 7)
    caller.insert(priority: 100, value: 8)

    // The reply has come, so its timeout isn't wanted.
    if caller.withdraw(timeout) is some(item) { Console.print("took back {item.value}") }  // 7
    Console.print("{queue.size()} left")  // 1
  }
}
```

Any caller of the queue may use the handle, even once the queue is closed. A handle from another queue, or from a refused insert, gives none.

## A worker pool
`remove_or_wait()` sleeps until there's an item. `close()` refuses every later insert, and the workers are told *finished* once they've taken what's left.

```stet
import acme/flatqueue { Pool, Queue }
import cores

fn submit_jobs(queue: Queue) {
  var caller = queue.join()
  for job in 0..200 { caller.insert_or_fail(priority: job % 10, value: job) }
  queue.close()
}

fn work(queue: Queue) {
  var caller = queue.join()
  while caller.remove_or_wait() is :item(job) { Console.print("doing {job.value}") }
}

fn main() {
  with Pool = flatqueue.new_pool() {
    queue = Queue.new()
    cores.each(9, thread => if thread == 0 { submit_jobs(queue) } else { work(queue) })
  }
}
```

| `remove_or_wait(limit)` gives | When |
|---|---|
| `:item(item)` | It took an item that nothing outranked |
| `:finished` | The queue is closed and empty |
| `:canceled` | It's open and empty, and the task is canceled or past its deadline |
| `:timed_out` | It's open and empty, the task isn't canceled, and `limit` has passed. There's no limit by default, and with zero or less it looks once |

- **On a queue that may close, use `insert_or_fail`,** which fails with `Closed`. Plain `insert` is refused too, but only says so by its handle's `is_refused()`.
- **If the workers make the work,** as in a search, use `Queue.new(Options { workers: 8 })`. That queue closes itself when it's empty and 8 callers are waiting. Insert the first items before they start, and run all 8 at once, as `cores.each` does. If one leaves early, the rest wait until someone calls `close()`.
- **A deadline or a cancel doesn't end a worker while there are items,** since `remove_or_wait` gives an item whenever it can. To stop sooner, test `tasks.is_canceled()` in the loop.
- **A removal that's stopped may take its item with it,** as when a panic or a limit ends its request, and nobody is told which item that was. If jobs mustn't be lost, keep a record of each until it's done.
- A stopped caller holds up no other call, and its cleanups may use the queue.
- Several workers may share a core. No item is kept for one whose core is busy with another task, and a waiter on a free core takes it within 50 ms.
- Waiters use no CPU while no items come. An item may wake one on each thread, which looks again 50 ms later. "Speed" gives the cost.

## How it's fast
- **The combiner keeps the heap in one core's cache.** Between batches it serves up to 256 of its own calls alone, while the others nap. So 1% of calls or fewer are in a batch, and the mean batch is 2 to 3. Only a caller that calls often naps, once in a call, for about 0.1 ms for each that's napping and 26 ms at most. If another task takes its core meanwhile, the call waits for that too. If calls are far apart and nobody is waiting, callers serve themselves.
- **Most inserts stay in the caller's own slot,** up to `max_held_inserts` (1,024), and go to the heap in bulk. They're in the queue at once, since any call whose answer could depend on them collects them first. That takes 24 KB for each busy caller.
- **Most of a large queue isn't sifted.** Items wait in radix buckets, at 24 bytes each, and are sorted as they come due. Now and then one call moves many of them, which can take milliseconds with a million items, or 30 ms if it collects the slots of 40,000 callers.

## Speed
These are from 4 cores of a noisy machine, and more haven't been measured.

bench/simulation.stet has 32 threads share a million items, for 20 million calls with no break and 5 million with about a microsecond of work after each. It takes about 4 s and 42 MB, and over a second of that is the threads' own work. With `remove_or_wait` for every removal, it takes about 3% longer. In test/workers.stet, one thread feeds a million items to 255 waiting workers in about 0.7 s.

In test/crowds.stet, 10,000 tasks on 4 threads make a million calls between sleeps. The slowest takes about 2 ms, and so it does with 40,000 tasks.

This is what waiters cost, as a share of one core, while items come at a steady rate. It includes about 20 µs for each task to start and end, over 5 s.

| Threads | Waiting tasks | 50 items a second | 1,000 |
|---|---|---|---|
| 4 | 4 | 1% | 7% |
| 4 | 10,000 | 6% | 17% |
| 4 | 40,000 | 17% | 29% |
| 32 | 32 | 4% | 11% |
| 32 | 9,600 | 14% | 75% |
| 255 | 255 | 39% | 21% |

The cost goes by threads, and hardly by tasks, until the items a second times the threads is about 4,000. Beyond that, every waiting task looks once or twice in 50 ms. With over about 20,000 of them on 255 threads, that overloads 4 cores, and inserts slow to a crawl.

bench/main.stet gives millions of calls a second, for the queue and, in brackets, the same heap behind a plain lock.

| Workload | Items | 1 thread | 4 | 32 | 256 |
|---|---|---|---|---|---|
| Event simulation | 10,000 | 19.6 (21.8) | 12.0 (6.7) | 11.1 (6.3) | 5.8 (6.2) |
| | 1,000,000 | 27.1 (17.9) | 14.3 (5.7) | 12.7 (5.7) | 6.3 (5.8) |
| Uniform priorities | 10,000 | 15.0 (19.2) | 11.0 (8.6) | 10.4 (8.6) | 5.4 (8.1) |
| | 1,000,000 | 14.0 (20.7) | 9.4 (7.2) | 8.0 (7.5) | 4.6 (6.6) |
| 1 µs between calls | 10,000 | 1.5 (1.4) | 2.4 (1.9) | 2.3 (1.8) | 1.4 (1.7) |
| | 1,000,000 | 1.4 (1.4) | 3.5 (1.9) | 3.2 (1.9) | 1.8 (1.8) |

Changing an item that has left its caller's slot costs two or three times what other calls do, and that item then takes about three times the memory. One that's changed in the slot takes about 30 bytes more.

A withdrawal costs about what that first kind of change does. In bench/withdrawal.stet, one thread inserts an item and withdraws another in 100 to 180 ns, with anything from a hundred items to ten million. If it picks them at random from a million or more, cache misses make that about 300 ns.

`Queue.new(Options { max_solo_calls: 0, max_polls: 1024 })` is the textbook algorithm. Most contended calls are then in a batch, but on 4 cores it makes under a million a second.

## What's checked
Each proof is about one step under one lock, or about one caller's own call. **That the steps of many threads add up to a one-at-a-time order is only tested.** So a rule that's proved of the store below is only tested of the queue as a whole. core/model.stet says what a one-at-a-time queue may do, and is the place to start reading.

A queue has three parts:
- The *store* has the items, in the heap and its buckets.
- The *desk* gives out the combiner's role. A *solo call* is one that a caller serves alone, outside any batch.
- Each caller's *slot* has its request, and a *tray* for the inserts that it holds. A tray needs a *permit* from the store, whose *floor* is the best priority that may be held. The tray is *out* until the store has collected it.

**Proved of the store:**
- A removal gets an item that nothing in the store outranks, and gets none only if there are none. No item is lost or handed out twice.
- A handle that this queue gave out changes or withdraws its own item and no other, and does nothing once that item has left. A withdrawal gets its item whenever that's there, at its latest priority, and the item never comes out again.
- A batch answers each new request once, just as some one-at-a-time order would. No later batch serves that request again, even after its caller has left.
- An insert goes straight to a remover only when nothing in the heap outranks it. That every such chance is taken is only tested.
- The store puts off a request whose answer could depend on a tray that's out, and changes nothing. With no tray out, it puts off no batch. Collecting a tray adds just its items, and only once.
- A closed queue stays closed and refuses every insert, and an open one refuses none. A refused insert changes no item. No tray is out once the queue is closed, or while it has a waiter.
- When a waiter looks, it takes an item that nothing outranks, or else finds the queue empty. It's told *finished* just if the queue is also closed. A look isn't counted as a request.
- Whenever there's an item, a wake has been sent to all of the sleeping waiters, or to one on each core since any waiter last left or went to sleep. A waiter that wakes and finds nothing *dozes* for 50 ms, and that an item wakes a dozer is only tested. Closing sends a wake to both kinds.
- A queue closes itself only when it's empty and at least `workers` callers are on record as waiting. One that gives up or gets an item comes off the record. That a stopped waiter doesn't count, and that the last worker does close it, are only tested.
- Each request that's served, each held insert, and each batch, match and rebuild is counted once. The size is the number of items.
- The buckets, and the records that handles point to, reuse an empty block of memory before they take a new one. A caller's last reply is dropped once the store is told that it has left.

**Proved of the desk:**
- It gives out one batch at a time, with every slot that's waiting, unless a caller has waited long with no sign of the combiner. That caller gets the role whatever its holder was doing, and the old combiner can't end the new batch.
- If the combiner has served `max_batches` and another caller is waiting, the role is handed over instead. The old combiner may take it back after a long wait, and that a running caller gets there first is only tested.
- It allows at most 7 solo calls at a time. While someone is waiting, only the combiner is allowed any, and only what's left of its `max_solo_calls`.

**Proved of a call:**
- It serves at most one batch, and only one that the desk has just given it. It reads every slot in that batch, and delivers every reply before it ends the batch. A reply reaches only the request that it's for.
- It gives up its core only for a nap, once at most, and asks for 26 ms at most. That covers the request, and not a waiting removal's wait for an item.
- A removal or a withdrawal naps only if its slot shows that no combiner has read its request, and none can read it during the nap. That no item is ever kept for a caller whose core is busy is only tested.
- It makes a solo call only if the desk has allowed one. After 4,096 of those since its last batch, it asks for more only as the combiner.
- It never hands in its request again once that has been accepted, and it returns an answer from the store or its own slot. That this is never an earlier call's answer is only tested.
- No item that it holds in its tray outranks the floor, even after a change. A tray takes nothing more once it's being collected.
- A handle from another queue, or from a refused insert, changes nothing, withdraws nothing and makes no request. Queues are told apart by a key, and that each caller has its own queue's key is only tested.
- A handle says that it was refused, and `insert_or_fail` fails, just if that was the answer.
- A waiting removal makes one request. If that gets nothing, it looks in the store until it has an item, is told *finished* or gives up. It never drops an item that it found, and it gives up only if its last look found the queue open and empty.

**Only tested:**
- How the parts fit together:
  - The pool passes each request, answer and option on unchanged, and to the right desk, store or slot.
  - A tray's items line up with their handles. This matters for any change or withdrawal of an insert that was held, and most are.
  - Permits and requests are numbered so that a new one is never taken for an old one.
  - A caller collects the trays that the store needs, and tells the store when it leaves.
- That every posted request gets its answer, that a wake reaches its waiter, and that any call ends.
- That a stopped caller holds up no other call or waiter, and that a call in a cleanup gets its answer. That a stopped caller's request takes no later item.
- That a waiter on a free core gets an item within 50 ms, and what idle waiters cost.
- That a caller that calls seldom doesn't nap.
- When a waiter gives up, and whether it says *timed out* or *canceled*.
- That a replaced combiner finishes at most 7 calls alone.
- Callers that are stopped partway, canceled or late, and joining and leaving.
- That memory as a whole doesn't grow with the number of calls, or with the rest of the pool.
- That a withdrawal's average time doesn't grow with the queue. An occasional one is slower in a large queue, and took about 150 ms with ten million items.
- The choice between sifting and rebuilding, and the mean and largest batch.

The tests use plain models, simulated races and real threads, with up to ten million items. test/soak.stet watches the memory of a process through over 16 million calls.

**Checked at run time:**
- That a queue is used in its own pool.
- That indexes and counters fit, where that isn't proved.
- That no item is filed ahead of the first bucket, and that the heap isn't asked for one that's still in a tray.
- That the store puts nothing off once every tray has been collected.

A check that fails panics, and the proofs don't rule that out. If that's during a change to the store, the desk or a slot, it ends the whole process.
