# Notes

## Open questions
- **Which end is the top?** The spec doesn't say. Here a smaller number outranks a larger one.
- **What is handing over?** Here a combiner keeps its role from call to call, for up to 64 batches. Then, if anyone is waiting, it has to wait like the rest, and the first to look takes the role. It takes the role back only if nobody has after a nap, since otherwise a thread that isn't running would stall the queue.
- **Must a combiner serve everyone on every call?** The spec puts throughput first, so here it needn't. Between two batches it serves up to 256 of its own calls alone. That's several times faster, but it's less fair, and most calls are in no batch. The statistics count those apart. `max_solo_calls: 0` gives the textbook behavior.
- **Must every item be in the heap?** Here only those of a small queue, or that arrive near the top of a large one, are sifted or rebuilt. The rest wait in buckets or in their callers' slots, which changes no answer.
- **May a stopped removal lose its item?** Here it may, if its task is stopped after the item was taken for it, as by a limit on its CPU time. Keeping the item would need callers to confirm each removal, which would slow them all.

## Rules that must always hold
1. Every answer agrees with some one-at-a-time order of the calls, in which a call that had finished comes before any that began later.
2. No item is lost, and none is handed out twice.
3. An insert goes straight to a remover only when nothing in the heap outranks it.
4. A handle changes its own item and no other, and does nothing once that item has left.
5. Nobody is kept serving others: a combiner gives up its role after a bounded number of batches.
6. Nobody is left waiting: a posted request gets its answer, even if no other call ever comes.
7. The statistics count every request and every batch exactly once.
8. A queue's memory doesn't grow with the number of calls made, or with the rest of its pool, only with the most items and callers that it has had.

## Other rules
- A call that's canceled or past its deadline still waits for its answer. From 5 s after that, Stet won't let it sleep, so it polls instead of napping, may take back a role that it has just handed over, and has Stet log "cleanup failed" once a second.
- A call whose task is stopped may or may not take effect, and may do so just after the stop is reported. No other call is affected.
- Once someone is waiting, a combiner that has been replaced may finish up to 31 calls of its own alone. While nobody is, it may go on for about 4,096 calls after its last batch.
- An insert that's held in its caller's slot counts as a solo call, and so does a change that's made to it there.
- A handle from another queue changes nothing.
