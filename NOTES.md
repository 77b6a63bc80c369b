# Notes

## Open questions
None.

## Rules that must always hold
1. Every answer agrees with some one-at-a-time order of the calls, in which a call that had finished comes before any that began later. That includes waiting, closing and withdrawing.
2. No item is lost or handed out twice, and no request takes effect twice, whichever later batch brings it again. An item counts as handed out once it's taken for a removal or a withdrawal, even if that task is then stopped.
3. An insert goes straight to a remover only when nothing in the heap outranks it.
4. A handle changes or withdraws its own item and no other, and does nothing once that item has left.
5. Nobody is kept serving others: a combiner gives up its role after a bounded number of batches.
6. A posted request gets its answer, even if no other call ever comes. A stopped caller holds up no other call, whatever its cleanups do, and a call made in one of them gets its answer.
7. While the cores have time to spare, a call's wait doesn't grow with the number of tasks. A call naps once at most, for 26 ms at most.
8. No item is kept for a removal or a withdrawal whose core is busy with another task. While the queue has an item, no free core leaves all of its waiters asleep.
9. A queue that's closed stays closed, refuses every insert and leaves no waiter asleep. Once anyone is told *finished*, every accepted item has been handed out, and none ever comes out again.
10. A queue never closes itself while it has an item, or while fewer than its number of workers are waiting.
11. The statistics count every request and every batch exactly once. A waiting removal is one request, however it ends and however often it wakes. So is a refused insert, and so is a withdrawal, whether or not it finds its item. Closing is none, and nor is using a handle from another queue or from a refused insert.
12. A queue's memory doesn't grow with the number of calls made, or with the rest of its pool, only with the most items and callers that it has had.

## Other rules
- **Turns.** A combiner keeps its role from call to call, for up to 64 batches. Then, if anyone is waiting for an answer, it has to wait like the rest, and the first to ask takes the role. It takes the role back only if nobody has after a nap, or about 0.2 ms. If it does nothing for that long in the middle of a batch, a caller that's waiting takes over its role and its batch.
- **Solo calls.** The statistics count a call that's served outside any batch as a solo call, and that includes an insert that's held in its caller's slot, and a change that's made to it there. A combiner that has been replaced may finish at most 7 more once someone has posted a request. While nobody has, it may go on for about 4,096 after its last batch.
- **Naps.** A caller naps only if it calls about once or more for every 8 batches or 512 of the combiner's solo calls. Any other keeps its core until it has its answer. An insert or a change can take effect during a nap, but a removal or a withdrawal can't. One of those that a combiner has already read doesn't nap, and its caller's next request naps without polling.
- **Late calls.** A call that's canceled or past its deadline still waits for the answer to a request that it has posted. From 5 s after that, Stet won't let it sleep, so it polls instead of napping, may take a role sooner than others would, and has Stet log "cleanup failed" once a second.
- **Stopped calls.** A call whose task is stopped may or may not take effect, and may do so just after the stop is reported, if a combiner had already read it. Until its cleanups have run, it may count as napping, or keep inserts from being held.
- **Waiting workers.** A waiter counts as a waiting worker until it's given an item, gives up or is stopped, even while it's awake and looking. A waiting removal never counts if it only looks once, as it does if its limit is zero or less, or its task is already canceled or past its deadline.
- **Who gets an item.** Waiters are served in no set order, and a plain removal may get there first. A waiter that has given up or been stopped takes no later item.
- **Waking.** An item wakes one sleeping waiter on each core, unless that has been done since a waiter last left or went to sleep. A waiter that's woken and finds nothing dozes for 50 ms, then looks once more and sleeps. An item wakes one dozer at a time, and if that one's core is busy, or it's stopped before it looks, the others come when their dozes end. A waiter that takes an item wakes the next, if there are more.
- **Rushes.** When the items, and the sleepers that were woken one to a core in the last 50 ms, add up to 200, all of the sleepers are woken. While 200 or more are dozing and at least 4 items come in a doze, they doze again instead of sleeping.
