# Notes

## Open questions
None.

## Rules that must always hold
1. Every answer agrees with some one-at-a-time order of the calls, in which a call that had finished comes before any that began later. That includes waiting, closing and withdrawing.
2. No item is lost, and none is handed out twice. An item that's taken for a removal or a withdrawal whose task is then stopped counts as handed out.
3. An insert goes straight to a remover only when nothing in the heap outranks it.
4. A handle changes or withdraws its own item and no other, and does nothing once that item has left. A withdrawn item never comes out again.
5. Nobody is kept serving others: a combiner gives up its role after a bounded number of batches.
6. Nobody is left waiting: a posted request gets its answer, even if no other call ever comes.
7. The statistics count every request and every batch exactly once. A waiting removal is one request, however it ends and however often it wakes. So is a refused insert, and so is a withdrawal, whether or not it finds its item. Closing is none.
8. A queue's memory doesn't grow with the number of calls made, or with the rest of its pool, only with the most items and callers that it has had.
9. No request takes effect twice, whichever later batch brings it again.
10. While the queue has an item, no free core leaves all of its waiters asleep. No worker stays asleep once the queue is closed.
11. A queue that's closed stays closed, and refuses every insert. Once anyone is told *finished*, no item ever comes out, and every accepted item has been handed out exactly once.
12. A queue never closes itself while it has an item, or while fewer than its number of workers are waiting.
13. A stopped caller holds up no other call, whatever its cleanups do, and a call made in one of them gets its answer.
14. No item is kept for a removal or a withdrawal whose core is busy with another task.
15. While the cores have time to spare, a call's wait doesn't grow with the number of tasks. A nap is 26 ms at most, however many there are.

## Other rules
- A smaller number outranks a larger one.
- On a closed queue, a plain `insert` shows the refusal in its handle, and `insert_or_fail` fails with `Closed`.
- A withdrawal hands out its item with the priority that it has at that moment, wherever it stands. Any caller of the queue may make one, even once it's closed. It takes about as long as a priority change, however large the queue is.
- A combiner keeps its role from call to call, for up to 64 batches. Then, if anyone is waiting for an answer, it has to wait like the rest, and the first to look takes the role. It takes the role back only if nobody has after a nap, or about 0.2 ms.
- Only a caller that calls often naps, which is about once or more for every 8 batches or 512 of the combiner's solo calls. Any other keeps its core until it has its answer.
- A call naps once at most, and other tasks may have its core meanwhile. An insert or a change can take effect during the nap, but a removal or a withdrawal can't. One of those that a combiner has already read doesn't nap, and its caller's next request naps without polling.
- If a combiner does nothing for about 0.2 ms in the middle of a batch, a caller that's waiting takes over its role and its batch.
- Between two batches a combiner serves up to 256 of its own calls alone, and the statistics count those apart. With `max_solo_calls: 0` it serves everyone on every call.
- Only the items of a small queue, or that arrive near the top of a large one, are sifted or rebuilt. The rest wait in buckets or in their callers' slots, which changes no answer.
- Once someone has posted a request, a combiner that has been replaced may finish at most 7 calls of its own alone. While nobody has, it may go on for about 4,096 calls after its last batch.
- A call that's canceled or past its deadline still waits for the answer to a request that it has posted. From 5 s after that, Stet won't let it sleep, so it polls instead of napping, may take a role sooner than others would, and has Stet log "cleanup failed" once a second.
- A call whose task is stopped may or may not take effect, and may do so just after the stop is reported, if a combiner had already read it. No other call waits for its cleanups, though until they've run it may count as napping, or keep inserts from being held.
- A waiting removal gives an item or *finished* if it can, even when it's canceled or out of time. Otherwise *canceled* comes before *timed out*.
- A waiting removal only looks once if its limit is zero or less, or its task is already canceled or past its deadline. Then it never counts as a waiting worker.
- A waiter counts as a waiting worker until it's given an item, gives up or is stopped, even while it's awake and looking.
- An item wakes one sleeping waiter on each core, unless that has been done since a waiter last left or went to sleep. One that takes an item wakes the next, if there are more. In a rush, when the items and the sleepers woken that way in the last 50 ms add up to 200, all are woken. While 200 or more are dozing and at least 4 items come in a doze, they doze again instead of sleeping.
- A waiter that's woken and finds nothing dozes for 50 ms, then looks once more and sleeps. An item wakes one dozer at a time. If that one's core is busy, or it's stopped before it looks, the others come for the item when their dozes end.
- A waiter that gives up or is stopped takes no later item. Waiters are served in no set order, and a plain removal may get there first.
- An insert that's held in its caller's slot counts as a solo call, and so does a change that's made to it there.
- A handle from another queue, or from a refused insert, changes nothing, withdraws nothing and counts as no request.
