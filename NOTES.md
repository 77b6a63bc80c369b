# Notes

## Open questions
- **Which end is the top?** The spec doesn't say. Here a smaller number outranks a larger one.
- **What is handing over?** Here a combiner gives up its role, its call returns, and any caller may take the role, including that one on its next call. Forcing the role onto another thread would stall the queue whenever that thread isn't running.
- **Must a combiner serve everyone on every call?** The spec puts throughput first, so here it needn't. Between turns the last combiner serves up to 256 of its own calls alone, without holding the role. That's several times faster, but it's less fair, and most calls are in no batch. The statistics count those apart. `max_solo_calls: 0` gives the textbook behavior.

## Rules that must always hold
1. Every answer agrees with some one-at-a-time order of the calls, in which a call that had finished comes before any that began later.
2. No item is lost, and none is handed out twice.
3. An insert goes straight to a remover only when nothing in the heap outranks it.
4. A handle changes its own item and no other, and does nothing once that item has left.
5. Nobody is kept serving others: a combiner gives up its role after a bounded number of batches.
6. Nobody is left waiting: a posted request gets its answer, even if no other call ever comes.
7. The statistics count every request and every batch exactly once.
