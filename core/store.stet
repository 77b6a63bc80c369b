// The part of a queue that only the combiner touches.
import ./batch { Batch }
import ./heap { IndexedHeap }
import ./roster { Roster }
import ./slots { Slots }
import ./stats { Stats, count_batch, count_turn }

pub type Limit = Int where it >= 1

pub type Store {
  heap: IndexedHeap,
  batch: Batch,
  pub readonly stats: Stats,
  max_callers: Limit,
  max_batches: Limit,
  roster: Roster,
}

pub fn Store.new(max_callers: Limit, max_batches: Limit) -> Store {
  Store {
    heap: IndexedHeap.new(),
    batch: Batch.new(),
    stats: Stats {},
    max_callers,
    max_batches,
    roster: Roster.new(),
  }
}

pub fn Store.size(self) -> Size { @heap.size() }

// Returns a slot that nobody else has, or none if all are in use.
pub fn Store.join(edit self, slots: Slots) -> Int? {
  if @roster.size() >= @max_callers { return none }
  slot = @roster.join()

  // The slot's last caller may have been stopped with a request still posted.
  slots.clear(slot)
  slot
}

pub fn Store.leave(edit self, slot: Int) { @roster.leave(slot) }

// One turn as the combiner: serves batches until it finds no request or the turn is used up.
// Returns the number of batches.
pub fn Store.take_turn(edit self, slots: Slots, own_slot: Int) -> Size {
  claim result <= old @max_batches
  claim Batch.serve.calls.size == result

  var batches: Size = 0
  while batches < @max_batches {
    @roster.gather(slots, own_slot, edit @batch)
    size = @batch.size()
    if size == 0 { break }
    work = @batch.serve(edit @heap, (slot, answer) => slots.reply(slot, answer))
    count_batch(edit @stats, size, work.matched, work.has_rebuilt)
    batches += 1
  }

  if batches > 0 { count_turn(edit @stats, batches) }
  batches
}
