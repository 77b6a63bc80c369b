// The part of a queue that only the combiner touches.
import ./batch { Batch }
import ./heap { IndexedHeap }
import ./slots { Slots }
import ./stats { Stats, count_batch, count_turn }

pub type Limit = Int where it >= 1

pub type Store {
  heap: IndexedHeap,
  batch: Batch,
  pub readonly stats: Stats,
  max_callers: Limit,
  max_batches: Limit,
  // A batch is gathered from these slots alone, so spare ones cost no time.
  slots_in_use: List<Int>,
  returned_slots: List<Int>,
}

pub fn Store.new(max_callers: Limit, max_batches: Limit) -> Store {
  Store {
    heap: IndexedHeap.new(),
    batch: Batch.new(),
    stats: Stats {},
    max_callers,
    max_batches,
    slots_in_use: [],
    returned_slots: [],
  }
}

pub fn Store.size(self) -> Size { @heap.size() }

// Returns a slot that nobody else has, or none if all are in use.
pub fn Store.join(edit self, slots: Slots) -> Int? {
  if @slots_in_use.size >= @max_callers { return none }
  slot = @returned_slots.pop() else @slots_in_use.size

  // The slot's last caller may have been stopped with a request still posted.
  slots.clear(slot)
  @slots_in_use.push(slot)
  slot
}

pub fn Store.leave(edit self, slot: Int) {
  @slots_in_use.retain(other => other != slot)
  @returned_slots.push(slot)
}

// One turn as the combiner: serves batches until no request is posted or the turn is used up.
// Returns the number of batches.
pub fn Store.take_turn(edit self, slots: Slots) -> Size {
  claim result <= old @max_batches
  claim Batch.serve.calls.size == result

  var batches: Size = 0
  while batches < @max_batches {
    for slot in @slots_in_use {
      if slots.request_in(slot) is some(request) { @batch.add(slot, request) }
    }

    size = @batch.size()
    if size == 0 { break }
    work = @batch.serve(edit @heap, (slot, answer) => slots.reply(slot, answer))
    count_batch(edit @stats, size, work.matched, work.has_rebuilt)
    batches += 1
  }

  if batches > 0 { count_turn(edit @stats, batches) }
  batches
}
