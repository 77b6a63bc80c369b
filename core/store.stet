// The part of a queue that only the combiner touches.
import ./batch { Answer, Batch, Request }
import ./heap { IndexedHeap }
import ./stats { Stats, count_batch }

pub type Store {
  heap: IndexedHeap,
  batch: Batch,
  pub readonly stats: Stats,
  // The slot of whoever served the latest batch.
  pub readonly last_combiner: Int?,
}

pub fn Store.new() -> Store {
  Store { heap: IndexedHeap.new(), batch: Batch.new(), stats: Stats {}, last_combiner: none }
}

pub fn Store.size(self) -> Size { @heap.size() }

pub fn Store.add(edit self, slot: Int, request: Request) { @batch.add(slot, request) }

// Serves the requests that have been added, as the given batch of a turn, counting from 1.
pub fn Store.serve(edit self, combiner: Int, number_in_turn: Size, reply: fn(Int, Answer)) {
  @last_combiner = combiner
  size = @batch.size()
  work = @batch.serve(edit @heap, reply)
  count_batch(edit @stats, size, work, number_in_turn)
}
