// The part of a queue that only the combiner touches.
import ./batch { Answer, Batch, Request }
import ./heap { IndexedHeap }
import ./stats { Stats, count_batch }

pub type Store { heap: IndexedHeap, batch: Batch, pub readonly stats: Stats }

pub fn Store.new() -> Store {
  Store { heap: IndexedHeap.new(), batch: Batch.new(), stats: Stats {} }
}

pub fn Store.size(self) -> Size { @heap.size() }

pub fn Store.add(edit self, slot: Int, request: Request) { @batch.add(slot, request) }

// Serves the requests that have been added, as the given batch of a turn, counting from 1.
pub fn Store.serve(edit self, number_in_turn: Size, reply: fn(Int, Answer)) {
  size = @batch.size()
  work = @batch.serve(edit @heap, reply)
  count_batch(edit @stats, size, work, number_in_turn)
}
