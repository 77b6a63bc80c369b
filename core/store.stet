// A queue's heap, and the record of what has been done to it.
import ./batch { Answer, Batch, Request, serve_one }
import ./heap { IndexedHeap }
import ./stats { Stats, count_batch, count_turn }

// A request, and the slot that it's in. Each post to a slot has a higher serial number than the
// last, starting from 1.
pub data Posting { slot: Int, serial: Int, request: Request }
pub data Reply { slot: Int, serial: Int, answer: Answer }

// The latest request that a slot has had served.
type Receipt { serial: Int = 0, answer: Answer? = none }

pub type Store {
  heap: IndexedHeap,
  batch: Batch,
  // One for each slot. A combiner may be stopped before it has delivered its replies, and then the
  // next one brings the same requests again.
  receipts: List<Receipt>,
  pub readonly stats: Stats,
}

pub fn Store.new() -> Store {
  Store { heap: IndexedHeap.new(), batch: Batch.new(), receipts: [], stats: Stats {} }
}

pub fn Store.size(self) -> Size { @heap.size() }

// Serves a request that's in no slot.
pub fn Store.serve_solo(edit self, request: Request) -> Answer {
  @stats.solo_calls += 1
  serve_one(edit @heap, request)
}

// Serves the postings as the given batch of a turn, counting from 1. One that has been served
// before gets the same reply again, and changes nothing.
pub fn Store.serve(edit self, number_in_turn: Size, postings: [Posting]) -> List<Reply> {
  count_turn(edit @stats, number_in_turn)
  for at, posting in postings {
    if posting.slot >= @receipts.size { @receipts.grow_to(posting.slot + 1, Receipt {}) }
    if posting.serial <= @receipts[posting.slot].serial { continue }
    @receipts[posting.slot] = Receipt { serial: posting.serial }
    @batch.add(at, posting.request)
  }

  size = @batch.size()
  if size > 0 {
    work = @batch.serve(edit @heap, (at, answer) => {
      // A stopped caller's request can share a batch with the next one in its slot.
      edit receipt = @receipts[postings[at].slot]
      if receipt.serial == postings[at].serial { receipt.answer = answer }
    })

    count_batch(edit @stats, size, work)
  }

  postings.map(posting => @latest_reply(posting.slot))
}

fn Store.latest_reply(self, slot: Int) -> Reply {
  receipt = @receipts[slot]
  answer = receipt.answer else panic("a batch answers every request")
  Reply { slot, serial: receipt.serial, answer }
}
