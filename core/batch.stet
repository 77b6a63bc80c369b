// Answers several requests at once.
//
// Every caller in a batch is still waiting, so the requests may take effect in any order. The order
// here is all the inserts, then the removals, and then the changes of priority.
import ./heap { IndexedHeap, Item, Ticket, is_worth_rebuilding }

pub type Request = insert(Item) | remove | change(Ticket, Int)
pub type Answer = inserted(Ticket) | removed(Item?) | changed(Bool)

// Answers one request, without the cost of sorting it into a batch.
pub fn serve_one(edit heap: IndexedHeap, request: Request) -> Answer {
  match request {
    :insert(item) => :inserted(heap.push(item))
    :remove => {
      top = heap.top()
      if top is not none { heap.drop_top() }
      :removed(top)
    }
    :change(ticket, priority) => :changed(heap.change(ticket, priority))
  }
}

// What it took to serve a batch. `matched` counts the inserts that went straight to a remover.
pub data Work { matched: Size, has_rebuilt: Bool }

type Insert { slot: Int, item: Item }
type Change { slot: Int, ticket: Ticket, priority: Int }

// Serving a batch empties it and keeps its memory, so one can be used again without allocating.
pub type Batch { inserts: List<Insert>, removers: List<Int>, changes: List<Change> }

pub fn Batch.new() -> Batch { Batch { inserts: [], removers: [], changes: [] } }

pub fn Batch.size(self) -> Int { @inserts.size + @removers.size + @changes.size }

pub fn Batch.add(edit self, slot: Int, request: Request) {
  match request {
    :insert(item) => @inserts.push(Insert { slot, item })
    :remove => @removers.push(slot)
    :change(ticket, priority) => @changes.push(Change { slot, ticket, priority })
  }
}

// Applies the requests to the heap, and calls `reply` once for each, with its slot and its answer.
pub fn Batch.serve(edit self, edit heap: IndexedHeap, reply: fn(Int, Answer)) -> Work {
  matched = @serve_removers(edit heap, reply)
  unmatched = @inserts[matched..]
  has_rebuilt = is_worth_rebuilding(unmatched.size + @changes.size, heap.size() + unmatched.size)
  if has_rebuilt {
    for insert in unmatched {
      reply(insert.slot, :inserted(heap.push_unordered(insert.item)))
    }

    for change in @changes {
      reply(change.slot, :changed(heap.change_unordered(change.ticket, change.priority)))
    }

    heap.rebuild()
  } else {
    for insert in unmatched { reply(insert.slot, :inserted(heap.push(insert.item))) }
    for change in @changes {
      reply(change.slot, :changed(heap.change(change.ticket, change.priority)))
    }
  }

  @inserts.clear()
  @removers.clear()
  @changes.clear()
  Work { matched, has_rebuilt }
}

// Gives each remover the best item that's left, whether that's in the heap or among the inserts.
// Returns the number that came from the inserts. Those after that many are still to be answered.
fn Batch.serve_removers(edit self, edit heap: IndexedHeap, reply: fn(Int, Answer)) -> Size {
  if @removers.size > 0 and @inserts.size > 1 { @inserts.sort_by(insert => insert.item.priority) }

  var matched: Size = 0
  for remover in @removers {
    if @inserts.get(matched) is some(best) and not heap.outranks(best.item.priority) {
      reply(remover, :removed(best.item))
      reply(best.slot, :inserted(heap.spent_ticket(best.item)))
      matched += 1
      continue
    }

    reply(remover, :removed(heap.top()))
    if heap.size() > 0 { heap.drop_top() }
  }

  matched
}
