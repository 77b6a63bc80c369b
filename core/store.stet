// A queue's heap, and the record of what has been done to it.
import ./answers { Answers }
import ./batch { Answer, Batch, Request, serve_one }
import ./heap { IndexedHeap, Item }
import ./stats { Stats, count_batch, count_turn }
import ./tray { Bundle, Permit }

// The floor is put this many trays' worth of items from the top, or this fraction of the heap if
// that's less. Nearer, removals would soon reach it, and further, more inserts would fall below it.
const trays_above_floor = 8
const heap_fraction_above_floor = 4

// A request, and the slot that it's in. Each post to a slot has a higher serial number than the
// last, starting from 1.
pub data Posting { slot: Int, serial: Int, request: Request }
pub data Reply { slot: Int, serial: Int, answer: Answer }

// The latest request that a slot has had served.
type Receipt { serial: Int = 0, answer: Answer? = none }

pub type Store {
  // The lowest floor of any permit, so no item in a tray outranks it.
  floor: Int? = none,
  // This is apart from `stats` so that a removal writes to only one cache line.
  solo_calls: Size = 0,
  heap: IndexedHeap,
  // Each slot's permit, until its tray has been accepted.
  permits: Map<Int, Permit> = Map(),
  recalls: Set<Int> = Set(),
  last_recall_id: Int = 0,
  batch: Batch,
  // What the latest batch did.
  answers: Answers,
  // One for each slot. A combiner may be stopped before it has delivered its replies, and then the
  // next one brings the same requests again.
  receipts: List<Receipt>,
  stats: Stats,
}

pub fn Store.new() -> Store {
  Store {
    heap: IndexedHeap.new(),
    batch: Batch.new(),
    answers: Answers.new(),
    receipts: [],
    stats: Stats {},
  }
}

// These two return none until the trays have been recalled.
pub fn Store.size(self) -> Size? {
  if @permits.is_empty() { @heap.size() } else { none }
}

pub fn Store.counts(self) -> Stats? {
  if @permits.is_empty() { Stats { ..@stats, solo_calls: @solo_calls } } else { none }
}

// Serves a request that's in no slot. Returns none, and changes nothing, if the answer could depend
// on what's in a tray.
pub fn Store.serve_solo(edit self, request: Request) -> Answer? {
  if @needs_trays(request, 0) { return none }
  @solo_calls += 1
  serve_one(edit @heap, request)
}

// Serves the usual solo removal more quickly. Returns none, and changes nothing, for any other.
pub inline fn Store.remove_solo(edit self) -> Item? {
  item = try @heap.pop_up_to(@floor else Int.max_value())
  @solo_calls += 1
  item
}

// `earlier_removals` counts those that come before this request in its batch.
fn Store.needs_trays(self, request: Request, earlier_removals: Size) -> Bool {
  floor = @floor else return false
  match request {
    :insert(_) => false
    :remove => not @heap.surely_has(earlier_removals + 1, floor)
    :change(ticket, _) => @heap.is_reserved(ticket)
  }
}

// Lets a slot hold up to `capacity` inserts, unless there's a recall, or its last tray is still on
// its way here.
pub fn Store.grant_permit(edit self, slot: Int, capacity: Size) -> Permit? {
  require capacity > 0

  if not @recalls.is_empty() or @permits.has(slot) { return none }
  rank = min(capacity * trays_above_floor, @heap.size() / heap_fraction_above_floor)
  floor = @heap.priority_at_rank(rank) else Int.min_value()
  permit = Permit { floor, cells: @heap.reserve(capacity) }
  @permits[slot] = permit
  @floor = min(@floor else floor, floor)
  permit
}

pub fn Store.permit_number(self, slot: Int) -> Int? { @permits.get(slot)?.cells.first_serial }

// Adds a closed tray's items to the heap, and ends its permit. Does nothing if that has been done.
pub fn Store.accept(edit self, slot: Int, bundle: Bundle) {
  if @permit_number(slot) != bundle.number { return }
  permit = @permits.swap_remove(slot) else panic("the slot has a permit")
  @heap.push_reserved(permit.cells, bundle.items)
  @solo_calls += bundle.items.size + bundle.changes
  if @permits.all((_, other) => other.floor > permit.floor) {
    @floor = @permits.map((_, other) => other.floor).min()
  }
}

// Returns the slot and number of each permit whose floor the removals have reached.
pub fn Store.overdue_permits(self) -> List<(Int, Int)> {
  @permits.filter_map((slot, permit) => {
    if @heap.surely_has(1, permit.floor) { none } else { (slot, permit.cells.first_serial) }
  })
}

// This is a step of its own so that a caller can arrange to end its recall before beginning it.
pub fn Store.new_recall_id(edit self) -> Int {
  @last_recall_id += 1
  @last_recall_id
}

// Grants no more permits until the recall ends. Returns the slot and number of each that's out.
pub fn Store.begin_recall(edit self, id: Int) -> List<(Int, Int)> {
  @recalls.add(id)
  @permits.map((slot, permit) => (slot, permit.cells.first_serial))
}

pub fn Store.end_recall(edit self, id: Int) { _ = @recalls.swap_remove(id) }

// Serves the postings as the given batch of a turn, counting from 1. One that has been served
// before gets the same reply again, and changes nothing. It may refuse, as `serve_solo` does.
pub fn Store.serve(edit self, number_in_turn: Size, postings: [Posting]) -> List<Reply>? {
  var removals: Size = 0
  for posting in postings {
    if @needs_trays(posting.request, removals) { return none }
    removals += Int(posting.request is :remove)
  }

  count_turn(edit @stats, number_in_turn)
  for at, posting in postings {
    if posting.slot >= @receipts.size { @receipts.grow_to(posting.slot + 1, Receipt {}) }
    if posting.serial <= @receipts[posting.slot].serial { continue }
    @receipts[posting.slot] = Receipt { serial: posting.serial }
    @batch.add(at, posting.request)
  }

  size = @batch.size()
  if size > 0 {
    work = @batch.serve(edit @heap, edit @answers)
    for answered in @answers.list {
      // A stopped caller's request can share a batch with the next one in its slot.
      posting = postings[answered.slot]
      edit receipt = @receipts[posting.slot]
      if receipt.serial == posting.serial { receipt.answer = answered.answer }
    }

    count_batch(edit @stats, size, work)
  }

  postings.map(posting => @latest_reply(posting.slot))
}

fn Store.latest_reply(self, slot: Int) -> Reply {
  receipt = @receipts[slot]
  answer = receipt.answer else panic("a batch answers every request")
  Reply { slot, serial: receipt.serial, answer }
}
