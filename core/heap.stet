// A heap whose items can be changed by a ticket. One thread uses it at a time.
import ./cells { Cells, Tag }
import ./sifting { Entry }

// A smaller priority outranks a larger one.
pub data Item { priority: Int, value: Int }

// Names one insert. It has the item's value so that a change needn't find the item's entry.
pub data Ticket { tag: Tag, value: Int }

// The first entry is never stale.
pub type IndexedHeap { near: List<Entry>, cells: Cells }

pub fn IndexedHeap.new() -> IndexedHeap { IndexedHeap { near: [], cells: Cells.new() } }

pub fn IndexedHeap.size(self) -> Size { @near.size - @cells.stale_count }

// Returns an item that no other outranks.
pub fn IndexedHeap.top(self) -> Item? { item_of(try @near.first()) }

// Whether some item outranks one with this priority.
pub fn IndexedHeap.outranks(self, priority: Int) -> Bool {
  @top() is some(top) and top.priority < priority
}

// Returns a ticket for an item that never enters the heap.
pub fn IndexedHeap.spent_ticket(edit self) -> Ticket {
  tag = @cells.issue()
  @cells.release(tag.cell)
  Ticket { tag, value: 0 }
}

pub fn IndexedHeap.push(edit self, item: Item) -> Ticket {
  tag = @cells.issue()
  sifting.push(edit @near, entry_of(item, tag.cell))
  Ticket { tag, value: item.value }
}

pub fn IndexedHeap.drop_top(edit self) {
  @cells.release(@near[0].cell)
  sifting.drop_first(edit @near)
  @drop_stale_tops()
}

// Drops the top item and adds another.
pub fn IndexedHeap.replace_top(edit self, item: Item) -> Ticket {
  @drop_top()
  @push(item)
}

// Returns false, and changes nothing, if the ticket's item has left.
pub fn IndexedHeap.change(edit self, ticket: Ticket, priority: Int) -> Bool {
  entry = @supersede(ticket, priority) else return false
  sifting.push(edit @near, entry)
  @tidy()
  true
}

// Like `push`, but the heap is out of order until `rebuild` is called.
pub fn IndexedHeap.push_unordered(edit self, item: Item) -> Ticket {
  tag = @cells.issue()
  @near.push(entry_of(item, tag.cell))
  Ticket { tag, value: item.value }
}

// Like `change`, but the heap is out of order until `rebuild` is called.
pub fn IndexedHeap.change_unordered(edit self, ticket: Ticket, priority: Int) -> Bool {
  entry = @supersede(ticket, priority) else return false
  @near.push(entry)
  true
}

// Puts the heap in order, in time that's linear in its size.
pub fn IndexedHeap.rebuild(edit self) {
  @near.retain(entry => @cells.keep_if_live(entry.cell))
  sifting.rebuild(edit @near)
}

// Whether to rebuild a heap of `size` items, of which `edits` are new or changed. A sift may cross
// every level, and a rebuild costs about as much as crossing one level for each item.
pub fn is_worth_rebuilding(edits: Size, size: Size) -> Bool {
  levels_below_top = size.bit_width() / 2
  edits > 1 and edits * levels_below_top > size
}

// Makes an item's entry stale, and returns the entry to add in its place.
fn IndexedHeap.supersede(edit self, ticket: Ticket, priority: Int) -> Entry? {
  cell = try @cells.find(ticket.tag)
  Entry { priority, value: ticket.value, cell: @cells.move(ticket.tag, cell) }
}

// Keeps stale entries off the top, and from outnumbering the items.
fn IndexedHeap.tidy(edit self) {
  if @cells.stale_count > @size() { @rebuild() } else { @drop_stale_tops() }
}

fn IndexedHeap.drop_stale_tops(edit self) {
  while @near.size > 0 and not @cells.keep_if_live(@near[0].cell) { sifting.drop_first(edit @near) }
}

fn item_of(entry: Entry) -> Item { Item { priority: entry.priority, value: entry.value } }

fn entry_of(item: Item, cell: Size) -> Entry {
  Entry { priority: item.priority, value: item.value, cell }
}
