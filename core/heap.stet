// A priority queue whose items can be changed by a ticket. One thread uses it at a time.
//
// Sifting a large heap misses the cache at every level. So once there are many items, most of them
// wait unsorted in buckets, from which they come out in short sorted *runs*. The heap proper, which
// is `near`, has only those that arrived too late for the buckets.
import ./buckets { Buckets }
import ./cells { Cells, Reservation, Tag }
import ./sifting { Entry }

// Up to this size, sifting is as cheap as the buckets are.
const small_heap = 256

// A smaller priority outranks a larger one.
pub data Item { priority: Int, value: Int }

// Names one insert. It has the item's value so that a change needn't find the item's entry.
pub data Ticket { tag: Tag, value: Int }

// Nothing in the buckets outranks an entry in the run, which is used up only if they're empty. The
// run has no stale entries, and the first of `near` isn't one, so the top is in one of two places.
pub type IndexedHeap {
  // How many of the run's entries have left. It's all that most removals write to.
  taken: Size = 0,
  run: List<Entry> = [],
  near: List<Entry> = [],
  // How many of those that have left have had their cells freed.
  released: Size = 0,
  far: Buckets,
  cells: Cells,
}

pub fn IndexedHeap.new() -> IndexedHeap { IndexedHeap { far: Buckets.new(), cells: Cells.new() } }

pub fn IndexedHeap.size(self) -> Size {
  @run.size - @taken + @near.size + @far.size - @cells.stale_count
}

// Returns an item that no other outranks.
pub fn IndexedHeap.top(self) -> Item? {
  item_of(if @is_top_in_run() { @run[@taken] } else { try @near.first() })
}

// Whether some item outranks one with this priority.
pub fn IndexedHeap.outranks(self, priority: Int) -> Bool {
  @top() is some(top) and top.priority < priority
}

// Whether at least `count` items have this priority or a better one. For more than one, it looks
// only at the run, and so may wrongly return false.
pub fn IndexedHeap.surely_has(self, count: Size, priority: Int) -> Bool {
  require count > 0

  if count == 1 { return @top() is some(top) and top.priority <= priority }
  @taken + count <= @run.size and @run[@taken + count - 1].priority <= priority
}

// Returns a ticket for an item that never enters the heap.
pub fn IndexedHeap.spent_ticket(edit self) -> Ticket {
  tag = @cells.issue()
  @cells.release(tag.cell)
  Ticket { tag, value: 0 }
}

pub fn IndexedHeap.push(edit self, item: Item) -> Ticket {
  tag = @cells.issue()
  @add(entry_of(item, tag.cell))
  Ticket { tag, value: item.value }
}

// Sets aside tags, from which someone else can make the tickets for up to `count` inserts.
pub fn IndexedHeap.reserve(edit self, count: Size) -> Reservation { @cells.reserve(count) }

pub fn IndexedHeap.is_reserved(self, ticket: Ticket) -> Bool { @cells.is_reserved(ticket.tag) }

// Ends a reservation, and adds the items that got its first tags. Until then, `change` mustn't be
// given their tickets.
pub fn IndexedHeap.push_reserved(edit self, reservation: Reservation, items: [Item]) {
  @cells.release_unused(reservation, items.size)
  for index, item in items { @add(entry_of(item, reservation.tag(index).cell)) }
}

// Estimates the priority that this many items outrank. For a small heap it's just the top one's.
pub fn IndexedHeap.priority_at_rank(self, rank: Size) -> Int? {
  @far.priority_at_rank(rank) else @top()?.priority
}

// Removes the top item, if it has this priority or a better one.
pub inline fn IndexedHeap.pop_up_to(edit self, priority: Int) -> Item? {
  top = try @top()
  if top.priority > priority { return none }
  @drop_top()
  top
}

pub inline fn IndexedHeap.drop_top(edit self) {
  if @is_top_in_run() {
    @taken += 1
    @run.prefetch(@taken + 6)
    @run.prefetch(@taken + 9)
    if @taken == @run.size { @begin_run() }
  } else {
    @drop_nearest()
  }
}

// Returns false, and changes nothing, if the ticket's item has left.
pub fn IndexedHeap.change(edit self, ticket: Ticket, priority: Int) -> Bool {
  @add(@supersede(ticket, priority) else return false)
  @drop_stale_entries()
  true
}

// Like `push`, but the heap is out of order until `rebuild` is called.
pub fn IndexedHeap.push_unordered(edit self, item: Item) -> Ticket {
  tag = @cells.issue()
  @add_unordered(entry_of(item, tag.cell))
  Ticket { tag, value: item.value }
}

// Like `change`, but the heap is out of order until `rebuild` is called.
pub fn IndexedHeap.change_unordered(edit self, ticket: Ticket, priority: Int) -> Bool {
  @add_unordered(@supersede(ticket, priority) else return false)
  true
}

// Puts the heap in order, in time that's linear in its size.
pub fn IndexedHeap.rebuild(edit self) {
  sifting.rebuild(edit @near)
  @drop_stale_entries()
}

// Whether to rebuild a heap of `size` items, of which `edits` are new or changed. A sift may cross
// every level, and a rebuild costs about as much as crossing one level for each item.
pub fn is_worth_rebuilding(edits: Size, size: Size) -> Bool {
  levels_below_top = size.bit_width() / 2
  edits > 1 and edits * levels_below_top > size
}

fn IndexedHeap.is_top_in_run(self) -> Bool {
  @taken < @run.size and (@near.is_empty() or @run[@taken].priority <= @near[0].priority)
}

inline fn IndexedHeap.add(edit self, entry: Entry) {
  if entry.priority > @far.base { @far.add(entry) } else { @add_near(entry) }
}

fn IndexedHeap.add_unordered(edit self, entry: Entry) {
  if entry.priority > @far.base { @far.add(entry) } else { @near.push(entry) }
}

fn IndexedHeap.add_near(edit self, entry: Entry) {
  sifting.push(edit @near, entry)

  // Lowering the base may move every entry, so there have to be enough new ones to pay for that.
  if @near.size > max(small_heap, @far.size / 8) { @move_all_to_buckets() }
}

fn IndexedHeap.move_all_to_buckets(edit self) {
  top = @top() else return
  @far.lower_base(top.priority)
  for entry in @near.take() { @far.add(entry) }
  for entry in @run[@taken..] { @far.add(entry) }
  @begin_run()
}

fn IndexedHeap.drop_nearest(edit self) {
  @cells.release(@near[0].cell)
  sifting.drop_first(edit @near)
  @skip_stale_near()
}

fn IndexedHeap.skip_stale_near(edit self) {
  while @near.size > 0 and not @cells.keep_if_live(@near[0].cell) { sifting.drop_first(edit @near) }
}

fn IndexedHeap.begin_run(edit self) {
  @release_taken()
  @run.clear()
  @taken = 0
  @released = 0
  while @run.is_empty() and @far.size > 0 {
    @far.take_run(edit @run, entry => @cells.prefetch(entry.cell))
    if not @run.all(entry => @cells.is_live(entry.cell)) {
      @run.retain(entry => @cells.keep_if_live(entry.cell))
    }
  }
}

fn IndexedHeap.release_taken(edit self) {
  for entry in @run[@released..@taken] { @cells.release(entry.cell) }
  @released = @taken
}

// Drops an item's entry or makes it stale, and returns the entry to add in its place.
fn IndexedHeap.supersede(edit self, ticket: Ticket, priority: Int) -> Entry? {
  @release_taken()
  old_cell = try @cells.find(ticket.tag)
  cell = @cells.move(ticket, old_cell, proof_only(priority))
  if @run[@taken..].find_where(entry => entry.cell == old_cell) is some(at) {
    @run.remove(@taken + at)
    @cells.release_stale(old_cell)
  }

  Entry { priority, value: ticket.value, cell }
}

// Keeps stale entries off the top, and from piling up.
fn IndexedHeap.drop_stale_entries(edit self) {
  if @cells.stale_count > max(@size(), small_heap) / 2 {
    @far.drop_stale(edit @cells)
    @near.retain(entry => @cells.keep_if_live(entry.cell))
    sifting.rebuild(edit @near)
  }

  @skip_stale_near()
  if @taken == @run.size { @begin_run() }
}

fn item_of(entry: Entry) -> Item { Item { priority: entry.priority, value: entry.value } }

fn entry_of(item: Item, cell: Size) -> Entry {
  Entry { priority: item.priority, value: item.value, cell }
}
