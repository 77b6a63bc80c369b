// A priority queue whose items can be changed or withdrawn by a ticket. One thread uses it at a
// time.
//
// Sifting a large heap misses the cache at every level. So once there are many items, most of them
// wait unsorted in buckets, from which they come out in short sorted *runs*. The heap proper, which
// is `near`, has only those that arrived too late for the buckets.

part proofs/heap

import ./buckets { Buckets, is_sorted }
import ./cells { Cells, Reservation, Tag }
import ./model { Model }
import ./sifting { Entry, first_is_best, is_heap }

// Up to this size, sifting is as cheap as the buckets are.
const small_heap = 256

// A smaller priority outranks a larger one.
pub data Item { priority: Int, value: Int }

// Names one insert. It has the item as it was inserted, so that nothing has to find its entry.
pub data Ticket { tag: Tag, value: Int, first_priority: Int }

// An item on its way to the heap, whose priority may have changed since its ticket was made.
pub data Arrival { item: Item, first_priority: Int }

pub fn Arrival.of(item: Item) -> Arrival { Arrival { item, first_priority: item.priority } }

pub fn Arrival.is_changed(self) -> Bool { @item.priority != @first_priority }

pub fn Arrival.ticket(self, tag: Tag) -> Ticket {
  Ticket { tag, value: @item.value, first_priority: @first_priority }
}

// Nothing in the buckets outranks an entry in the run, which is used up only if they're empty. The
// run has no stale entries, and the first of `near` isn't one, so the top is in one of two places.
pub type IndexedHeap {
  // How many of the run's entries have left. It's all that most removals write to.
  taken: Size = 0,
  run: List<Entry> = [],
  near: List<Entry> = [],
  // How many of those that have left have had their cells freed.
  released: Size = 0,
  far: Buckets,
  cells: Cells,
}

// The items that the heap has, and the tickets of those that have left.
pub spec fn IndexedHeap.model(self) -> Model { @cells.model }

pub spec fn IndexedHeap.reservations(self) -> SpecMap<Int, Reservation> { @cells.reservations }

pub fn IndexedHeap.new() -> IndexedHeap {
  claim result.is_sound()
    and identical(result.model(), Model {})
    and result.reservations().is_empty()

  heap = IndexedHeap { far: Buckets.new(), cells: Cells.new() }
  heap
}

pub fn IndexedHeap.size(self) -> Size {
  claim if @is_complete() { result == @model().priorities.size() }

  @run.size - @taken + @near.size + @far.size - @cells.stale_count
}

// Returns an item that no other outranks.
pub fn IndexedHeap.top(self) -> Item? {
  claim result == @top_entry().map(entry => item_of(entry))
  claim if @is_sound() {
    if result is some(item) {
      @top_ticket() is some(ticket)
        and @model().holds(ticket, item)
        and @model().has_none_above(item.priority)
    } else {
      @model().priorities.is_empty()
    }
  }

  proof if @is_sound() { @top_is_best() }
  item_of(if @is_top_in_run() { @run[@taken] } else { try @near.first() })
}

// Whether some item outranks one with this priority.
pub fn IndexedHeap.outranks(self, priority: Int) -> Bool {
  proved require @is_sound()
  claim result == not @model().has_none_above(priority)

  @top() is some(top) and top.priority < priority
}

// Whether at least `count` items have this priority or a better one. For more than one, it looks
// only at the run, and so may wrongly return false.
pub fn IndexedHeap.surely_has(self, count: Size, priority: Int) -> Bool {
  require count > 0
  claim if result { @can_give(count, priority) }

  if count == 1 { return @top() is some(top) and top.priority <= priority }
  @taken + count <= @run.size and @run[@taken + count - 1].priority <= priority
}

// Returns a ticket for an item that never enters the heap.
pub fn IndexedHeap.spent_ticket(edit self, item: Item) -> Ticket {
  proved require @is_sound()
  claim @is_sound() and result.value == item.value and not (old self).model().has_issued(result)
  claim identical(@model(), (old self).model().with_item(result, item.priority).without(result))
  claim every count: Int {
    every priority: Int {
      @can_give(count, priority) == (old self).can_give(count, priority)
    }
  }

  tag = @cells.issue()
  @cells.note_insert(proof_only(Arrival.of(item)))
  @cells.note_removal(proof_only(entry_of(item, tag.cell)))
  @cells.release(tag.cell)
  prove every entry: Entry { @cells.state_of(entry) == (old @cells).state_of(entry) }
  Arrival.of(item).ticket(tag)
}

pub fn IndexedHeap.push(edit self, item: Item) -> Ticket {
  proved require @is_sound()
  claim @is_sound() and (old self).model().may_insert(item, result, @model())

  tag = @cells.issue()
  @add(@note_insert(Arrival.of(item), tag))
  Arrival.of(item).ticket(tag)
}

// Sets aside tags, from which someone else can make the tickets for up to `count` inserts.
pub fn IndexedHeap.reserve(edit self, count: Size) -> Reservation {
  proved require @is_sound()
  claim @is_sound() and not (old self).reservations().has(result.first_serial)
  claim identical(
    @reservations(),
    (old self).reservations().with_entry(result.first_serial, result),
  )

  @cells.reserve(count)
}

pub fn IndexedHeap.is_reserved(self, ticket: Ticket) -> Bool {
  proved require @is_sound()
  claim every _, reservation in @reservations() {
    if reservation.has(ticket.tag) { result }
  }

  @cells.is_reserved(ticket.tag)
}

// Ends a reservation, and adds the items that got its first tags. Until then, `change` and
// `withdraw` mustn't be given their tickets.
pub fn IndexedHeap.push_reserved(edit self, reservation: Reservation, items: [Arrival]) {
  proved require @is_sound() and @reservations().get(reservation.first_serial) == reservation
  claim @is_sound() and (old self).model().may_insert_held(reservation, items, @model())
  claim identical(@reservations(), (old self).reservations().without(reservation.first_serial))

  @cells.note_changes(reservation, items)
  @cells.release_unused(reservation, items.size)
  spec tags = @cells.blanks
  for index, arrival in items {
    invariant @lacks_only([]) and @is_in_order() and @cells.blanks == tags[index..]

    @add(@note_insert(arrival, reservation.tag(index)))
  }
}

// Estimates the priority that this many items outrank. For a small heap it's just the top one's.
pub fn IndexedHeap.priority_at_rank(self, rank: Size) -> Int? {
  proved require @is_sound()

  @far.priority_at_rank(rank) else @top()?.priority
}

// Removes the top item, if it has this priority or a better one.
pub inline fn IndexedHeap.pop_up_to(edit self, priority: Int) -> Item? {
  proved require @is_sound()
  claim @is_sound()
  claim (result is none) == (every _, other in (old self).model().priorities { other > priority })
  claim if result is some(item) {
    item.priority <= priority and (old self).model().may_remove(item, @model())
  } else {
    identical(self, old self)
  }

  top = try @top()
  if top.priority > priority { return none }
  @drop_top()
  top
}

pub inline fn IndexedHeap.drop_top(edit self) {
  proved require @is_sound() and @top_ticket() is not none
  claim @is_sound()
  claim (old self).top_ticket() is some(ticket)
    and identical(@model(), (old self).model().without(ticket))
  claim every count: Size {
    every priority: Int {
      if (old self).can_give(count + 1, priority) { @can_give(count, priority) }
    }
  }

  if @is_top_in_run() {
    @take_from_run()
    @run.prefetch(@taken + 6)
    @run.prefetch(@taken + 9)
    if @taken == @run.size { @begin_run() }
  } else {
    @drop_nearest()
  }
}

// Returns false, and changes nothing, if the ticket's item has left.
pub fn IndexedHeap.change(edit self, ticket: Ticket, priority: Int) -> Bool {
  proved require @is_sound()
  claim @is_sound() and (old self).model().may_change(ticket, priority, result, @model())

  @add(@supersede(ticket, priority) else return false)
  @drop_stale_entries()
  true
}

// Takes a ticket's item out, wherever it stands. Returns none, and changes nothing, if it has left.
pub fn IndexedHeap.withdraw(edit self, ticket: Ticket) -> Item? {
  proved require @is_sound()
  claim @is_sound() and (old self).model().may_withdraw(ticket, result, @model())

  @release_taken()
  cell = try @cells.find(ticket.tag)
  item = @cells.withdraw(ticket, cell)
  @drop_from_run(cell, proof_only([]))
  @drop_stale_entries()
  item
}

// Like `push`, but the heap is out of order until `rebuild` is called.
pub fn IndexedHeap.push_unordered(edit self, item: Item) -> Ticket {
  proved require @is_complete()
  claim @is_complete() and (old self).model().may_insert(item, result, @model())

  tag = @cells.issue()
  @add_unordered(@note_insert(Arrival.of(item), tag))
  Arrival.of(item).ticket(tag)
}

// Like `change`, but the heap is out of order until `rebuild` is called.
pub fn IndexedHeap.change_unordered(edit self, ticket: Ticket, priority: Int) -> Bool {
  proved require @is_complete()
  claim @is_complete() and (old self).model().may_change(ticket, priority, result, @model())

  @add_unordered(@supersede(ticket, priority) else return false)
  true
}

// Puts the heap in order, in time that's linear in its size.
pub fn IndexedHeap.rebuild(edit self) {
  proved require @is_complete()
  claim @is_sound() and identical(@model(), (old self).model())

  @rebuild_near()
  @drop_stale_entries()
}

// Whether to rebuild a heap of `size` items, of which `edits` are new or changed. A sift may cross
// every level, and a rebuild costs about as much as crossing one level for each item.
pub fn is_worth_rebuilding(edits: Size, size: Size) -> Bool {
  levels_below_top = size.bit_width() / 2
  edits > 1 and edits * levels_below_top > size
}

fn IndexedHeap.is_top_in_run(self) -> Bool {
  @taken < @run.size and (@near.is_empty() or @run[@taken].priority <= @near[0].priority)
}

// Returns the entry for a new item, whose tag has just been given out.
inline fn IndexedHeap.note_insert(edit self, arrival: Arrival, tag: Tag) -> Entry {
  proved require @lacks_only([]) and @cells.blanks.first() == tag
  proved require @cells.is_ready_for(arrival, tag.cell)
  claim @lacks_only([result]) and @cells.blanks == (old @cells.blanks)[1..]
  claim @cells.state_of(result) == :queued and @keeps_queued(old self)
  claim (old self).model().may_insert(arrival.item, arrival.ticket(tag), @model())

  @cells.note_insert(proof_only(arrival))
  entry_of(arrival.item, tag.cell)
}

inline fn IndexedHeap.add(edit self, entry: Entry) {
  proved require @lacks_only([entry]) and @cells.state_of(entry) == :queued and is_heap(@near)
  claim @lacks_only([]) and is_heap(@near)
  claim if (old self).is_in_order() { @is_in_order() }

  if entry.priority > @far.base { @far.add(entry) } else { @add_near(entry) }
}

fn IndexedHeap.add_unordered(edit self, entry: Entry) {
  proved require @lacks_only([entry])
  claim @lacks_only([])

  if entry.priority > @far.base { @far.add(entry) } else { @near.push(entry) }
}

fn IndexedHeap.add_near(edit self, entry: Entry) {
  proved require @lacks_only([entry]) and @cells.state_of(entry) == :queued and is_heap(@near)
  proved require entry.priority <= @far.base
  claim @lacks_only([]) and is_heap(@near)
  claim if (old self).is_in_order() { @is_in_order() }

  sifting.push(edit @near, entry)

  // Lowering the base may move every entry, so there have to be enough new ones to pay for that.
  if @near.size > max(small_heap, @far.size / 8) { @move_all_to_buckets() }
}

fn IndexedHeap.move_all_to_buckets(edit self) {
  proved require @lacks_only([]) and not @near.is_empty()
  claim @lacks_only([]) and @is_in_order()

  top = @top() else return
  @far.lower_base(top.priority)
  @far.add_all(@near.take())
  @far.add_all(@run[@taken..])
  @run.truncate(@taken)
  @begin_run()
}

// Has the run's next entry leave.
inline fn IndexedHeap.take_from_run(edit self) {
  proved require @lacks_only([]) and @taken < @run.size
  claim @lacks_only([]) and @taken == old @taken + 1
  claim (old @cells).ticket_at(@run[old @taken].cell) is some(ticket)
    and identical(@model(), (old self).model().without(ticket))
  claim if (old self).has_live_nearest() { @has_live_nearest() }

  spec entry = @run[@taken]
  prove @run[@taken..] == [entry] + @run[@taken + 1..]
  prove @run[@taken..].count_of(entry) == 1 and @near.count_of(entry) == 0
  prove @run[@taken + 1..].count_of(entry) == 0
  prove not @run[@taken + 1..].has(entry) and not @near.has(entry)
  @cells.note_removal(proof_only(entry))
  @taken += 1
}

fn IndexedHeap.drop_nearest(edit self) {
  proved require @lacks_only([]) and @is_in_order() and not @near.is_empty()
  claim @lacks_only([]) and @is_in_order()
  claim (old @cells).ticket_at((old @near)[0].cell) is some(ticket)
    and identical(@model(), (old self).model().without(ticket))

  prove @near.count_of(@near[0]) > 0 and @run[@taken..].count_of(@near[0]) == 0
  prove not @run[@taken..].has(@near[0])
  @cells.note_removal(proof_only(@near[0]))
  @cells.release(@near[0].cell)
  sifting.drop_first(edit @near)
  @skip_stale_near()
}

fn IndexedHeap.skip_stale_near(edit self) {
  proved require @lacks_only([]) and is_heap(@near)
  claim @lacks_only([]) and is_heap(@near) and @has_live_nearest()

  while @near.size > 0 {
    invariant @lacks_only([]) and is_heap(@near)

    prove @near.count_of(@near[0]) == 1 and @cells.entry_at(@near[0].cell) == @near[0]
    if @cells.keep_if_live(@near[0].cell) { return }
    sifting.drop_first(edit @near)
  }
}

fn IndexedHeap.begin_run(edit self) {
  proved require @lacks_only([]) and @taken == @run.size
  claim @lacks_only([]) and @keeps_queued(old self) and (@taken < @run.size or @far.size == 0)

  @release_taken()
  @run.clear()
  @taken = 0
  @released = 0
  while @run.is_empty() and @far.size > 0 {
    invariant @lacks_only([]) and @keeps_queued(old self)

    @far.take_run(edit @run, entry => @cells.prefetch(entry.cell))
    prove every entry in @run { @cells.count_of(entry) == 1 }
    if not @run.all(entry => @cells.is_live(entry.cell)) { @cells.drop_stale(edit @run) }
    prove every entry in @run {
      entry.priority <= @far.base and @cells.state_of(entry) == :queued
    }

    prove is_sorted(@run)
  }
}

fn IndexedHeap.release_taken(edit self) {
  proved require @lacks_only([])
  claim @lacks_only([]) and @keeps_queued(old self) and @released == @taken
  claim every entry: Entry { @cells.state_of(entry) != :taken }

  for at in @released..@taken {
    invariant every entry: Entry {
      @run[at..@taken].count_of(entry) == Int(@cells.state_of(entry) == :taken)
    }

    prove @cells.state_of(@run[at]) == :taken
    @cells.release(@run[at].cell)
  }

  @released = @taken
}

// Drops an item's entry or makes it stale, and returns the entry to add in its place.
fn IndexedHeap.supersede(edit self, ticket: Ticket, priority: Int) -> Entry? {
  proved require @is_complete()
  claim @cells.blanks.is_empty()
  claim (old self).model().may_change(ticket, priority, result is not none, @model())
  claim if result is some(entry) {
    @lacks_only([entry]) and @cells.state_of(entry) == :queued
  } else {
    @lacks_only([]) and @keeps_queued(old self) and @run == old @run
  }

  @release_taken()
  old_cell = try @cells.find(ticket.tag)
  cell = @cells.move(ticket, old_cell, priority)
  entry = Entry { priority, value: ticket.value, cell }
  @drop_from_run(old_cell, proof_only([entry]))
  entry
}

// Drops the entry of a cell that has just gone stale, if it's in the run.
inline fn IndexedHeap.drop_from_run(edit self, cell: Size, missing: ProofOnly<List<Entry>>) {
  proved require @accounts_for(missing)
  proved require @cells.entry_at(cell) is some(entry) and @cells.state_of(entry) == :stale
  proved require every entry in @run[@taken..] {
    entry.cell == cell or @cells.state_of(entry) == :queued
  }

  claim @lacks_only(missing) and @keeps_queued(old self)

  spec rest = @run[@taken..]
  if @run[@taken..].find_where(other => other.cell == cell) is some(at) {
    spec stale = rest[at]
    prove @cells.entry_at(cell) == stale and rest.count_of(stale) == 1
    @run.remove(@taken + at)
    prove every other: Entry {
      @run[@taken..].count_of(other) == rest.count_of(other) - Int(other == stale)
    }

    prove every other in @run[@taken..] { other != stale and rest.has(other) }
    prove every other in @run[@taken..] { @cells.count_of(other) == 1 and other.cell != cell }
    @cells.release_stale(cell)
  }
}

// Keeps stale entries off the top, and from piling up.
fn IndexedHeap.drop_stale_entries(edit self) {
  proved require @lacks_only([]) and is_heap(@near)
  claim @lacks_only([]) and @is_in_order()

  if @cells.stale_count > max(@size(), small_heap) / 2 {
    @far.drop_stale(edit @cells)
    prove @lacks_only([])
    @cells.drop_stale(edit @near)
    @rebuild_near()
  }

  @skip_stale_near()
  if @taken == @run.size { @begin_run() }
}

fn IndexedHeap.rebuild_near(edit self) {
  proved require @lacks_only([])
  claim @lacks_only([]) and is_heap(@near)

  sifting.rebuild(edit @near)
}

fn item_of(entry: Entry) -> Item { Item { priority: entry.priority, value: entry.value } }

fn entry_of(item: Item, cell: Size) -> Entry {
  Entry { priority: item.priority, value: item.value, cell }
}
