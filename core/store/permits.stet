// How the store lets slots hold inserts, and gets their trays back.

part of store

// The floor is put this many trays' worth of items from the top, or this fraction of the heap if
// that's less. Nearer, removals would soon reach it, and further, more inserts would fall below it.
const trays_above_floor = 8
const heap_fraction_above_floor = 4

// Lets a slot hold up to `capacity` inserts, unless there's a recall, or its last tray is still on
// its way here. A held insert can't be refused or wake anyone, so there are no permits either once
// the queue is closed, or while it has waiters.
pub fn Store.grant_permit(edit self, slot: Int, capacity: Size) -> Permit? {
  require capacity > 0
  claim (result is not none)
    == (not @is_closed
      and @waiters.by_slot.is_empty()
      and (old @recalls).is_empty()
      and not (old @permits).has(slot))
  claim if result is some(permit) {
    @permits.get(slot) == permit
  } else {
    identical(self, old self)
  }

  claim every other: Int {
    other == slot or @permits.get(other) == (old @permits).get(other)
  }

  if @is_closed or not @waiters.by_slot.is_empty() { return none }
  if not @recalls.is_empty() or @permits.has(slot) { return none }
  rank = min(capacity * trays_above_floor, @heap.size() / heap_fraction_above_floor)
  floor = @heap.priority_at_rank(rank) else Int.min_value()
  permit = Permit { floor, cells: @heap.reserve(capacity) }
  @permits[slot] = permit
  @floor = min(@floor else floor, floor)
  permit
}

pub fn Store.permit_number(self, slot: Int) -> Int? { @permits.get(slot)?.cells.first_serial }

// Adds a closed tray's items to the heap, and ends its permit. Does nothing if that has been done.
pub fn Store.accept(edit self, slot: Int, bundle: Bundle) {
  claim if (old @permits).get(slot) is some(permit) and permit.cells.first_serial == bundle.number {
    (old self).model().may_insert_held(permit.cells, bundle.items, @model())
      and not @permits.has(slot)
      and @solo_calls == old @solo_calls + bundle.items.size + bundle.changes
      and @batch_stats == old @batch_stats
  } else {
    identical(self, old self)
  }

  claim every other: Int {
    other == slot or @permits.get(other) == (old @permits).get(other)
  }

  if @permit_number(slot) != bundle.number { return }
  permit = @permits.swap_remove(slot) else panic("the slot has a permit")
  @heap.push_reserved(permit.cells, bundle.items)
  @solo_calls += bundle.items.size + bundle.changes
  if @permits.all((_, other) => other.floor > permit.floor) {
    @floor = @permits.map((_, other) => other.floor).min()
  }
}

// Returns the slot and number of each permit whose floor the removals have reached.
pub fn Store.overdue_permits(self) -> List<(Int, Int)> {
  @permits.filter_map((slot, permit) => {
    if @heap.surely_has(1, permit.floor) { none } else { (slot, permit.cells.first_serial) }
  })
}

// This is a step of its own so that a caller can arrange to end its recall before beginning it.
pub fn Store.new_recall_id(edit self) -> Int {
  @last_recall_id += 1
  @last_recall_id
}

// Grants no more permits until the recall ends. Returns the slot and number of each that's out.
pub fn Store.begin_recall(edit self, id: Int) -> List<(Int, Int)> {
  claim @recalls.has(id)
  claim every slot, permit in @permits { result.has((slot, permit.cells.first_serial)) }

  @recalls.add(id)
  @permits.map((slot, permit) => (slot, permit.cells.first_serial))
}

pub fn Store.end_recall(edit self, id: Int) {
  claim every other: Int {
    @recalls.has(other) == (other != id and (old @recalls).has(other))
  }

  _ = @recalls.swap_remove(id)
}
