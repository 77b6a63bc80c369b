// What the store does for a waiting removal.

part of store

// What a waiting removal finds when it looks.
pub type Found = item(Item) | finished | nothing

pub fn Store.signal(self) -> tasks.Notify { @waiters.signal }

pub fn Store.rush_gauge(self) -> rush.Gauge { @waiters.rush_gauge }

// Takes an item for a waiting removal. If there's nothing and the caller will rest, it's a waiter
// until its next look. It may refuse, as `serve_solo` does.
pub fn Store.look_for_item(edit self, slot: Int, rest: Rest?) -> Found? {
  claim if result is some(found) {
    (old self).model().may_find(@is_closed, found, @model())
      and if found is :item(item) {
        @trays_allow(:remove, :removed(item))
      } else {
        @permits.is_empty()
      }
  } else {
    identical(self, old self) and not @permits.is_empty()
  }

  claim if result is some(found) {
    if found is :nothing and rest is some(how) {
      Waiters.add(_, slot, how) called and @waiters.by_slot.has(slot)
    } else {
      not @waiters.by_slot.has(slot)
    }
  }

  claim every other: Int {
    other == slot or @waiters.by_slot.has(other) == (old @waiters.by_slot).has(other)
  }

  claim @forgets_no_other_sleeper(old self, slot)

  // It closes only when it's empty, and this caller makes up its number of waiting workers.
  claim if @is_closed and not old @is_closed {
    result is some(:finished)
      and rest is not none
      and @workers is some(workers)
      and @waiters.by_slot.size + 1 >= workers
      and Waiters.are_at_least(_, workers) returned true
  }

  // The last worker isn't left to sleep.
  claim if result is some(:nothing) and rest is not none and @workers is some(workers) {
    Waiters.are_at_least(_, workers) returned false
  }

  if @heap.pop_up_to(@floor else Int.max_value()) is some(item) {
    @waiters.remove(slot)
    wake_for_items(edit @waiters, @heap)
    return :item(item)
  }

  if not @permits.is_empty() { return none }
  if rest is some(how) and not @is_closed {
    @waiters.add(slot, how)
    is_last = @workers is some(workers) and @waiters.are_at_least(workers)
    if not is_last { return :nothing }
    _ = @close()
  }

  @waiters.remove(slot)
  if @is_closed { :finished } else { :nothing }
}

inline fn wake_for_items(edit waiters: Waiters, heap: IndexedHeap) {
  if not waiters.by_slot.is_empty() and heap.size() > 0 { waiters.wake_for_items(heap.size()) }
}

spec fn Store.forgets_no_other_sleeper(self, before: Store, slot: Int) -> Bool {
  waiters.wake(@waiters.signal) called or every other: Int {
    if before.waiters.is_asleep(other) { other == slot or @waiters.is_asleep(other) }
  }
}
