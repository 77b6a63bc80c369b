// The callers that are waiting for an item. A caller is named by its slot.
//
// Nothing is ever set aside for a waiter. They're all woken, and each looks for itself. So one that
// gives up, is stopped or can't get a core keeps nothing from the others.
import tasks

pub type Waiters {
  // What they sleep on.
  pub readonly bell: tasks.Notify,
  // The unit of work that each one is in.
  pub readonly slots: Map<Int, tasks.UnitId> = Map(),
  // Whether any may have gone to sleep since the bell last rang.
  pub readonly has_sleepers: Bool = false,
}
  claim if @has_sleepers { not @slots.is_empty() }
  claim every method { @bell == old @bell }

pub fn Waiters.new() -> Waiters {
  claim result.slots.is_empty()

  Waiters { bell: tasks.Notify.new() }
}

// Notes that this caller is going to sleep. It may have been waiting already.
pub fn Waiters.add(edit self, slot: Int) {
  claim @has_sleepers
  claim every other: Int {
    @slots.has(other) == (other == slot or (old @slots).has(other))
  }

  @slots[slot] = tasks.current_unit()
  @has_sleepers = true
}

pub fn Waiters.remove(edit self, slot: Int) {
  claim @has_sleepers == (old @has_sleepers and not @slots.is_empty())
  claim every other: Int {
    @slots.has(other) == (other != slot and (old @slots).has(other))
  }

  _ = @slots.swap_remove(slot)
  if @slots.is_empty() { @has_sleepers = false }
}

// Whether this many are waiting. One that's stopped is only removed by its cleanup, which may run
// after the stop has been reported, so this asks whether each is still there.
pub fn Waiters.are_at_least(self, count: Int) -> Bool {
  claim if result { @slots.size >= count }

  @slots.size >= count and @slots.count((_, unit) => not unit.has_ended()) >= count
}

pub fn Waiters.wake(edit self) {
  claim not @has_sleepers and identical(@slots, old @slots)
  claim if old @has_sleepers { ring(@bell) called }

  if @has_sleepers { ring(@bell) }
  @has_sleepers = false
}

// A claim can ask whether this was called, and can't ask that of `wake_all`.
fn ring(bell: tasks.Notify) { bell.wake_all() }
