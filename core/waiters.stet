// The callers that are waiting for an item. A caller is named by its slot.
//
// Nothing is ever set aside for a waiter. It's woken, and looks for itself. So one that gives up,
// is stopped or can't get a core keeps nothing from the others.
//
// An item wakes all that *sleep*, since any one of them may be on a core that's busy. That's too
// slow to do for every item, so those that find nothing *doze* for a short time. Dozers are called
// one at a time, and if the one that's called doesn't come, the rest soon wake by themselves.
import tasks

// A dozer waits on a key of its own.
pub type Rest = sleep | doze(tasks.Notify)

pub type Waiters {
  // What the sleepers wait on.
  pub readonly bell: tasks.Notify,
  // The unit of work that each waiter is in.
  pub readonly slots: Map<Int, tasks.UnitId> = Map(),
  // Whether any may have gone to sleep since the bell last rang.
  pub readonly has_sleepers: Bool = false,
  pub readonly dozers: Map<Int, tasks.Notify> = Map(),
  // The dozer that has been woken, and is yet to look.
  pub readonly called: Int? = none,
}
  claim if @slots.is_empty() { not @has_sleepers and @dozers.is_empty() }
  claim every slot, _ in @dozers { @slots.has(slot) }
  claim if @called is some(slot) { @slots.has(slot) }
  claim every method { @bell == old @bell }

// Whether nobody is asleep, and if anyone is dozing, someone has been called.
pub spec fn Waiters.are_alerted(self) -> Bool {
  not @has_sleepers and (@dozers.is_empty() or @called is not none)
}

pub fn Waiters.new() -> Waiters {
  claim result.slots.is_empty()

  Waiters { bell: tasks.Notify.new() }
}

// Notes that this caller has looked, and is going to rest. It may have been waiting already.
pub fn Waiters.add(edit self, slot: Int, rest: Rest) {
  claim match rest {
    :sleep => @has_sleepers
    :doze(key) => @dozers.get(slot) == key and @has_sleepers == old @has_sleepers
  }

  claim @called != slot
  claim every other: Int {
    @slots.has(other) == (other == slot or (old @slots).has(other))
  }

  @slots[slot] = tasks.current_unit()
  @end_doze(slot)
  match rest {
    :sleep => @has_sleepers = true
    :doze(key) => @dozers[slot] = key
  }
}

pub fn Waiters.remove(edit self, slot: Int) {
  claim @has_sleepers == (old @has_sleepers and not @slots.is_empty())
  claim every other: Int {
    @slots.has(other) == (other != slot and (old @slots).has(other))
  }

  @end_doze(slot)
  _ = @slots.swap_remove(slot)
  if @slots.is_empty() { @has_sleepers = false }
}

fn Waiters.end_doze(edit self, slot: Int) {
  _ = @dozers.swap_remove(slot)
  if @called == slot { @called = none }
}

// Whether this many are waiting. One that's stopped is only removed by its cleanup, which may run
// after the stop has been reported, so this asks whether each is still there.
pub fn Waiters.are_at_least(self, count: Int) -> Bool {
  claim if result { @slots.size >= count }

  @slots.size >= count and @slots.count((_, unit) => not unit.has_ended()) >= count
}

// Says that there's an item. A dozer that has been stopped is passed over.
pub fn Waiters.alert(edit self) {
  claim @are_alerted() and identical(@slots, old @slots)
  claim if old @has_sleepers { ring(@bell) called }
  claim if @called is some(slot) and @called != old @called {
    (old @dozers).get(slot) is some(key) and ring(key) called
  }

  if @has_sleepers { ring(@bell) }
  @has_sleepers = false
  if @called is some(slot) and @slots[slot].has_ended() { @end_doze(slot) }
  while @called is none and not @dozers.is_empty() {
    invariant @called is none or @called == old @called
    invariant every slot, key in @dozers { (old @dozers).get(slot) == key }

    // The latest is the likeliest to be still on its core.
    slot = @dozers.key_at(@dozers.size - 1)
    if not @slots[slot].has_ended() {
      ring(@dozers[slot])
      @called = slot
      return
    }

    _ = @dozers.swap_remove(slot)
  }
}

pub fn Waiters.wake_all(edit self) {
  claim not @has_sleepers and @dozers.is_empty() and identical(@slots, old @slots)
  claim ring(@bell) called and every _, key in old @dozers { ring(key) called }

  ring(@bell)
  @has_sleepers = false
  for _, key in @dozers { ring(key) }
  @dozers.clear()
}

// A claim can ask whether this was called, and can't ask that of `Notify.wake_all`.
fn ring(key: tasks.Notify) { key.wake_all() }
