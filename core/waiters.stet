// The callers that are waiting for an item. A caller is named by its slot.
//
// Nothing is ever set aside for a waiter. It's woken, and looks for itself. So one that gives up,
// is stopped or can't get a core keeps nothing from the others.
//
// An item wakes one that *sleeps* on each core, since any core may be busy. That's too slow to do
// for every item, so those that find nothing *doze* for a short time. Dozers are called one at a
// time, and if the one that's called doesn't come, the rest soon wake by themselves.
//
// So each core's sleepers rely on one waiter there that's awake or dozing. Nothing says which core
// a waiter is on, so once any has left or gone to sleep, the next item rings on every core again.
// In a rush of items that would never end, so rush.stet has another rule for those.
import tasks
import ./rush { Gauge }

// A dozer waits on a key of its own.
pub type Rest = sleep | doze(tasks.Notify)

pub type Waiters {
  // What the sleepers wait on.
  pub readonly bell: tasks.Notify,
  // The unit of work that each waiter is in.
  pub readonly slots: Map<Int, tasks.UnitId> = Map(),
  // Those that went to sleep, and since then haven't looked or all been woken.
  pub readonly sleepers: Set<Int> = Set(),
  // Whether one has been woken on each core, and no waiter has left or gone to sleep since.
  pub readonly has_rung: Bool = false,
  pub readonly dozers: Map<Int, tasks.Notify> = Map(),
  // The dozers that were woken one to a core. Their number shows what that has cost lately.
  lookouts: Set<Int> = Set(),
  // The dozer that has been woken, and is yet to look.
  pub readonly called: Int? = none,
  pub readonly rush_gauge: Gauge,
}
  claim if @slots.is_empty() { @sleepers.is_empty() and @dozers.is_empty() }
  claim every slot in @sleepers { @slots.has(slot) }
  claim every slot, _ in @dozers { @slots.has(slot) }
  claim if @called is some(slot) { @slots.has(slot) }
  claim every method { @bell == old @bell }

// Whether every core with sleepers has been sent a wake, and if anyone is dozing, someone has been
// called.
pub spec fn Waiters.are_alerted(self) -> Bool {
  (@sleepers.is_empty() or @has_rung) and (@dozers.is_empty() or @called is not none)
}

pub fn Waiters.new() -> Waiters {
  claim result.slots.is_empty()

  Waiters { bell: tasks.Notify.new(), rush_gauge: Gauge.new() }
}

// Notes that this caller has looked, and is going to rest. It may have been waiting already.
pub fn Waiters.add(edit self, slot: Int, rest: Rest) {
  claim match rest {
    :sleep => @sleepers.has(slot) and not @has_rung
    :doze(key) => @dozers.get(slot) == key and @has_rung == old @has_rung
  }

  claim @called != slot
  claim every other: Int {
    @slots.has(other) == (other == slot or (old @slots).has(other))
      and (other == slot or @sleepers.has(other) == (old @sleepers).has(other))
  }

  @slots[slot] = tasks.current_unit()
  @end_doze(slot)
  match rest {
    :sleep => {
      @sleepers.add(slot)
      @has_rung = false
    }
    :doze(key) => {
      @dozers[slot] = key
      if @sleepers.swap_remove(slot) { @lookouts.add(slot) }
    }
  }
}

pub fn Waiters.remove(edit self, slot: Int) {
  claim @has_rung == (old @has_rung and not (old @slots).has(slot))
  claim every other: Int {
    @slots.has(other) == (other != slot and (old @slots).has(other))
      and @sleepers.has(other) == (other != slot and (old @sleepers).has(other))
  }

  @end_doze(slot)
  _ = @sleepers.swap_remove(slot)
  if @slots.swap_remove(slot) is not none { @has_rung = false }
}

fn Waiters.end_doze(edit self, slot: Int) {
  _ = @dozers.swap_remove(slot)
  _ = @lookouts.swap_remove(slot)
  if @called == slot { @called = none }
}

// Whether this many are waiting. One that's stopped is only removed by its cleanup, which may run
// after the stop has been reported, so this asks whether each is still there.
pub fn Waiters.are_at_least(self, count: Int) -> Bool {
  claim if result { @slots.size >= count }

  @slots.size >= count and @slots.count((_, unit) => not unit.has_ended()) >= count
}

// Says that there are this many items.
pub fn Waiters.alert(edit self, items: Size) {
  claim @are_alerted() and identical(@slots, old @slots)
  claim if (old @sleepers).is_empty() { @sleepers.is_empty() }
  claim if (old @dozers).is_empty() { @dozers.is_empty() }

  @rush_gauge.note_item(@dozers.size)
  @alert_sleepers(items)
  @call_dozer()
}

fn Waiters.alert_sleepers(edit self, items: Size) {
  claim @sleepers.is_empty() or @has_rung
  claim if @has_rung and not old @has_rung { ring_once_a_core(@bell) called }
  claim identical(@sleepers, old @sleepers) or ring(@bell) called

  if @sleepers.is_empty() or @has_rung { return }
  if rush.is_beginning(items, @lookouts.size) {
    ring(@bell)
    @sleepers.clear()
  } else {
    ring_once_a_core(@bell)
    @has_rung = true
  }
}

// One that has been stopped is passed over.
fn Waiters.call_dozer(edit self) {
  claim @dozers.is_empty() or @called is not none
  claim if @called is some(slot) and @called != old @called {
    (old @dozers).get(slot) is some(key) and ring(key) called
  }

  if @called is some(slot) and @slots[slot].has_ended() { @end_doze(slot) }
  while @called is none and not @dozers.is_empty() {
    invariant @called is none or @called == old @called
    invariant every slot, key in @dozers { (old @dozers).get(slot) == key }

    // The latest is the likeliest to be still on its core.
    slot = @dozers.key_at(@dozers.size - 1)
    if not @slots[slot].has_ended() {
      ring(@dozers[slot])
      @called = slot
      return
    }

    _ = @dozers.swap_remove(slot)
  }
}

pub fn Waiters.wake_all(edit self) {
  claim @sleepers.is_empty() and @dozers.is_empty() and identical(@slots, old @slots)
  claim ring(@bell) called and every _, key in old @dozers { ring(key) called }

  ring(@bell)
  @sleepers.clear()
  for _, key in @dozers { ring(key) }
  @dozers.clear()
}

// A claim can ask whether these were called, and can't ask that of Notify's methods.
fn ring(key: tasks.Notify) { key.wake_all() }

fn ring_once_a_core(bell: tasks.Notify) { bell.wake_one() }
