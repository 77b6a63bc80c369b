// The callers that are waiting for an item. A caller is named by its slot.
//
// Nothing is ever set aside for a waiter. It's woken, and looks for itself. So one that gives up,
// is stopped or can't get a core keeps nothing from the others.
//
// An item wakes one that *sleeps* on each core, since any core may be busy. That's too slow to do
// for every item, so those that find nothing *doze* for a short time. Dozers are woken one at a
// time, and if that one doesn't come, the rest soon wake by themselves.
//
// So each core's sleepers rely on one waiter there that's awake or dozing. Nothing says which core
// a waiter is on, so once any has left or gone to sleep, the next item wakes one on each core
// again. In a rush of items that would never end, so rush.stet has another rule for those.
import tasks
import ./rush { Gauge }

// A dozer waits on a signal of its own.
pub type Rest = sleep | doze(tasks.Notify)

pub type Waiters {
  // What the sleepers wait on.
  pub readonly signal: tasks.Notify,
  // The unit of work that each waiter is in.
  pub readonly slots: Map<Int, tasks.UnitId> = Map(),
  // Those that went to sleep, and since then haven't looked or all been woken.
  pub readonly sleepers: Set<Int> = Set(),
  // Whether one has been woken on each core, and no waiter has left or gone to sleep since.
  pub readonly has_woken_each_core: Bool = false,
  pub readonly dozers: Map<Int, tasks.Notify> = Map(),
  // The dozers that were woken one to a core. Their number shows what that has cost lately.
  lookouts: Set<Int> = Set(),
  // The dozer that has been woken, and is yet to look.
  pub readonly woken_dozer: Int? = none,
  pub readonly rush_gauge: Gauge,
}
  claim if @slots.is_empty() { @sleepers.is_empty() and @dozers.is_empty() }
  claim every slot in @sleepers { @slots.has(slot) }
  claim every slot, _ in @dozers { @slots.has(slot) }
  claim if @woken_dozer is some(slot) { @slots.has(slot) }
  claim every method { @signal == old @signal }

// Whether every core with sleepers has been sent a wake, and if anyone is dozing, one of them has
// been too.
pub spec fn Waiters.have_been_woken(self) -> Bool {
  (@sleepers.is_empty() or @has_woken_each_core)
    and (@dozers.is_empty() or @woken_dozer is not none)
}

pub fn Waiters.new() -> Waiters {
  claim result.slots.is_empty()

  Waiters { signal: tasks.Notify.new(), rush_gauge: Gauge.new() }
}

// Notes that this caller has looked, and is going to rest. It may have been waiting already.
pub fn Waiters.add(edit self, slot: Int, rest: Rest) {
  claim match rest {
    :sleep => @sleepers.has(slot) and not @has_woken_each_core
    :doze(signal) =>
      @dozers.get(slot) == signal and @has_woken_each_core == old @has_woken_each_core
  }

  claim @woken_dozer != slot
  claim every other: Int {
    @slots.has(other) == (other == slot or (old @slots).has(other))
      and (other == slot or @sleepers.has(other) == (old @sleepers).has(other))
  }

  @slots[slot] = tasks.current_unit()
  @end_doze(slot)
  match rest {
    :sleep => {
      @sleepers.add(slot)
      @has_woken_each_core = false
    }
    :doze(signal) => {
      @dozers[slot] = signal
      if @sleepers.swap_remove(slot) { @lookouts.add(slot) }
    }
  }
}

pub fn Waiters.remove(edit self, slot: Int) {
  claim @has_woken_each_core == (old @has_woken_each_core and not (old @slots).has(slot))
  claim every other: Int {
    @slots.has(other) == (other != slot and (old @slots).has(other))
      and @sleepers.has(other) == (other != slot and (old @sleepers).has(other))
  }

  @end_doze(slot)
  _ = @sleepers.swap_remove(slot)
  if @slots.swap_remove(slot) is not none { @has_woken_each_core = false }
}

fn Waiters.end_doze(edit self, slot: Int) {
  _ = @dozers.swap_remove(slot)
  _ = @lookouts.swap_remove(slot)
  if @woken_dozer == slot { @woken_dozer = none }
}

// Whether this many are waiting. One that's stopped is only removed by its cleanup, which may run
// after the stop has been reported, so this asks whether each is still there.
pub fn Waiters.are_at_least(self, count: Int) -> Bool {
  claim if result { @slots.size >= count }

  @slots.size >= count and @slots.count((_, unit) => not unit.has_ended()) >= count
}

// Wakes as few as will make sure that someone comes for these items.
pub fn Waiters.wake_for_items(edit self, items: Size) {
  claim @have_been_woken() and identical(@slots, old @slots)
  claim if (old @sleepers).is_empty() { @sleepers.is_empty() }
  claim if (old @dozers).is_empty() { @dozers.is_empty() }

  @rush_gauge.note_item(@dozers.size)
  @wake_sleepers(items)
  @wake_dozer()
}

fn Waiters.wake_sleepers(edit self, items: Size) {
  claim @sleepers.is_empty() or @has_woken_each_core
  claim if @has_woken_each_core and not old @has_woken_each_core {
    wake_one_on_each_core(@signal) called
  }

  claim identical(@sleepers, old @sleepers) or wake(@signal) called

  if @sleepers.is_empty() or @has_woken_each_core { return }
  if rush.is_beginning(items, @lookouts.size) {
    wake(@signal)
    @sleepers.clear()
  } else {
    wake_one_on_each_core(@signal)
    @has_woken_each_core = true
  }
}

// One that has been stopped is passed over.
fn Waiters.wake_dozer(edit self) {
  claim @dozers.is_empty() or @woken_dozer is not none
  claim if @woken_dozer is some(slot) and @woken_dozer != old @woken_dozer {
    (old @dozers).get(slot) is some(signal) and wake(signal) called
  }

  if @woken_dozer is some(slot) and @slots[slot].has_ended() { @end_doze(slot) }
  while @woken_dozer is none and not @dozers.is_empty() {
    invariant @woken_dozer is none or @woken_dozer == old @woken_dozer
    invariant every slot, signal in @dozers { (old @dozers).get(slot) == signal }

    // The latest is the likeliest to be still on its core.
    slot = @dozers.key_at(@dozers.size - 1)
    if not @slots[slot].has_ended() {
      wake(@dozers[slot])
      @woken_dozer = slot
      return
    }

    _ = @dozers.swap_remove(slot)
  }
}

pub fn Waiters.wake_all(edit self) {
  claim @sleepers.is_empty() and @dozers.is_empty() and identical(@slots, old @slots)
  claim wake(@signal) called and every _, signal in old @dozers { wake(signal) called }

  wake(@signal)
  @sleepers.clear()
  for _, signal in @dozers { wake(signal) }
  @dozers.clear()
}

// A claim can ask whether these were called, and can't ask that of Notify's methods.
fn wake(signal: tasks.Notify) { signal.wake_all() }

fn wake_one_on_each_core(signal: tasks.Notify) { signal.wake_one() }
