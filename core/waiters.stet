// The callers that are waiting for an item. A caller is named by its slot.
//
// Nothing is ever set aside for a waiter. It's woken, and looks for itself. So one that gives up,
// is stopped or can't get a core keeps nothing from the others.
//
// An item wakes one that *sleeps* on each core, since any core may be busy. That's too slow to do
// for every item, so those that find nothing *doze* for a short time. Dozers are woken one at a
// time, and if that one doesn't come, the rest soon wake by themselves.
//
// So each core's sleepers rely on one waiter there that's awake or dozing. Nothing says which core
// a waiter is on, so once any has left or gone to sleep, the next item wakes one on each core
// again. In a rush of items that would never end, so rush.stet has another rule for those.
import tasks
import ./rush { Gauge }

// A dozer waits on a signal of its own.
pub type Rest = sleep | doze(tasks.Notify)

pub type State =
  // It went to sleep in this generation. If that's an earlier one, it has been woken since.
  | slept_in(Size)
  | dozing
  // It's dozing too, and before that it was the one sleeper to be woken on its core.
  | lookout
  // It needs no wake: it's looking, or has been stopped, or the queue has closed.
  | awake

pub data Waiter { unit: tasks.UnitId, state: State }

pub type Waiters {
  pub readonly by_slot: Map<Int, Waiter> = Map(),
  // How many went to sleep in this generation, and how many are lookouts.
  pub readonly sleepers: Size = 0,
  lookouts: Size = 0,
  // The signal to send to each that's dozing, whether or not it's a lookout.
  pub readonly dozers: Map<Int, tasks.Notify> = Map(),
  // What the sleepers wait on.
  pub readonly signal: tasks.Notify,
  // Waking all of the sleepers begins a new generation, so that it needn't visit each.
  generation: Size = 0,
  // Whether a sleeper has been woken on each core, and no waiter has left or gone to sleep since.
  pub readonly has_woken_each_core: Bool = false,
  // The dozer that has been woken, and is yet to look.
  pub readonly woken_dozer: Int? = none,
  pub readonly rush_gauge: Gauge,
}
  claim @sleepers == @by_slot.count((_, waiter) => waiter.state == :slept_in(@generation))
  claim @lookouts == @by_slot.count((_, waiter) => waiter.state is :lookout)
  claim every slot: Int {
    @dozers.has(slot) == (@by_slot.get(slot)?.state is some(:dozing | :lookout))
  }
  claim every _, waiter in @by_slot {
    if waiter.state is :slept_in(generation) { generation <= @generation }
  }
  claim if @by_slot.is_empty() { @sleepers == 0 and @dozers.is_empty() }
  claim if @woken_dozer is some(slot) { @dozers.has(slot) }
  claim every method { @signal == old @signal }

// Whether this caller went to sleep, and since then hasn't looked or been woken with all the rest.
pub spec fn Waiters.is_asleep(self, slot: Int) -> Bool {
  @by_slot.get(slot) is some(waiter) and waiter.state == :slept_in(@generation)
}

pub spec fn Waiters.has_same_sleepers_as(self, before: Waiters) -> Bool {
  @sleepers == before.sleepers and every slot: Int { @is_asleep(slot) == before.is_asleep(slot) }
}

// Whether every core with sleepers has been sent a wake, and if anyone is dozing, one of them has
// been too.
pub spec fn Waiters.have_been_woken(self) -> Bool {
  (@sleepers == 0 or @has_woken_each_core) and (@dozers.is_empty() or @woken_dozer is not none)
}

// Whether the same callers are waiting, in whatever states.
pub spec fn Waiters.are_same_as(self, before: Waiters) -> Bool {
  @by_slot.size == before.by_slot.size
    and every slot: Int { @by_slot.get(slot)?.unit == before.by_slot.get(slot)?.unit }
}

pub fn Waiters.new() -> Waiters {
  claim result.by_slot.is_empty()

  Waiters { signal: tasks.Notify.new(), rush_gauge: Gauge.new() }
}

// Notes that this caller has looked, and is going to rest. It may have been waiting already.
pub fn Waiters.add(edit self, slot: Int, rest: Rest) {
  claim match rest {
    :sleep => @is_asleep(slot) and not @has_woken_each_core
    :doze(signal) =>
      @dozers.get(slot) == signal and @has_woken_each_core == old @has_woken_each_core
  }

  claim @woken_dozer != slot
  claim every other: Int {
    @by_slot.has(other) == (other == slot or (old @by_slot).has(other))
      and (other == slot or @is_asleep(other) == (old self).is_asleep(other))
  }

  was_asleep = @end_rest(slot)
  unit = tasks.current_unit()
  match rest {
    :sleep => {
      @by_slot[slot] = Waiter { unit, state: :slept_in(@generation) }
      @sleepers += 1
      @has_woken_each_core = false
    }
    :doze(signal) => {
      @by_slot[slot] = Waiter { unit, state: if was_asleep { :lookout } else { :dozing } }
      @dozers[slot] = signal
      @lookouts += Int(was_asleep)
    }
  }
}

pub fn Waiters.remove(edit self, slot: Int) {
  claim @sleepers <= old @sleepers and if (old @dozers).is_empty() { @dozers.is_empty() }
  claim @has_woken_each_core == (old @has_woken_each_core and not (old @by_slot).has(slot))
  claim every other: Int {
    @by_slot.has(other) == (other != slot and (old @by_slot).has(other))
      and @is_asleep(other) == (other != slot and (old self).is_asleep(other))
  }

  _ = @end_rest(slot)
  if @by_slot.swap_remove(slot) is not none { @has_woken_each_core = false }
}

// If this caller is a waiter, it's awake from now on. Returns whether it was asleep.
fn Waiters.end_rest(edit self, slot: Int) -> Bool {
  claim @are_same_as(old self) and @sleepers == old @sleepers - Int((old self).is_asleep(slot))
  claim if @by_slot.get(slot) is some(waiter) { waiter.state is :awake }
  claim @woken_dozer == if old @woken_dozer == slot { none } else { old @woken_dozer }
  claim every other: Int {
    other == slot
      or (@is_asleep(other) == (old self).is_asleep(other)
        and @dozers.get(other) == (old @dozers).get(other))
  }

  edit waiter = @by_slot.get(slot) else return false
  state = replace(edit waiter.state, :awake)
  was_asleep = state == :slept_in(@generation)
  @sleepers -= Int(was_asleep)
  @lookouts -= Int(state is :lookout)
  if state is :dozing | :lookout { _ = @dozers.swap_remove(slot) }
  if @woken_dozer == slot { @woken_dozer = none }
  was_asleep
}

// Whether this many are waiting. One that's stopped is only removed by its cleanup, which may run
// after the stop has been reported, so this asks whether each is still there.
pub fn Waiters.are_at_least(self, count: Int) -> Bool {
  claim if result { @by_slot.size >= count }

  @by_slot.size >= count and @by_slot.count((_, waiter) => not waiter.unit.has_ended()) >= count
}

// Wakes as few as will make sure that someone comes for these items.
pub fn Waiters.wake_for_items(edit self, items: Size) {
  claim @have_been_woken() and @are_same_as(old self)
  claim @has_same_sleepers_as(old self) or wake(@signal) called
  claim if old @sleepers == 0 { @sleepers == 0 }
  claim if (old @dozers).is_empty() { @dozers.is_empty() }

  @rush_gauge.note_item(@dozers.size)
  @wake_sleepers(items)
  @wake_dozer()
}

fn Waiters.wake_sleepers(edit self, items: Size) {
  claim @sleepers == 0 or @has_woken_each_core
  claim if @has_woken_each_core and not old @has_woken_each_core {
    wake_one_on_each_core(@signal) called
  }

  claim @has_same_sleepers_as(old self) or wake(@signal) called

  if @sleepers == 0 or @has_woken_each_core { return }
  if rush.is_beginning(items, @lookouts) {
    @wake_every_sleeper()
  } else {
    wake_one_on_each_core(@signal)
    @has_woken_each_core = true
  }
}

fn Waiters.wake_every_sleeper(edit self) {
  wake(@signal)
  @generation += 1
  @sleepers = 0
}

// Makes sure that one dozer is on its way. Any that has been stopped is passed over.
fn Waiters.wake_dozer(edit self) {
  claim @dozers.is_empty() or @woken_dozer is not none
  claim if @woken_dozer is some(slot) and @woken_dozer != old @woken_dozer {
    (old @dozers).get(slot) is some(signal) and wake(signal) called
  }

  claim @are_same_as(old self) and @has_same_sleepers_as(old self)

  while not @dozers.is_empty() {
    invariant @woken_dozer is none or @woken_dozer == old @woken_dozer
    invariant every slot, signal in @dozers { (old @dozers).get(slot) == signal }
    invariant @are_same_as(old self) and @has_same_sleepers_as(old self)
    decreases @dozers.size

    // The latest is the likeliest to be still on its core.
    slot = @woken_dozer else @dozers.key_at(@dozers.size - 1)
    if not @by_slot[slot].unit.has_ended() {
      if @woken_dozer is none { wake(@dozers[slot]) }
      @woken_dozer = slot
      return
    }

    _ = @end_rest(slot)
  }
}

pub fn Waiters.wake_all(edit self) {
  claim @sleepers == 0 and @dozers.is_empty() and @are_same_as(old self)
  claim wake(@signal) called and every _, signal in old @dozers { wake(signal) called }

  @wake_every_sleeper()
  if @dozers.is_empty() { return }
  for _, signal in @dozers { wake(signal) }
  for _, edit waiter in @by_slot { waiter.state = :awake }
  @dozers.clear()
  (@lookouts, @woken_dozer) = (0, none)
}

// A claim can ask whether these were called, and can't ask that of Notify's methods.
fn wake(signal: tasks.Notify) { signal.wake_all() }

fn wake_one_on_each_core(signal: tasks.Notify) { signal.wake_one() }
