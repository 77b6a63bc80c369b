// How a waiting removal goes on, once it has found the queue empty.

part of flatqueue

// If a dozer is woken on a core that's busy, the others are this late at most. With a shorter
// time, idle waiters would be woken more often.
const doze_time = 50ms

// The request has been counted by now, so these looks go straight to the store.
fn Caller.await_item(self, limit: Duration) -> Removal {
  // It never looks again once it has taken an item, and is never a waiter if it has no time to
  // wait.
  claim before Pool.look_for_item(store, _, slot, rest) {
    store == @store
      and slot == @slot
      and (limit > 0s or rest is none)
      and not Pool.look_for_item returned some(:item(_))
  }

  // Its answer is what it last found. If it gives up, that look has ended its wait.
  claim match result {
    :item(item) => last Pool.look_for_item returned some(:item(item))
    :finished => last Pool.look_for_item returned some(:finished)
    :timed_out | :canceled => last Pool.look_for_item(rest: none) returned some(:nothing)
  }

  // Yielding lets a cancel arrive, even if this caller never sleeps. But a task that kept yielding
  // after one would be stopped.
  may_wait = not tasks.is_canceled() and tasks.yield_now() and limit > 0s
  if not may_wait { return removal_of(@look_for_item(rest: none)) }

  // If this is the combiner, the next caller needn't wait to see that it's idle.
  Pool.give_up_role(@desk, @slot)

  // Others on this core may be relying on it, and if it's stopped, they can't wait for its cleanup.
  signal = Pool.signal(@store)
  wake_if_stopped = signal.wake_one_at_end()
  var found = tasks.limit_waits(limit, () => @rest_until_found(signal))
  if found is :nothing { found = @look_for_item(rest: none) }
  wake_if_stopped.cancel()
  removal_of(found)
}

// Finds nothing only if the wait is interrupted, and then this caller is still a waiter.
fn Caller.rest_until_found(self, signal: tasks.Notify) -> Found {
  var rest: Rest = :sleep, gauge = RushGauge.new()
  loop {
    // No wake is missed, so long as nothing waits between the look and the rest.
    found = @look_for_item(rest)
    if found is not :nothing { return found }
    end = match rest {
      :sleep => signal.wait()
      :doze(own_signal) => own_signal.wait(doze_time)
    }

    if tasks.is_canceled() { return :nothing }
    gauge_before = replace(edit gauge, Pool.rush_gauge(@store))
    will_doze = end is :woke or gauge.shows_rush_since(gauge_before)
    rest = if will_doze { :doze(@lease.id) } else { :sleep }
  }
}

fn Caller.look_for_item(self, rest: Rest?) -> Found {
  Pool.look_for_item(@store, @key, @slot, rest)
    else retry_with_trays(@store, @key, () => Pool.look_for_item(@store, @key, @slot, rest))
}

fn removal_of(last_look: Found) -> Removal {
  match last_look {
    :item(item) => :item(item)
    :finished => :finished
    :nothing => if tasks.is_canceled() { :canceled } else { :timed_out }
  }
}
