// How a waiting removal goes on, once it has found the queue empty.

part of flatqueue

// The request has been counted by now, so these looks go straight to the store.
fn Caller.await_item(self, limit: Duration) -> Removal {
  // It never looks again once it has taken an item, and is never a waiter if it has no time to
  // wait.
  claim before Pool.look_for_item(store, _, slot, will_wait) {
    store == @store
      and slot == @slot
      and (limit > 0s or not will_wait)
      and not Pool.look_for_item returned some(:item(_))
  }

  // Its answer is what it last found. If it gives up, that look has ended its wait.
  claim match result {
    :item(item) => last Pool.look_for_item returned some(:item(item))
    :finished => last Pool.look_for_item returned some(:finished)
    :timed_out | :canceled => last Pool.look_for_item(will_wait: false) returned some(:nothing)
  }

  // Yielding lets a cancel arrive, even if this caller never sleeps. But a task that kept yielding
  // after one would be stopped.
  if not tasks.is_canceled() and tasks.yield_now() and limit > 0s {
    // If this is the combiner, the next caller needn't wait to see that it's idle.
    Pool.leave(@desk, @key, @slot)

    var found: Found = :nothing
    _ = Pool.bell(@store).wait_until(limit, () => {
      found = @look_for_item(will_wait: true)
      found is not :nothing
    })

    if found is not :nothing { return removal_of(found) }
  }

  removal_of(@look_for_item(will_wait: false))
}

fn Caller.look_for_item(self, will_wait: Bool) -> Found {
  Pool.look_for_item(@store, @key, @slot, will_wait)
    else retry_with_trays(@store, @key, () => Pool.look_for_item(@store, @key, @slot, will_wait))
}

fn removal_of(last_look: Found) -> Removal {
  match last_look {
    :item(item) => :item(item)
    :finished => :finished
    :nothing => if tasks.is_canceled() { :canceled } else { :timed_out }
  }
}
