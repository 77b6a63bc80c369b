// How a queue or a caller gets one of the pool's lockers, and gives it back.

part of flatqueue

// The locker that lists the others.
const directory = 0

type Listing { vacant: List<Int>, leased: Map<Key, Int> }

internal type Purpose = desk(Options) | store(Options) | slot

// The right to one locker, which goes back to the pool when this is dropped. It's made before the
// locker is taken, so a caller that's stopped in between loses no place.
unique type Lease { id: Key } cleanup return_locker(id)

// Returns a locker that's now the queue's, and its number. Fails if none is vacant.
fn rent_locker(key: Key, purpose: Purpose) -> (Lease, Int) fails PoolFull {
  lease = Lease { id: tasks.Notify.new() }
  number = Pool.begin_lease(directory, lease.id) else fail PoolFull {}
  Pool.occupy(number, key, purpose)
  (lease, number)
}

// A cleanup that's stopped runs again, and by then the locker may be someone else's. So this goes
// by the lease, and not by the locker's number.
fn return_locker(lease_id: Key) {
  number = Pool.leased_number(directory, lease_id) else return
  Pool.vacate(number)
  Pool.end_lease(directory, lease_id)
}

internal fn Locker.begin_lease(edit self, _number: Int, lease_id: Key) -> Int? {
  edit listing = @listing()
  number = try listing.vacant.pop()
  listing.leased[lease_id] = number
  number
}

internal fn Locker.leased_number(self, _number: Int, lease_id: Key) -> Int? {
  @listing().leased.get(lease_id)
}

internal fn Locker.end_lease(edit self, _number: Int, lease_id: Key) {
  edit listing = @listing()
  if listing.leased.swap_remove(lease_id) is some(number) { listing.vacant.push(number) }
}

internal fn Locker.occupy(edit self, _number: Int, key: Key, purpose: Purpose) uses tasks {
  claim if purpose is :desk(options) {
    @contents is :desk(made)
      and made.max_batches == options.max_batches
      and made.max_solo_calls == options.max_solo_calls
  }

  @owner = key
  @contents = match purpose {
    :desk(options) => :desk(Desk.new(options.max_batches, options.max_solo_calls))
    :store(options) => :store(Box.of(Store.new(options.workers)))
    :slot => :slot(Slot { tray: Tray.new(), poster: tasks.current_unit() })
  }
}

internal fn Locker.vacate(edit self, _number: Int) {
  @owner = none
  @contents = :vacant
}
