// How inserts are left in a caller's tray, and how they get from there to the heap.

part of flatqueue

// A permit costs several calls, and may be recalled at once. So between two permits, a caller has
// to make enough inserts to fill this fraction of a tray.
const tray_fraction_per_permit = 32

// Other callers' removals may reach the next floor while one tray is being collected.
const tries_before_recall = 3

// What a caller knows of its own tray.
type Holding {
  // The tray may have been closed since this was granted.
  permit: Permit? = none,
  // While there's a permit, this counts only the inserts that were held.
  inserts_since_permit: Size = 0,
  // The count at which to ask for the next permit.
  renew_at: Size,
}

// Returns none if the item has to go to the store.
inline fn Caller.hold(edit self, item: Item) -> Ticket? {
  // No held item outranks the floor of the caller's latest permit.
  claim before Pool.hold(slot, _, held) {
    slot == old @slot
      and held == item
      and if Pool.grant_permit called {
        last Pool.grant_permit returned some(permit) and item.priority >= permit.floor
      } else {
        old @holding.permit is some(permit) and item.priority >= permit.floor
      }
  }

  // Its ticket has the next of that permit's tags.
  claim if result is some(ticket) {
    Pool.hold returned true
      and ticket.value == item.value
      and ticket.first_priority == item.priority
      and @holding.permit is some(permit)
      and permit.cells.has(ticket.tag)
      and ticket.tag.serial == permit.cells.first_serial + @holding.inserts_since_permit - 1
  }

  if @holding.inserts_since_permit >= @holding.renew_at { @renew_permit() }
  permit = @holding.permit else {
    @holding.inserts_since_permit += 1
    return none
  }

  if item.priority < permit.floor { return none }
  tag = permit.cells.tag(@holding.inserts_since_permit)
  if not Pool.hold(@slot, @key, item) {
    @hand_in_tray()
    return none
  }

  @holding.inserts_since_permit += 1
  Arrival.of(item).ticket(tag)
}

// Returns false if the change has to go to the store.
inline fn Caller.change_held(edit self, ticket: Ticket, priority: Int) -> Bool {
  claim before Pool.change_held(_, _, _, changed) {
    old @holding.permit is some(permit) and changed >= permit.floor
  }

  at = @place_in_tray(ticket) else return false
  may_stay = @holding.permit is some(permit) and priority >= permit.floor
  if may_stay and Pool.change_held(@slot, @key, at, priority) { return true }

  // Otherwise the store would have everyone's trays recalled.
  @hand_in_tray()
  false
}

fn Caller.place_in_tray(self, ticket: Ticket) -> Size? {
  (try @holding.permit).cells.index_of(ticket.tag)
}

// Otherwise a request for this item would have the store recall everyone's trays.
fn Caller.hand_in_tray_if_it_has(edit self, ticket: Ticket) {
  if @place_in_tray(ticket) is not none { @hand_in_tray() }
}

fn Caller.renew_permit(edit self) {
  @hand_in_tray()
  @holding.inserts_since_permit = 0
  capacity = @queue.options.max_held_inserts
  if capacity == 0 { return }
  permit = Pool.grant_permit(@store, @key, @slot, capacity) else return
  Pool.open_tray(@slot, permit.cells.first_serial, capacity)
  @holding.permit = permit
  @holding.renew_at = capacity
}

fn Caller.hand_in_tray(edit self) {
  if @holding.permit is not none { collect_own_tray(@store, @key, @slot) }
  @holding.permit = none
  @holding.renew_at = inserts_per_permit(@queue.options)
}

fn inserts_per_permit(options: Options) -> Size {
  options.max_held_inserts / tray_fraction_per_permit
}

// Anyone may do this, any number of times, and the store takes the items once.
fn collect_tray(store: Int, key: Key, slot: Int, number: Int) {
  claim before Pool.accept(to, from, bundle) {
    to == store and from == slot and Pool.close_tray(slot, key, number) returned some(bundle)
  }

  claim not Pool.close_tray returned some(_) or Pool.accept called

  if Pool.close_tray(slot, key, number) is some(bundle) { Pool.accept(store, slot, bundle) }
}

fn collect_own_tray(store: Int, key: Key, slot: Int) {
  if Pool.permit_number(store, key, slot) is some(number) { collect_tray(store, key, slot, number) }
}

// While one of these lasts, the store grants no permits.
unique type Recall { store: Int, id: Int } cleanup Pool.end_recall(store, id)

// Makes a call that the store has just refused.
fn retry_with_trays<T: Owned>(store: Int, key: Key, call: fn() -> T?) -> T {
  for _ in 0..tries_before_recall {
    for (slot, number) in in_pool(Pool.overdue_permits(store, key)) {
      collect_tray(store, key, slot, number)
    }

    if call() is some(result) { return result }
  }

  // That's usually enough. This always is, but it holds up every caller's inserts.
  recall = Recall { store, id: Pool.new_recall_id(store) }
  for (slot, number) in Pool.begin_recall(store, recall.id) {
    collect_tray(store, key, slot, number)
  }

  call() else panic("the store refused a call during a recall")
}

fn leave(desk: Int, store: Int, key: Key, slot: Int) {
  Pool.retire(store, key, slot, Pool.last_serial(slot))
  collect_own_tray(store, key, slot)
  Pool.leave(desk, key, slot)
}
