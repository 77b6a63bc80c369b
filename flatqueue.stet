// A priority queue that many threads share by flat combining.
//
// Each thread joins the queue, and gets a slot in which to post its requests. Whichever one takes
// the combiner's role answers all that are posted, while the others watch their own slots. An
// insert that nobody will want soon may be left in the slot, with no wait for an answer.

pub module

part combining, forwarding, holding, leases, napping, pool, slots, waiting

import tasks
import ./core/batch
import ./core/cells
import ./core/desk { Desk, Duty }
import ./core/heap
import ./core/receipts
import ./core/rush
import ./core/stats
import ./core/store { Store }
import ./core/tray { Tray }
import ./core/waiters

// So the claims on `Caller.call` cover every request and every batch.
claim never uses Pool.serve except [Caller.call]
claim never uses Pool.serve_solo except [Caller.call]
claim never uses Pool.remove_solo except [Caller.call]
claim never uses Pool.hold except [Caller.hold]
claim never uses Pool.change_held except [Caller.change_held]

// So those on `Caller.await_item` cover every look that a waiter makes.
claim never uses Pool.look_for_item except [Caller.await_item]

// A smaller priority outranks a larger one. The value is the caller's own, such as an id.
pub type Item = heap.Item

pub type Stats = stats.Stats

pub type Limit = desk.Limit

pub data Options {
  // How many batches a combiner may serve before it hands over its role. A call serves at most one.
  max_batches: Limit = 64,
  // How many of its own calls the combiner may serve alone between two batches. With 0, each call
  // serves all that are posted, which is fairer and several times slower.
  max_solo_calls: Size = 256,
  // How many times a caller polls for its answer, about 200 ns apart, before it naps. It's rounded
  // up to a multiple of 16. A call naps once at most, and only if its caller has been calling
  // often.
  max_polls: Size = 32,
  // How many solo inserts a caller may leave in its own slot, to be added to the heap in bulk. They
  // count as in the queue at once. With 0, each goes straight to the heap.
  max_held_inserts: u16 = 1024,
  // If this is given, the queue closes itself when it's empty and this many callers are waiting in
  // `remove_or_wait`. Insert the first items before the workers start.
  workers: Limit? = none,
}

// Holds what the threads share. One `with Pool = new_pool()` around all of them serves any number
// of queues, and each has to be used under the `with` that it was made in.
pub locked port Pool = Locker

// A queue takes two of the pool's places, and a caller takes one.
pub fn new_pool(places: Size = 512) -> List<Locker> {
  // The lowest numbers go first, since only the first 128 lockers are sure not to share a lock.
  vacant = List.filled_by(places, n => places - n)
  var lockers = List.filled_by(places + 1, _ => Locker.new(:vacant))
  lockers[directory] = Locker.new(:listing(Listing { vacant, leased: Map() }))
  lockers
}

pub unique type Queue { key: Key, desk: Int, store: Int, options: Options, leases: [Lease; 2] }

// One thread's or task's way in to a queue. Dropping it frees its slot, and its role if it's the
// combiner.
pub unique type Caller {
  queue: read Queue,
  key: Key,
  desk: Int,
  store: Int,
  slot: Int,
  lease: Lease,
  solo: SoloCalls = SoloCalls {},
  pace: Pace = Pace {},
  holding: Holding,
  // What `pause` computes. It's kept so that the compiler doesn't skip the work.
  noise: u64 = 3,
} cleanup leave(desk, store, key, slot)

// Names an inserted item. Any caller of the same queue may use it.
pub type Handle { queue: Key, ticket: Ticket? }

pub Handle is Equal

// Whether the insert added nothing, since the queue was closed.
pub fn Handle.is_refused(self) -> Bool { @ticket is none }

// How a waiting removal ended.
pub type Removal =
  | item(Item)
  // The queue is closed and empty, so no item will ever come out.
  | finished
  // With these two, the queue is open and empty. If both apply, it's `canceled`.
  | timed_out
  | canceled

pub data Closed {}

pub Closed is Shown {
  fn text(self) -> Text { "the queue is closed" }
}

pub data PoolFull {}

pub PoolFull is Shown {
  fn text(self) -> Text { "the pool is full, so give new_pool more places" }
}

pub fn Queue.new(options: Options = Options {}) -> Queue fails PoolFull uses Pool, tasks {
  key = tasks.Notify.new()
  (desk_lease, desk_number) = rent_locker(key, :desk(options))
  (store_lease, store_number) = rent_locker(key, :store(options))
  Queue { key, desk: desk_number, store: store_number, options, leases: [desk_lease, store_lease] }
}

// Keep a Caller for as long as the thread has calls to make, since joining costs several calls.
pub fn Queue.join(self) -> Caller fails PoolFull uses Pool, tasks {
  if not Pool.belongs_to(@desk, @key) { panic(wrong_pool) }
  (lease, slot) = rent_locker(@key, :slot)
  holding = Holding { renew_at: inserts_per_permit(@options) }
  caller = Caller { queue: self, key: @key, desk: @desk, store: @store, slot, lease, holding }

  // The Caller comes first, so that its cleanup retires the slot if this task is stopped.
  Pool.skip_serials(slot, Pool.enroll(@store, slot))
  caller
}

// Returns the number of items. It holds up the combiner, so keep it out of a busy loop.
pub fn Queue.size(self) -> Size uses Pool {
  Pool.size(@store, @key) else retry_with_trays(@store, @key, () => Pool.size(@store, @key))
}

// Returns the counts since the queue was made, as they stood between two batches. It holds up the
// combiner too.
pub fn Queue.stats(self) -> Stats uses Pool {
  Pool.stats(@store, @key) else retry_with_trays(@store, @key, () => Pool.stats(@store, @key))
}

// Refuses every later insert, for good. The items that are in the queue stay. Closing it again does
// nothing.
pub fn Queue.close(self) uses Pool {
  claim Pool.close(@store, @key) returned some(_)

  Pool.close(@store, @key) else retry_with_trays(@store, @key, () => Pool.close(@store, @key))
}

// If the queue may be closed, ask the handle whether it `is_refused`, or use `insert_or_fail`.
pub inline fn Caller.insert(edit self, priority: Int, value: Int) -> ignorable Handle
    uses Pool, tasks {
  claim before Caller.call(_, request) {
    request == :insert(Item { priority, value }) and Caller.call never called
  }

  claim result.queue == old @key
  claim if result.ticket is some(ticket) {
    Caller.call returned :inserted(ticket)
  } else {
    Caller.call returned :refused
  }

  match @call(:insert(Item { priority, value })) {
    :inserted(ticket) => Handle { queue: @key, ticket }
    :refused => Handle { queue: @key, ticket: none }
    :removed(_) | :changed(_) | :withdrawn(_) => panic(wrong_answer)
  }
}

// Like `insert`, but it fails if the queue is closed, so a refusal can't go unnoticed.
pub inline fn Caller.insert_or_fail(edit self, priority: Int, value: Int) -> ignorable Handle
    fails Closed uses Pool, tasks {
  claim fails == (Caller.call returned :refused)

  handle = @insert(priority, value)
  if handle.is_refused() { fail Closed {} }
  handle
}

// Removes an item that no other outranks. If the queue is empty, it returns none without waiting
// for one.
pub inline fn Caller.remove(edit self) -> Item? uses Pool, tasks {
  claim before Caller.call(_, request) { request is :remove and Caller.call never called }
  claim Caller.call returned :removed(result)

  :removed(item) = @call(:remove) else panic(wrong_answer)
  item
}

// Like `remove`, but it sleeps while the queue is open and empty, until `limit` has passed or the
// task is canceled or past its deadline. With a limit of zero or less, it looks once.
pub inline fn Caller.remove_or_wait(edit self, limit: Duration = forever) -> Removal
    uses Pool, tasks {
  // It makes one request, and looks further only if that got nothing.
  claim Caller.call.calls.size == 1
  claim before Caller.await_item { Caller.remove returned none }
  claim (result is :item(item) and Caller.remove returned some(item))
    or Caller.await_item returned result

  if @remove() is some(item) { :item(item) } else { @await_item(limit) }
}

// Raises or lowers an item's priority. Returns false, and changes nothing, if the item isn't in
// this queue.
pub inline fn Caller.change_priority(edit self, handle: Handle, priority: Int) -> Bool
    uses Pool, tasks {
  claim before Caller.call(_, request) {
    handle.queue == old @key
      and handle.ticket is some(ticket)
      and request == :change(ticket, priority)
      and Caller.call never called
  }

  claim if handle.queue == old @key and not handle.is_refused() {
    Caller.call returned :changed(result)
  } else {
    not result
  }

  if handle.queue != @key { return false }
  ticket = handle.ticket else return false
  :changed(was_found) = @call(:change(ticket, priority)) else panic(wrong_answer)
  was_found
}

// Takes an item back, wherever it stands, and returns it with the priority that it has now. Returns
// none, and changes nothing, if the item isn't in this queue.
pub inline fn Caller.withdraw(edit self, handle: Handle) -> Item? uses Pool, tasks {
  claim before Caller.call(_, request) {
    handle.queue == old @key
      and handle.ticket is some(ticket)
      and request == :withdraw(ticket)
      and Caller.call never called
  }

  claim if handle.queue == old @key and not handle.is_refused() {
    Caller.call returned :withdrawn(result)
  } else {
    result is none
  }

  if handle.queue != @key { return none }
  :withdrawn(item) = @call(:withdraw(try handle.ticket)) else panic(wrong_answer)
  item
}

const wrong_answer = "a request got another kind of answer"
const wrong_pool = "a queue was used outside the `with Pool` that it was made in"

fn in_pool<T: Owned>(take result: T?) -> T { result else panic(wrong_pool) }
