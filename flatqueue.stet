// A priority queue that many threads share by flat combining.
//
// Each thread joins the queue, and gets a slot in which to post its requests. Whichever one takes
// the combiner's role answers all that are posted, while the others watch their own slots.

pub module

part shelf

import shared_memory { Words }
import tasks
import ./core/batch { Answer, Request }
import ./core/heap { Ticket }
import ./core/slots { Role, Slots }
import ./core/stats
import ./core/store { Store }

// A smaller priority outranks a larger one. The value is the caller's own, such as an id.
pub type Item = heap.Item

pub type Stats = stats.Stats

// An Int that's at least 1.
pub type Limit = store.Limit

pub data Options {
  // How many callers may have joined at once. Each takes 128 bytes.
  max_callers: Limit = 256,
  // How many batches a combiner may serve before it gives up its role. One was fastest on 4
  // cores, as the combiner's next request then joins the next batch.
  max_batches: Limit = 1,
  // How many times a caller looks for its answer, about 25 ns apart, before it naps.
  max_spins: Size = 1024,
}

// Holds the heaps. One `with Heaps = new_heaps()` around all the threads serves any number of
// queues, and each has to be used under the `with` that it was made in.
pub locked port Heaps = Shelf

pub fn new_heaps() -> List<Shelf> { List.filled_by(shelf_count, _ => Shelf.new()) }

pub unique type Queue { shelf: Int, key: Key, words: Words, options: Options }
  cleanup Heaps.close(shelf, key)

// One thread's or task's way in to a queue. Dropping it frees its slot.
pub unique type Caller {
  queue: read Queue,
  shelf: Int,
  key: Key,
  slot: Int,
  // False if another caller served this one's last request.
  served_itself: Bool,
} cleanup Heaps.leave(shelf, key, slot)

// Names an inserted item. Any caller of the same queue may use it.
pub type Handle { queue: Key, ticket: Ticket }

pub Handle is Equal

pub data NoMemory { max_callers: Int }
pub data NoFreeSlot { max_callers: Int }

pub NoMemory is Shown {
  fn text(self) -> Text {
    "there's no memory for a queue whose max_callers is {@max_callers}"
  }
}

pub NoFreeSlot is Shown {
  fn text(self) -> Text {
    "the queue has no free slot, as its max_callers is {@max_callers}"
  }
}

// Returns an empty queue. Pass `shared_memory.new_words`, which a package may not call by itself.
pub fn Queue.new(new_words: fn(Size) -> Words?, options: Options = Options {}) -> Queue
    fails NoMemory uses Heaps, SharedWords, tasks {
  Options { max_callers, max_batches, .. } = options
  words = slots.allocate(max_callers, new_words) else fail NoMemory { max_callers }
  shelf = Heaps.pick_shelf(0)
  key = tasks.Notify.new()
  Heaps.open(shelf, key, max_callers, max_batches)
  Queue { shelf, key, words, options }
}

// Takes the queue's lock, so keep a Caller for as long as the thread has calls to make.
pub fn Queue.join(self) -> Caller fails NoFreeSlot uses Heaps {
  :admitted(slot) = found(Heaps.join(@shelf, @key, @words))
    else fail NoFreeSlot { max_callers: @options.max_callers }

  Caller { queue: self, shelf: @shelf, key: @key, slot, served_itself: true }
}

// Returns the number of items. It takes the queue's lock, so keep it out of a busy loop.
pub fn Queue.size(self) -> Size uses Heaps { found(Heaps.size(@shelf, @key)) }

// Returns the counts since the queue was made, as they stood between two turns. It takes the
// queue's lock too.
pub fn Queue.stats(self) -> Stats uses Heaps { found(Heaps.stats(@shelf, @key)) }

pub fn Caller.insert(edit self, priority: Int, value: Int) -> ignorable Handle
    uses Heaps, SharedWords, tasks {
  :inserted(ticket) = @call(:insert(Item { priority, value })) else panic(wrong_answer)
  Handle { queue: @key, ticket }
}

// Removes an item that no other outranks. If the queue is empty, it returns none without waiting
// for one.
pub fn Caller.remove(edit self) -> Item? uses Heaps, SharedWords, tasks {
  :removed(item) = @call(:remove) else panic(wrong_answer)
  item
}

// Raises or lowers an item's priority. Returns false, and changes nothing, if the item isn't in
// this queue.
pub fn Caller.change_priority(edit self, handle: Handle, priority: Int) -> Bool
    uses Heaps, SharedWords, tasks {
  if handle.queue != @key { return false }
  :changed(was_found) = @call(:change(handle.ticket, priority)) else panic(wrong_answer)
  was_found
}

const wrong_answer = "a slot doesn't hold the answer to its request"

// A waiting caller looks at the role only this often, because each look takes the role's cache line
// from the combiner.
const spins_per_look = 32

// A nap is this long for each caller that's napping. Otherwise a crowd would wake so often that
// the combiner never got a core.
const nap_per_caller = 100us

// After naps of this long in all, a caller stops waiting for the role.
const patience = 100ms

// Posts a request, and returns once this caller or another has served it.
inline fn Caller.call(edit self, request: Request) -> Answer {
  board = Slots { words: @queue.words }
  board.post(@slot, request)

  // The heap is in the last combiner's cache, and moving it costs more than serving a request. So
  // only a caller that served itself last time goes straight for the role.
  has_role = @served_itself and board.take_role(board.role())
  is_served = not has_role and wait_to_be_served(board, @slot, @queue.options.max_spins)
  @served_itself = not is_served and found(Heaps.combine(@shelf, @key, @queue.words, @slot))
  board.answer_in(@slot) else panic(wrong_answer)
}

// Returns true once the request in `slot` has been answered, or false if the caller has to combine.
//
// By then the caller usually has the role. But it's the lock that keeps combiners apart, and the
// role only saves them from queueing for it. So a caller goes ahead without the role if it's
// canceled, or if it has waited so long that the holder may have been stopped.
inline fn wait_to_be_served(board: Slots, slot: Int, max_spins: Size) -> Bool {
  // The role is left to the last combiner unless it goes unused between two looks.
  var seen: Role? = none
  for spins in 1..=max_spins {
    shared_memory.pause()
    if not board.has_request(slot) { return true }
    if spins % spins_per_look == 0 {
      if seen is some(role) and board.take_role(role) { return false }
      seen = board.role()
    }
  }

  // The combiner is probably waiting for a core. Sleeping on the lock would free this one too, but
  // hundreds of threads that do so form a convoy, which is 30 times slower and doesn't clear.
  var napped = 0s
  while napped < patience and not board.take_role(board.role()) {
    nap = nap_per_caller * board.begin_nap()
    end = tasks.sleep(nap)
    board.end_nap()
    if not board.has_request(slot) { return true }
    if end is not :woke { break }
    napped += nap
  }

  false
}

fn found<T: Owned>(take result: T?) -> T {
  result else panic("a queue was used outside the `with Heaps` that it was made in")
}
