// A priority queue that many threads share by flat combining.
//
// Each thread joins the queue, and gets a slot in which to post its requests. Whichever one takes
// the combiner's role answers all that are posted, while the others watch their own slots.

pub module

part shelf

import shared_memory { Words }
import tasks
import ./core/batch { Answer, Request }
import ./core/heap { Ticket }
import ./core/slots { Role, Slots }
import ./core/stats
import ./core/store { Store }

// A smaller priority outranks a larger one. The value is the caller's own, such as an id.
pub type Item = heap.Item

pub type Stats = stats.Stats

// An Int that's at least 1.
pub type Limit = store.Limit

pub data Options {
  // How many callers may have joined at once. Each takes 128 bytes.
  max_callers: Limit = 256,
  // How many batches a combiner may serve before it gives up its role.
  max_batches: Limit = 2,
  // How many times a caller looks for its answer, about 25 ns apart, before it blocks.
  max_spins: Size = 1024,
}

// Holds the heaps. One `with Heaps = new_heaps()` around all the threads serves any number of
// queues, and each has to be used under the `with` that it was made in.
pub locked port Heaps = Shelf

pub fn new_heaps() -> List<Shelf> { List.filled_by(shelf_count, _ => Shelf.new()) }

pub unique type Queue { shelf: Int, key: Key, words: Words, options: Options }
  cleanup Heaps.close(shelf, key)

// One thread's or task's way in to a queue. Dropping it frees its slot.
pub unique type Caller {
  queue: read Queue,
  shelf: Int,
  key: Key,
  slot: Int,
  // False if another caller served this one's last request.
  served_itself: Bool,
} cleanup Heaps.leave(shelf, key, slot)

// Names an inserted item. Any caller of the same queue may use it.
pub type Handle { queue: Key, ticket: Ticket }

pub Handle is Equal

pub data NoMemory { max_callers: Int }
pub data NoFreeSlot { max_callers: Int }

pub NoMemory is Shown {
  fn text(self) -> Text {
    "there's no memory for a queue whose max_callers is {@max_callers}"
  }
}

pub NoFreeSlot is Shown {
  fn text(self) -> Text {
    "the queue has no free slot, as its max_callers is {@max_callers}"
  }
}

// Returns an empty queue. Pass `shared_memory.new_words`, which a package may not call by itself.
pub fn Queue.new(new_words: fn(Size) -> Words?, options: Options = Options {}) -> Queue
    fails NoMemory uses Heaps, SharedWords, tasks {
  Options { max_callers, max_batches, .. } = options
  words = slots.allocate(max_callers, new_words) else fail NoMemory { max_callers }
  shelf = Heaps.pick_shelf(0)
  key = tasks.Notify.new()
  Heaps.open(shelf, key, max_callers, max_batches)
  Queue { shelf, key, words, options }
}

// Takes the queue's lock, so keep a Caller for as long as the thread has calls to make.
pub fn Queue.join(self) -> Caller fails NoFreeSlot uses Heaps {
  :admitted(slot) = found(Heaps.join(@shelf, @key, @words))
    else fail NoFreeSlot { max_callers: @options.max_callers }

  Caller { queue: self, shelf: @shelf, key: @key, slot, served_itself: true }
}

// Returns the number of items. It takes the queue's lock, so keep it out of a busy loop.
pub fn Queue.size(self) -> Size uses Heaps { found(Heaps.size(@shelf, @key)) }

// Returns the counts since the queue was made, as they stood between two turns. It takes the
// queue's lock too.
pub fn Queue.stats(self) -> Stats uses Heaps { found(Heaps.stats(@shelf, @key)) }

pub fn Caller.insert(edit self, priority: Int, value: Int) -> ignorable Handle
    uses Heaps, SharedWords, tasks {
  :inserted(ticket) = @call(:insert(Item { priority, value })) else panic(wrong_answer)
  Handle { queue: @key, ticket }
}

// Removes an item that no other outranks. If the queue is empty, it returns none without waiting
// for one.
pub fn Caller.remove(edit self) -> Item? uses Heaps, SharedWords, tasks {
  :removed(item) = @call(:remove) else panic(wrong_answer)
  item
}

// Raises or lowers an item's priority. Returns false, and changes nothing, if the item isn't in
// this queue.
pub fn Caller.change_priority(edit self, handle: Handle, priority: Int) -> Bool
    uses Heaps, SharedWords, tasks {
  if handle.queue != @key { return false }
  :changed(was_found) = @call(:change(handle.ticket, priority)) else panic(wrong_answer)
  was_found
}

const wrong_answer = "a slot doesn't hold the answer to its request"

// A waiting caller looks at the role only this often, because each look takes the role's cache line
// from the combiner.
const spins_per_look = 32

// Posts a request, and returns once this caller or another has served it.
inline fn Caller.call(edit self, request: Request) -> Answer {
  board = Slots { words: @queue.words }
  board.post(@slot, request)

  // The heap is in the last combiner's cache, and moving it costs more than serving a request. So
  // that caller takes the role at once, and others only when it has gone unused between two looks.
  var has_role = @served_itself and board.take_role(board.role()), spins = 0, seen: Role? = none
  @served_itself = false
  while not has_role and spins < @queue.options.max_spins {
    shared_memory.pause()
    if board.answer_in(@slot) is some(answer) { return answer }
    spins += 1
    if spins % spins_per_look == 0 {
      has_role = seen is some(role) and board.take_role(role)
      seen = board.role()
    }
  }

  // It's the lock that keeps two combiners apart, and the role only saves callers from queueing for
  // it. So one that's tired of spinning can go ahead without the role, and sleep until the lock is
  // free. If it then serves a batch, it frees the role too, in case the holder has been stopped.
  has_served = found(Heaps.combine(@shelf, @key, @queue.words, @slot))
  @served_itself = has_served
  if has_role or has_served { board.give_up_role() }
  board.answer_in(@slot) else panic(wrong_answer)
}

fn found<T: Owned>(take result: T?) -> T {
  result else panic("a queue was used outside the `with Heaps` that it was made in")
}
