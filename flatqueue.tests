import shared_memory { FakeWords }
import sim

with SharedWords = FakeWords.new(), Heaps = new_heaps()

fn new_queue(options: Options = Options {}) -> Queue { Queue.new(shared_memory.new_words, options) }

test "items come out best first, at the priorities that they have by then" {
  queue = new_queue()
  var caller = queue.join()
  late = caller.insert(Int.max_value(), -1)
  caller.insert(0, 2)
  early = caller.insert(-5, 3)
  expect caller.change_priority(late, Int.min_value()) and caller.change_priority(early, 5)
  expect queue.size() == 3
  expect caller.remove() == Item { priority: Int.min_value(), value: -1 }
  expect caller.remove() == Item { priority: 0, value: 2 }
  expect caller.remove() == Item { priority: 5, value: 3 }
  expect caller.remove() is none and queue.size() == 0
  expect not caller.change_priority(late, 1)
  expect queue.stats() == Stats { batch_sizes: [0, 10], turns: 10, longest_turn: 1 }
}

test "queues keep their items and handles apart, even when they share a lock" {
  queues = List.filled_by(shelf_count + 1, _ => new_queue(Options { max_callers: 1 }))
  expect queues[0].shelf == queues[shelf_count].shelf and queues[0].shelf != queues[1].shelf
  var first = queues[0].join(), last = queues[shelf_count].join()
  handle = first.insert(1, 10)
  last.insert(2, 20)
  expect not last.change_priority(handle, 0)
  expect last.remove() == Item { priority: 2, value: 20 } and last.remove() is none
  expect first.remove() == Item { priority: 1, value: 10 }
}

fn insert_as_new_caller(queue: Queue, value: Int) {
  var caller = queue.join()
  caller.insert(0, value)
}

test "a caller is refused only while every slot is taken" {
  queue = new_queue(Options { max_callers: 2 })
  var first = queue.join()
  for value in 0..5 { insert_as_new_caller(queue, value) }
  var second = queue.join()
  expect queue.join() fails NoFreeSlot { max_callers: 2 }
  expect first.remove() is not none and second.remove() is not none and queue.size() == 3
}

test "a queue isn't made without memory for its slots" {
  expect Queue.new(_ => none) fails NoMemory { max_callers: 256 }
  expect new_queue(Options { max_callers: Int.max_value() }) fails NoMemory { .. }
}

fn place_of_dropped_queue() -> (Int, Key) {
  queue = new_queue()
  insert_as_new_caller(queue, 1)
  (queue.shelf, queue.key)
}

test "dropping a queue frees its heap" {
  (number, key) = place_of_dropped_queue()
  expect Heaps.size(number, key) is none
}

test "a caller gets its answer even if the role's holder never comes back" {
  queue = new_queue()
  var caller = queue.join()
  board = Slots { words: queue.words }
  expect board.take_role(board.role())
  caller.insert(1, 10)
  expect queue.size() == 1 and board.take_role(board.role())
}

test "a caller that's past its deadline still gets its answer, and doesn't nap for it" {
  queue = new_queue()
  var caller = queue.join()
  caller.insert(1, 10)
  board = Slots { words: queue.words }
  expect board.take_role(board.role())
  start = Clock.monotonic()
  expect tasks.limit_waits(0s, () => caller.remove()) == Item { priority: 1, value: 10 }
  expect Clock.monotonic() - start < patience
}

test "a caller that was served by another takes the role once it's idle, and gives it up" {
  queue = new_queue(Options { max_spins: Size.largest() })
  var caller = queue.join()
  caller.served_itself = false
  caller.insert(1, 10)
  expect caller.served_itself and Slots { words: queue.words }.role() == 2
}

test "a caller that's stopped by a panic gives back its slot" {
  sim.allow_panics(1)
  queue = new_queue(Options { max_callers: 1 })
  tasks.isolated(() => {
    var doomed = queue.join()
    doomed.insert(1, 10)
    if queue.size() == 1 { panic("on purpose") }
  }) catch tasks.StopReport(_) {}

  var caller = queue.join()
  expect sim.panic_count() == 1 and caller.remove() == Item { priority: 1, value: 10 }
}

expect "{NoFreeSlot { max_callers: 2 }}" == "the queue has no free slot, as its max_callers is 2"
expect "{NoMemory { max_callers: 2 }}" == "there's no memory for a queue whose max_callers is 2"
