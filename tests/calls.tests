// Inserting, removing and changing items, one call at a time.
import flatqueue { Closed, Handle, Item, Options, Pool, Queue, Stats }

with Pool = flatqueue.new_pool()

test "items come out best first, at the priorities that they have by then" {
  queue = Queue.new()
  var caller = queue.join()
  late = caller.insert(Int.max_value(), -1)
  caller.insert(0, 2)
  early = caller.insert(-5, 3)
  expect caller.change_priority(late, Int.min_value()) and caller.change_priority(early, 5)
  expect queue.size() == 3
  expect caller.remove() == Item { priority: Int.min_value(), value: -1 }
  expect caller.remove() == Item { priority: 0, value: 2 }
  expect caller.remove() == Item { priority: 5, value: 3 }
  expect caller.remove() is none and queue.size() == 0
  expect not caller.change_priority(late, 1)
  expect queue.stats() == Stats { batch_sizes: [0, 1], solo_calls: 9, turns: 1, longest_turn: 1 }
}

test "queues keep their items and handles apart" {
  (one, other) = (Queue.new(), Queue.new())
  var first = one.join(), second = other.join()
  handle = first.insert(1, 10)
  second.insert(2, 20)
  expect not second.change_priority(handle, 0)
  expect second.remove() == Item { priority: 2, value: 20 } and second.remove() is none
  expect first.remove() == Item { priority: 1, value: 10 }
}

test "a refused insert can be caught, and its handle changes nothing" {
  queue = Queue.new()
  var caller = queue.join()
  expect not caller.insert_or_fail(1, 10).is_refused()
  queue.close()
  expect caller.insert_or_fail(2, 20) fails Closed {}
  expect not caller.change_priority(caller.insert(3, 30), 0)
  expect queue.stats().requests() == 3 and caller.remove() == Item { priority: 1, value: 10 }
}

// A u8 picks one of the latest inserts, by any caller.
type Step = insert(i8) | remove | change(u8, i8) | withdraw(u8) | rejoin | size

test "callers that take turns agree with a plain list" (steps: List<(Bool, Step)>, capacity: u8) {
  queue = Queue.new(Options { max_held_inserts: capacity % 20, max_polls: 0 })
  var callers = List.filled_by(2, _ => queue.join()), calls = 0

  // An item's value is the position of its handle.
  var model = List<Item>(), handles = List<Handle>()
  for (is_second, step) in steps {
    edit caller = callers[Int(is_second)]
    calls += Int(step is not :rejoin | :size)
    match step {
      :insert(priority) => {
        model.push(Item { priority, value: handles.size })
        handles.push(caller.insert(priority, handles.size))
      }
      :remove => {
        got = caller.remove()
        expect got?.priority == model.map(item => item.priority).min()
        if got is some(item) {
          model.remove(model.find(item) else panic("it isn't in the model"))
        }
      }
      :change(pick, priority) => {
        value = handles.size - 1 - Int(pick) % 8
        if value < 0 {
          calls -= 1
          continue
        }

        found = model.find_where(item => item.value == value)
        expect caller.change_priority(handles[value], priority) == (found is not none)
        if found is some(at) { model[at].priority = priority }
      }
      :withdraw(pick) => {
        value = handles.size - 1 - Int(pick) % 8
        if value < 0 {
          calls -= 1
          continue
        }

        expect caller.withdraw(handles[value]) == model.first_where(item => item.value == value)
        model.retain(item => item.value != value)
      }
      :rejoin => caller = queue.join()
      :size => expect queue.size() == model.size
    }
  }

  expect queue.stats().requests() == calls and queue.size() == model.size
}

expect "{Closed {}}" == "the queue is closed"
