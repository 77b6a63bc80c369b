// Taking an item back by its handle.
import flatqueue { Handle, Item, Options, Pool, Queue }
import sim
import tasks
import /test/support { wait_once }

with Pool = flatqueue.new_pool()

fn item(priority: Int, value: Int) -> Item { Item { priority, value } }

test "a withdrawal takes its item once, from wherever it stands" {
  queue = Queue.new()
  var caller = queue.join()
  first = caller.insert(5, 50)
  caller.insert(3, 30)
  caller.insert(9, 90)
  expect caller.withdraw(first) == item(5, 50) and queue.size() == 2
  expect caller.withdraw(first) is none and not caller.change_priority(first, 0)
  expect List.filled_by(3, _ => caller.remove()) == [item(3, 30), item(9, 90), none]
  expect queue.stats().requests() == 9
}

test "another caller withdraws an item at the priority that it was changed to" {
  queue = Queue.new()
  var owner = queue.join(), other = queue.join()
  handle = owner.insert(4, 40)
  expect owner.change_priority(handle, 1)
  expect other.withdraw(handle) == item(1, 40) and queue.size() == 0
  expect other.remove_or_wait(0s) == :timed_out and queue.stats().requests() == 4
}

test "a handle withdraws its own item, and none that's equal to it" {
  queue = Queue.new()
  var caller = queue.join()
  (a, b) = (caller.insert(7, 70), caller.insert(7, 70))
  expect caller.withdraw(a) == item(7, 70)
  expect caller.change_priority(b, 2) and caller.remove() == item(2, 70)
  caller.insert(7, 70)
  expect caller.withdraw(a) is none and caller.withdraw(b) is none and queue.size() == 1
}

test "handles are equal only if they're from the same insert, whatever becomes of its item" {
  (queue, other) = (Queue.new(), Queue.new())
  var caller = queue.join(), stranger = other.join()
  (a, b, c) = (caller.insert(7, 70), caller.insert(7, 70), stranger.insert(7, 70))
  expect a != b and a != c and b != c
  copy_of_a = copy a
  expect caller.change_priority(a, 1)
  expect caller.withdraw(copy_of_a) == item(1, 70) and copy_of_a == a
  expect caller.withdraw(a) is none and queue.size() == 1
}

test "priorities and values may be at either end of the integers" {
  (least, most) = (Int.min_value(), Int.max_value())
  queue = Queue.new()
  var caller = queue.join()
  (first, second) = (caller.insert(least, most), caller.insert(most, least))
  caller.insert(0, 0)
  expect caller.change_priority(first, most) and caller.change_priority(second, least)
  expect caller.withdraw(first) == item(most, most)
  expect caller.remove_or_wait() == :item(item(least, least))
  expect caller.remove_or_wait() == :item(item(0, 0))
  expect caller.remove_or_wait(0s) == :timed_out
}

test "a closed queue gives back its own items, and counts no request for other handles" {
  (queue, other) = (Queue.new(), Queue.new())
  var caller = queue.join(), stranger = other.join()
  (own, foreign) = (caller.insert(1, 10), stranger.insert(1, 10))
  caller.insert(2, 20)
  queue.close()
  refused = caller.insert(3, 30)
  expect refused.is_refused() and caller.withdraw(refused) is none
  expect caller.withdraw(foreign) is none and other.size() == 1
  expect caller.withdraw(own) == item(1, 10)
  expect caller.remove_or_wait() == :item(item(2, 20)) and caller.remove_or_wait() == :finished
  expect queue.stats().requests() == 6
}

test "items are withdrawn from a caller that keeps its slot, and the rest stay in order" {
  queue = Queue.new()
  var owner = queue.join(), other = queue.join()
  handles = List.filled_by(1000, n => owner.insert(n + 1, n + 1))
  withdrawn = [1, 500, 1000]
  for n in withdrawn { expect other.withdraw(handles[n - 1]) == item(n, n) }
  expect queue.size() == 997
  for n in 1..=1000 {
    if not withdrawn.has(n) { expect other.remove() == item(n, n) }
  }

  expect other.remove() is none
}

test "the largest trays lose nothing, and another caller withdraws from one" {
  queue = Queue.new(Options { max_held_inserts: 65_535 })
  var owner = queue.join(), other = queue.join()
  for n in 1..200_000 { owner.insert(n, n) }
  last = owner.insert(200_000, 200_000)
  expect other.withdraw(last) == item(200_000, 200_000) and queue.size() == 199_999
  for n in 1..200_000 { expect other.remove() == item(n, n) }
  expect other.remove() is none and queue.stats().requests() == 400_001
}

test "each handle of many trays withdraws its own item, at its latest priority" {
  queue = Queue.new(Options { max_held_inserts: each(0, 100, 1024) })
  var owner = queue.join(), other = queue.join()
  var items = List<Item>(), handles = List<Handle>()
  for value in 0..2500 {
    items.push(item(10_000 + value, value))
    handles.push(owner.insert(10_000 + value, value))

    // Some are changed while they're held, some long after, and some both.
    for (changed, priority) in [(value / 3 * 3, 20_000 + value), (value / 14 * 2, 30_000 - value)] {
      expect owner.change_priority(handles[changed], priority)
      items[changed].priority = priority
    }
  }

  edit withdrawer = if each(false, true) { owner } else { other }
  for value, handle in reverse handles { expect withdrawer.withdraw(handle) == items[value] }
  expect other.remove() is none and queue.stats().requests() == 4 * 2500 + 1
}

test "a worker that's woken for an item that's then withdrawn goes on waiting" {
  sim.set_max_delay(0ms)
  queue = Queue.new(Options { workers: 2 })
  var other = queue.join()
  removals = tasks.all(
    () => {
      _ = tasks.sleep(1s)
      expect other.withdraw(other.insert_or_fail(1, 10)) == item(1, 10)
      _ = tasks.sleep(1s)
      expect other.withdraw(other.insert_or_fail(2, 20)) == item(2, 20)
      other.remove_or_wait()
    },
    () => wait_once(queue),
  )

  expect removals == (:finished, :finished)
}
