// Fills and drains a large queue from as many threads as a program can start, and then has
// thousands of tasks call one queue.
import cores
import flatqueue { Pool, Queue }
import tasks
import ./support { Taken, Tally, check }

const most_threads = 256
const items_per_thread = 40_000

// An item's priority follows from its value, so a remover can check it. Odd values have theirs
// changed, to either end of the range.
fn first_priority(value: Int) -> Int { value * 2_654_435_761 % 1_000_003 }

fn final_priority(value: Int) -> Int {
  match value % 4 {
    1 => Int.min_value() + first_priority(value)
    3 => Int.max_value() - first_priority(value)
    else => first_priority(value)
  }
}

fn fill(queue: Queue, first_value: Int, count: Int) {
  var caller = queue.join()
  for value in first_value..first_value + count {
    handle = caller.insert(first_priority(value), value)
    if value % 2 == 1 {
      check(caller.change_priority(handle, final_priority(value)), "a handle finds its item")
    }
  }
}

// Nothing is being inserted, so each remover has to see its items in order.
fn drain(queue: Queue) -> List<Int> {
  var caller = queue.join(), values = List<Int>(), latest = Int.min_value()
  while caller.remove() is some(item) {
    check(item.priority >= latest, "the best item leaves first")
    check(item.priority == final_priority(item.value), "an item leaves with its latest priority")
    latest = item.priority
    values.push(item.value)
  }

  values
}

fn run(threads: Int, tasks_per_thread: Int, items_per_task: Int) {
  callers = threads * tasks_per_thread
  start = Clock.monotonic()
  with Pool = flatqueue.new_pool(callers + 2) {
    queue = Queue.new()
    cores.each(threads, thread => tasks.each_index(tasks_per_thread, task => {
      fill(queue, (thread * tasks_per_thread + task) * items_per_task, items_per_task)
    }))

    size = callers * items_per_task
    check(queue.size() == size, "every insert adds an item")
    with Taken = Tally.new(first: 0, count: size) {
      cores.each(threads, _ => tasks.each_index(tasks_per_thread, _ => Taken.add(drain(queue))))
      check(Taken.has_each_once(), "each item leaves once")
    }

    Console.print("{callers} callers, {size} items, {Clock.monotonic() - start}: {queue.stats()}")
  }
}

fn main() {
  run(most_threads, 1, items_per_thread)
  run(4, 1000, 100)
}
