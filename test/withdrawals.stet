// Has real threads race to withdraw and remove the same items, and then withdraws from a large
// queue. That would take hours if a withdrawal had to search it.
import cores
import flatqueue { Caller, Handle, Item, Options, Pool, Queue }
import ./support { Taken, Tally, check }

// Inserts (n, n) for n from 1. Every third item starts with another priority, and is changed.
fn fill(edit caller: Caller, size: Size, has_changes: Bool) -> List<Handle> {
  List.filled_by(size, at => {
    n = at + 1
    if not has_changes or n % 3 > 0 { return caller.insert(n, n) }
    handle = caller.insert(2 * n, n)
    check(caller.change_priority(handle, n), "a handle finds its item")
    handle
  })
}

// Tries every handle, in an order that `stride` picks.
fn withdraw_all(queue: Queue, handles: [Handle], stride: Int) -> List<Int> {
  var caller = queue.join(), values = List<Int>()
  for step in 0..handles.size {
    n = 1 + step * stride % handles.size
    item = caller.withdraw(handles[n - 1]) else continue
    check(item == Item { priority: n, value: n }, "a withdrawal takes its own item")
    values.push(n)
  }

  values
}

fn remove_all(queue: Queue) -> List<Int> {
  var caller = queue.join(), values = List<Int>()
  while caller.remove() is some(item) { values.push(item.value) }
  check(values.is_sorted(), "the best item leaves first")
  values
}

// Four threads each try to withdraw every item, while four others remove them.
fn race(options: Options, size: Size, has_changes: Bool) {
  queue = Queue.new(options)
  var owner = queue.join()
  handles = fill(edit owner, size, has_changes)
  strides = [1, size - 1, 7919, 104_729]
  with Taken = Tally.new(first: 1, count: size) {
    cores.each(8, thread => {
      Taken.add(
        if thread < 4 { withdraw_all(queue, handles, strides[thread]) } else { remove_all(queue) }
      )
    })

    check(Taken.has_each_once() and queue.size() == 0, "each item comes out once")
  }
}

fn withdraw_from_large_queue(size: Size) {
  queue = Queue.new()
  var owner = queue.join()
  handles = fill(edit owner, size, has_changes: true)
  start = Clock.monotonic()
  check(withdraw_all(queue, handles, 7919).size == size, "every item is found")
  check(owner.remove() is none, "a withdrawn item never comes out again")
  Console.print("{size} withdrawals in {Clock.monotonic() - start}")
}

fn main() {
  with Pool = flatqueue.new_pool() {
    for round in 0..100 {
      race(Options {}, 1000, has_changes: round % 2 == 1)
      race(Options { max_solo_calls: 0, max_polls: 1024 }, 1000, has_changes: round % 2 == 1)
    }

    race(Options {}, 1_000_000, has_changes: true)
    withdraw_from_large_queue(10_000_000)
  }
}
