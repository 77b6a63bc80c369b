// Several tasks on one core call one queue. While one of them runs, the others can't.
import flatqueue { Item, Options, Pool, Queue }
import sim
import tasks

with Pool = flatqueue.new_pool()

test "an item isn't kept for a removal whose core has gone on to another task" {
  sim.set_max_delay(0ms)
  queue = Queue.new(Options { max_polls: 0 })
  var inserter = queue.join()
  expect inserter.remove() is none
  (taken, late) = tasks.all(
    () => {
      inserter.insert(7, 70)
      for _ in 0..300 { _ = inserter.withdraw(inserter.insert(9, 90)) }
      inserter.remove()
    },
    () => {
      var caller = queue.join()
      caller.remove()
    },
  )

  expect taken == Item { priority: 7, value: 70 } and late is none
}
