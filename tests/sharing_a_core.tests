// Several tasks on one core call one queue. While one of them runs, the others can't.
import flatqueue { Handle, Item, Options, Pool, Queue }
import sim
import tasks

with Pool = flatqueue.new_pool()

test "an item isn't kept for a removal whose core has gone on to another task" {
  sim.set_max_delay(0ms)
  queue = Queue.new(Options { max_polls: 0, max_solo_calls: 0 })
  var inserter = queue.join()
  (taken, late) = tasks.all(
    () => {
      inserter.insert(7, 70)
      for _ in 0..300 { _ = inserter.withdraw(inserter.insert(9, 90)) }
      inserter.remove()
    },
    () => {
      // Two callers take turns, so that the second call is a busy caller's, and naps.
      var caller = queue.join(), rival = queue.join()
      expect caller.remove() is none and rival.remove() is none
      caller.remove()
    },
  )

  expect taken == Item { priority: 7, value: 70 } and late is none
}

shared port Ledger = Totals { add, owed }

// How many items have been inserted, less those that callers have come away with.
type Totals { count: Int = 0 }

fn Totals.add(edit self, items: Int) { @count += items }

fn Totals.owed(self) -> Int { @count }

// A withdrawal or a change is of the task's latest insert.
type Step = insert(i8) | remove | wait | withdraw | change(i8) | pause
type Steps = List<Step> where it.size <= 8
type Small = Int where 0 <= it <= 3

fn take_steps(queue: Queue, steps: [Step]) {
  var caller = queue.join(), latest: Handle? = none
  for step in steps {
    Ledger.add(match step {
      :insert(priority) => {
        latest = caller.insert(priority, 0)
        1
      }
      :remove => -Int(caller.remove() is not none)
      :wait => -Int(caller.remove_or_wait(1ms) is :item(_))
      :withdraw => -Int(latest is some(handle) and caller.withdraw(handle) is not none)
      :change(priority) => {
        if latest is some(handle) { _ = caller.change_priority(handle, priority) }
        0
      }
      :pause => {
        _ = tasks.sleep(0s)
        0
      }
    })

    // There may be more, since an insert can take effect before its call returns.
    expect queue.size() >= Ledger.owed()
  }
}

test "whenever a task runs, every item that nobody has come away with is in the queue" (
  steps: [Steps; 4],
  max_polls: Small,
  max_solo_calls: Small,
  max_held_inserts: Small,
) with Ledger = Totals {} {
  queue = Queue.new(Options {
    max_polls: 16 * max_polls,
    max_solo_calls,
    max_held_inserts: u16(max_held_inserts),
  })

  simulate(only: [], () => tasks.each_index(steps.size, task => take_steps(queue, steps[task])))
  expect queue.size() == Ledger.owed()
}
